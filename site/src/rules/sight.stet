// What the driver can see of a road, and which point of it each row of pixels stands for.
import ./road { Station, station_gap }

// The windshield's picture is never drawn smaller than this focal length gives, in CSS pixels.
pub const focal_length = 1000

// Every window shows these rows, which count up from the horizon, and this many columns to each
// side of the middle. The lowest row runs along the dashboard's edge, so it takes no mark.
pub const lowest_row = -425
pub const highest_row = 62
pub const widest_column = 155

// No mark can go more than this many centimeters along the road from the truck.
pub const farthest_mark = 16_000

pub fn row_of(station: Station) -> Int {
  // The line of sight to the station crosses the picture between this row and the next one up.
  claim result * station.ahead <= focal_length * station.up < (result + 1) * station.ahead

  (focal_length * station.up).floor_div(station.ahead)
}

fn is_in_windshield(station: Station) -> Bool {
  lowest_row < row_of(station) <= highest_row
    and focal_length * station.right.abs() <= widest_column * station.ahead
}

// Whether `near` reaches the line of sight from the eye to `far`. This doesn't go by pixels.
spec fn blocks(near: Station, far: Station) -> Bool { near.up * far.ahead >= far.up * near.ahead }

// Whether a station is on bare road that she can follow by eye from the crew's paint, which ends
// `after` centimeters along. On the way there, the road mustn't dip out of sight, leave the
// windshield, or jump over a row.
pub spec fn is_in_plain_sight(stations: [Station], after: Int, at: Int) -> Bool {
  0 < at < stations.size and after < at * station_gap <= farthest_mark and every i in 1..=at {
    climb = row_of(stations[i]) - row_of(stations[i - 1])
    climb >= 0 and (i * station_gap <= after or (climb <= 1 and is_in_windshield(stations[i])))
  }
}

// A spot is a place where a mark can go. There's one for each row of pixels from `first_row` up,
// and `spots` has the number of its station.
pub type Sight {
  pub readonly stations: List<Station>,
  pub readonly first_row: Int,
  pub readonly spots: List<Size>,
}
  // Each row has exactly one spot, which is drawn on that row, inside the windshield.
  claim every i, spot in @spots {
    spot < @stations.size
      and row_of(@stations[spot]) == @first_row + i
      and is_in_windshield(@stations[spot])
  }
  // A higher row is always farther along the road.
  claim every j in 0..@spots.size {
    every i in 0..j { @spots[i] < @spots[j] }
  }
  // All of the road before a spot is drawn below it.
  claim every spot in @spots {
    every nearer in 0..spot { row_of(@stations[nearer]) < row_of(@stations[spot]) }
  }
  // No spot is beyond a crest, since the road never dips in the picture on the way there.
  claim every spot in @spots {
    every i in 0..spot { row_of(@stations[i]) <= row_of(@stations[i + 1]) }
  }

// Finds the spots that are more than `after` centimeters along the road. They end at a crest, at
// the windshield's edge, or at `farthest_mark`.
pub fn Sight.new(take stations: List<Station>, after: Int) -> Sight {
  claim result.stations == stations
  claim every spot in result.spots { after < spot * station_gap <= farthest_mark }

  // None is left out. Wherever road in plain sight enters a new row, there's a spot.
  claim every at in 1..stations.size {
    if is_in_plain_sight(stations, after, at) and row_of(stations[at - 1]) < row_of(stations[at]) {
      result.spots.has(at)
    }
  }

  var spots = List<Size>(), first_row = 0
  for at in 1..stations.size {
    // The spots have kept up with the road, and no new row has been passed over.
    invariant spots.is_empty() or row_of(stations[at - 1]) == first_row + spots.size - 1
    invariant every i in 1..at {
      if after < i * station_gap and row_of(stations[i - 1]) < row_of(stations[i]) { spots.has(i) }
    }

    row = row_of(stations[at])
    row_before = row_of(stations[at - 1])
    if row < row_before or at * station_gap > farthest_mark { break }
    if row == row_before or at * station_gap <= after { continue }
    if spots.is_empty() { first_row = row }
    if row != first_row + spots.size or not is_in_windshield(stations[at]) { break }
    spots.push(at)
  }

  Sight { stations, first_row, spots }
}

// How many centimeters along the road a spot is.
pub fn Sight.distance(self, spot: Int) -> Int {
  require 0 <= spot < @spots.size

  @spots[spot] * station_gap
}

// The spot on a row of pixels, or none if the row shows sky or road that's already painted.
pub fn Sight.spot_on(self, row: Int) -> Int? {
  claim every i, spot in @spots { (result == i) == (row_of(@stations[spot]) == row) }
  claim if result is some(found) { 0 <= found < @spots.size }

  if @first_row <= row < @first_row + @spots.size { row - @first_row } else { none }
}

// The harm to rule out is a mark on road that the driver can't see.
pub proof fn nothing_hides_a_spot(sight: Sight, spot: Size, nearer: Size) {
  require sight.spots.has(spot) and nearer < spot
  claim not blocks(sight.stations[nearer], sight.stations[spot])

  lower_row_cannot_block(sight.stations[nearer], sight.stations[spot])
}

// The opposite harm is refusing road that she can plainly see. Its row takes a mark, unless the
// crew's paint has already reached that row.
pub proof fn plain_sight_takes_a_mark(stations: List<Station>, after: Size, at: Size) {
  require is_in_plain_sight(stations, after, at)
  require row_of(stations[at]) != row_of(stations[after / station_gap])
  claim Sight(stations, after).spot_on(row_of(stations[at])) is not none

  if row_of(stations[at - 1]) == row_of(stations[at]) {
    plain_sight_takes_a_mark(stations, after, at - 1)
  }
}

proof fn lower_row_cannot_block(near: Station, far: Station) {
  require row_of(near) < row_of(far)
  claim not blocks(near, far)

  // The bottom edge of the far station's row passes between the two.
  spec edge = row_of(far)
  prove focal_length * near.up < edge * near.ahead
  prove edge * far.ahead <= focal_length * far.up
}
