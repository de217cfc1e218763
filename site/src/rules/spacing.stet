// Where her spacing goes wrong, from near to far. Lengths are in centimeters.
import ./logbook { PaintedRoad }
import ./marks { mark_count }
import ./score { Landings }

pub type Kind = any_road | lit | unlit | straights | bends | hills

pub fn roads_of_kind(roads: [PaintedRoad], kind: Kind) -> List<PaintedRoad> {
  roads.filter(road => match kind {
    :any_road => true
    :lit => road.stop.is_lit
    :unlit => not road.stop.is_lit
    :straights => road.stop.layout.shape == :straight
    :bends => road.stop.layout.shape == :bend
    :hills => road.stop.layout.shape == :hill
  })
}

// The length that ends at a mark. The first is gap 1, which begins at the crew's paint.
fn length_to(landings: Landings, mark: Size) -> Int {
  require mark < mark_count
  claim result + (if mark == 0 { 0 } else { landings[mark - 1] }) == landings[mark]

  if mark == 0 { landings[0] } else { landings[mark] - landings[mark - 1] }
}

// Fewer than half of the values are below the median, and at least half are no greater than it. So
// of two middle values, it's the lower.
spec fn is_median_of(found: Int, values: [Int]) -> Bool {
  2 * values.count(value => value < found) < values.size
    and 2 * values.count(value => value <= found) >= values.size
}

fn median(values: [Int]) -> Int {
  require not values.is_empty()
  claim is_median_of(result, values)

  values.sorted()[(values.size - 1) / 2]
}

// Her eight usual lengths, from gap 1 to dash 4.
pub fn medians(roads: [PaintedRoad]) -> List<Int> {
  require not roads.is_empty()
  claim result.size == 8
  claim every mark, length in result {
    is_median_of(length, roads.map(road => length_to(road.landings, mark)))
  }

  List.filled_by(mark_count, mark => median(roads.map(road => length_to(road.landings, mark))))
}

pub fn first_slip(lengths: [Int]) -> Size? {
  claim (result is none) == every length in lengths { 240 <= length <= 360 }
  claim if result is some(slip) {
    slip < lengths.size
      and not (240 <= lengths[slip] <= 360)
      and every nearer in 0..slip { 240 <= lengths[nearer] <= 360 }
  }

  lengths.find_where(length => not score.is_close(length))
}
