// The player's marks. The first and second are the ends of her first dash, and so on.

pub const dash_count = 4
pub const mark_count = 2 * dash_count

pub type SpotCount = Size where it >= mark_count

// Each mark is the number of a spot, on a road that has `room` of them.
pub type Marks { pub readonly room: SpotCount, pub readonly spots: List<Size> }
  claim @spots.size <= mark_count
  // The marks are in order, and no two share a spot.
  claim every j in 0..@spots.size {
    every i in 0..j { @spots[i] < @spots[j] }
  }
  // Each leaves a spot for every mark that's to follow it.
  claim every i, spot in @spots { spot + (mark_count - i) <= @room }

pub type Refusal = out_of_order | leaves_no_room | all_placed

pub fn Marks.new(room: SpotCount) -> Marks {
  claim result.room == room and result.spots.is_empty()

  Marks { room, spots: [] }
}

pub fn Marks.is_complete(self) -> Bool { @spots.size == mark_count }

// The nearest spot that the mark with this index can have.
pub fn Marks.nearest_for(self, index: Size) -> Int {
  require index <= @spots.size

  if index == 0 { 0 } else { @spots[index - 1] + 1 }
}

pub fn Marks.farthest_for(self, index: Size) -> Int {
  if index + 1 < @spots.size { @spots[index + 1] - 1 } else { @room - (mark_count - index) }
}

// Why the next mark can't go on this spot, or none if it can.
pub fn Marks.refusal(self, spot: Int) -> Refusal? {
  if @is_complete() { return :all_placed }
  if spot < @nearest_for(@spots.size) { return :out_of_order }
  if spot > @farthest_for(@spots.size) { return :leaves_no_room }
  none
}

pub fn Marks.add(edit self, spot: Int) -> Refusal? {
  spec placed = old @spots.size
  spec is_beyond_the_rest = spot >= 0 and every other in old @spots { other < spot }
  spec leaves_room = spot + (mark_count - placed) <= old @room
  claim (result is none) == (placed < mark_count and is_beyond_the_rest and leaves_room)
  claim if result is none { @spots.size == placed + 1 and @spots[placed] == spot }
  claim if result is none { @spots[..placed] == old @spots and @room == old @room }
  claim if result is not none { identical(self, old self) }

  if @refusal(spot) is some(refusal) { return refusal }
  @spots.push(spot)
  none
}

// Slides a mark toward a spot, and stops it short of its neighbors.
pub fn Marks.slide(edit self, index: Size, toward: Int) {
  require index < @spots.size
  claim @room == old @room and @spots.size == old @spots.size
  claim every i, spot in old @spots { i == index or @spots[i] == spot }
  claim @spots[index] == toward.clamp(old @nearest_for(index), old @farthest_for(index))

  @spots[index] = toward.clamp(@nearest_for(index), @farthest_for(index))
}

// The harm to rule out is a player who has marks left, and nowhere to put them.
pub proof fn never_stuck(marks: Marks) {
  require not marks.is_complete()
  claim marks.refusal(marks.nearest_for(marks.spots.size)) is none
}
