// Every road that she has painted.
import json { Json }

import ./route { Order, Stop, roads_per_night }
import ./score { Landings }

// A road's position in the list is its number on the route. The first `old_nights` nights have the
// straights first. A logbook from before the new order lacks that field.
pub data Logbook {
  roads: List<Landings> = [],
  old_nights: Size? = none,
  is_warmed_up: Bool = false,
}

pub Logbook is Json

pub fn Logbook.first_new_night(self) -> Size { @old_nights else @begun_nights() }

pub fn Logbook.order_of(self, night: Size) -> Order {
  // An old logbook keeps the old order for just the nights that it has begun.
  claim (result == :straights_first)
    == if @old_nights is some(count) { night < count } else { 6 * night < @roads.size }

  if night < @first_new_night() { :straights_first } else { :out_and_back }
}

pub fn Logbook.stop(self, number: Size) -> Stop {
  // A hill that counts is never a steeper one.
  claim result.layout.summit == 105

  route.stop(number, @order_of(number / roads_per_night))
}

// An old logbook can have roads and no warm-up.
pub fn Logbook.is_blank(self) -> Bool { @roads.is_empty() and not @is_warmed_up }

pub fn Logbook.next_stop(self) -> Stop {
  claim result.is_warm_up == (@roads.is_empty() and not @is_warmed_up)

  if @is_blank() { route.warm_up } else { @stop(@roads.size) }
}

// Only her first try at a road counts, since she's shown the answer after it. Nor does one count if
// another tab has started over, and left a different road at that number. Returns whether it was
// logged as a road, which the warm-up never is.
pub fn Logbook.record(edit self, painted: Stop, landings: Landings) -> Bool {
  spec is_next = painted == (old self).next_stop()
  claim result == (is_next and not painted.is_warm_up)
  claim @roads == if result { old @roads + [landings] } else { old @roads }
  claim if result { @stop(old @roads.size) == painted }
  claim if not is_next { identical(self, old self) }
  claim if painted.layout.summit != 105 { not result and identical(self, old self) }
  claim if painted == route.warm_up { not @next_stop().is_warm_up }
  claim every night: Size { @order_of(night) == (old self).order_of(night) }

  if painted != @next_stop() { return false }
  @old_nights = @first_new_night()
  if painted.is_warm_up { @is_warmed_up = true } else { @roads.push(landings) }
  not painted.is_warm_up
}

// The harm to rule out is a write that loses a logged road, or alters its marks, shape or light.
// The claims are proved for each change that the page passes in.
pub fn Logbook.amend(edit self, change: pure fn(edit Logbook) -> Bool) -> Bool {
  claim @roads.size >= old @roads.size
  claim every number, landings in old @roads {
    @roads[number] == landings and identical(@stop(number), (old self).stop(number))
  }

  claim @continues(old self)

  // Nor does any change bring the warm-up back.
  claim if @next_stop().is_warm_up { (old self).next_stop().is_warm_up }

  change(edit self)
}

// Whether this still has every road of an earlier logbook, which it does until that's erased.
pub fn Logbook.continues(self, earlier: Logbook) -> Bool {
  earlier.roads.size <= @roads.size and every number, landings in earlier.roads {
    @roads[number] == landings and @stop(number).order == earlier.stop(number).order
  }
}

pub fn Logbook.finished_nights(self) -> Size { @roads.size / roads_per_night }
pub fn Logbook.begun_nights(self) -> Size { @roads.size.ceil_div(roads_per_night) }

// Practice waits for the end of a night, or it would help just that night's later roads.
pub fn Logbook.allows_practice(self) -> Bool {
  claim result == not (1 <= @roads.size % 6 <= 5)

  @begun_nights() == @finished_nights()
}

// The night that she has just finished, if she hasn't painted a road since.
pub fn Logbook.night_just_ended(self) -> Size? {
  if @roads.is_empty() or @roads.size % roads_per_night != 0 { return none }
  @finished_nights() - 1
}

pub data PaintedRoad { stop: Stop, landings: Landings }

// The roads with these numbers, as she painted them.
pub fn logged_roads(logbook: Logbook, from: Size, to: Size) -> List<PaintedRoad> {
  require from <= to <= logbook.roads.size
  claim result.size == to - from
  claim every i, road in result {
    identical(road.stop, logbook.stop(from + i)) and road.landings == logbook.roads[from + i]
  }

  List.filled_by(to - from, i => PaintedRoad {
    stop: logbook.stop(from + i),
    landings: logbook.roads[from + i],
  })
}

spec fn after_logging(before: Logbook, painted: PaintedRoad) -> Logbook? {
  var logbook = before
  if logbook.record(painted.stop, painted.landings) { logbook } else { none }
}

// The harm to rule out is a road that isn't the same when she goes back to it, however many came
// after.
pub proof fn a_road_is_revisited_as_painted(before: Logbook, painted: PaintedRoad, later: Logbook) {
  require after_logging(before, painted) is some(logbook) and later.continues(logbook)
  claim logged_roads(later, 0, later.roads.size)[before.roads.size] == painted
}
