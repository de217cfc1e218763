// Every road that she has painted.
import json { Json }

import ./route { roads_per_night }
import ./score { Landings }

// A road's position in the list is its number on the route.
pub data Logbook { roads: List<Landings> = [] }
pub Logbook is Json

// Only her first try at a road counts, since she's shown the answer after it.
pub fn Logbook.record(edit self, number: Size, landings: Landings) {
  claim if number == old @roads.size { @roads == old @roads + [landings] }
  claim if number != old @roads.size { identical(self, old self) }

  if number == @roads.size { @roads.push(landings) }
}

// The harm to rule out is a write that loses or alters a logged road. The claim is proved for each
// change that the page passes in.
pub fn Logbook.amend(edit self, change: pure fn(edit Logbook)) {
  claim @roads.size >= old @roads.size
  claim every number, landings in old @roads { @roads[number] == landings }

  change(edit self)
}

pub fn Logbook.finished_nights(self) -> Size { @roads.size / roads_per_night }

// The night that she has just finished, if she hasn't painted a road since.
pub fn Logbook.night_just_ended(self) -> Size? {
  if @roads.is_empty() or @roads.size % roads_per_night != 0 { return none }
  @finished_nights() - 1
}
