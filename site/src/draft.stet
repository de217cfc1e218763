// The marks on the road that she hasn't finished. Each tab has its own.
import json { Json }
import storage

import ./rules/route { Order, Stop }

// A draft from before the new order lacks `order`.
data Draft {
  road: Size = 0,
  order: Order = :straights_first,
  is_warm_up: Bool = false,
  spots: List<Size> = [],
}

Draft is Json

// A failure to save is reported when it matters, which is when she rises.
live slot = storage.slot("draft", Draft {}, area: :session, shows_notice: false)

fn draft_on(stop: Stop, spots: [Size]) -> Draft {
  Draft { road: stop.number, order: stop.order, is_warm_up: stop.is_warm_up, spots }
}

pub fn keep(stop: Stop, spots: [Size]) { @slot.set(draft_on(stop, spots)) }

pub fn spots_on(stop: Stop) -> List<Size> {
  spots = @slot.value.spots
  if @slot.value == draft_on(stop, spots) { spots } else { [] }
}
