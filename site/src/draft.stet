// The marks on the road that she hasn't finished. Each tab has its own.
import json { Json }
import storage

data Draft { road: Size = 0, spots: List<Size> = [] }
Draft is Json

// A failure to save is reported when it matters, which is when she rises.
live slot = storage.slot("draft", Draft {}, area: :session, shows_notice: false)

pub fn keep(road: Size, spots: [Size]) { @slot.set(Draft { road, spots }) }

pub fn spots_on(road: Size) -> List<Size> {
  if @slot.value.road == road { @slot.value.spots } else { [] }
}
