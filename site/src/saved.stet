// What the browser keeps between visits.
import json { Json }
import storage

import ./rules/logbook { Logbook }
import ./rules/score { Landings }

live slot = storage.slot("logbook", Logbook {})

pub live logbook = @slot.value

pub fn record(number: Size, landings: Landings) { @slot.change(it => it.record(number, landings)) }

pub fn erase() { @slot.set(Logbook {}) }

// The marks on the road that she hasn't finished. Each tab has its own.
data Draft { road: Size = 0, spots: List<Size> = [] }
Draft is Json

// A failure to save is reported when it matters, which is when she rises.
live draft = storage.slot("draft", Draft {}, area: :session, shows_notice: false)

pub fn keep_draft(road: Size, spots: [Size]) { @draft.set(Draft { road, spots }) }

pub fn draft_of(road: Size) -> List<Size> {
  if @draft.value.road == road { @draft.value.spots } else { [] }
}
