// What the browser keeps between visits.
import storage

import ./rules/logbook { Logbook }
import ./rules/score { Landings }

live slot = storage.slot("logbook", Logbook {})

pub live logbook = @slot.value

pub fn record(number: Size, landings: Landings) { @slot.change(it => it.record(number, landings)) }

pub fn erase() { @slot.set(Logbook {}) }
