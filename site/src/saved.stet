// The logbook, which the browser keeps between visits.
import storage

import ./rules/logbook { Logbook }
import ./rules/route { Stop }
import ./rules/score { Landings }

live slot = storage.slot("logbook", Logbook {})

pub live logbook = @slot.value

// The saved text can't be read, and she has yet to rise from the new logbook's warm-up. The slot
// keeps that text aside when it next saves.
pub live is_lost = @slot.is_unreadable and @logbook.is_blank()

// Returns whether the try was logged.
pub fn record(stop: Stop, landings: Landings) -> Bool { amend(it => it.record(stop, landings)) }

// By the claims in app.stet, these two are the only ways to write the logbook.
fn amend(change: pure fn(edit Logbook) -> Bool) -> Bool { @slot.change(it => it.amend(change)) }
pub fn erase() { @slot.set(Logbook {}) }
