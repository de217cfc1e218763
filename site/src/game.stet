// Where the truck is, and what's going on there.
import ./draft
import ./rules/frame { Frame }
import ./rules/route { Stop }
import ./rules/score { Landings }
import ./saved
import ./worksite { Worksite }

pub type Phase =
  | arriving
  | painting
  | rising(Landings)
  // A try is dropped if another tab has changed which road comes next.
  | reviewing(landings: Landings, is_dropped: Bool)
  | reporting(night: Size)

// The page opens on a finished night's report, unless she has made a mark on the next road.
pub var phase: Phase = if saved.logbook.night_just_ended() is some(night)
    and draft.spots_on(saved.logbook.next_stop()).is_empty() {
  :reporting(night)
} else {
  :painting
}

pub var frame = Frame(1280, 800)
pub var site = Worksite(saved.logbook.next_stop())

// The open logbook lies over the phase, which waits for her.
pub var is_reading = false

pub live is_painting = @phase is :painting and not @is_reading
pub live is_camera_moving = @phase is :arriving | :rising(_)
pub live marking_band = @frame.marking_band(@site.job.sight)

pub fn enter(phase: Phase) { @phase = phase }

pub fn set_reading(is_reading: Bool) { @is_reading = is_reading }

pub fn drive_to(stop: Stop) {
  @is_reading = false
  @site = Worksite(stop)
  @phase = :arriving
}

pub fn resize(width: Int, height: Int) {
  @frame = Frame(width.clamp(0, 100_000), height.clamp(0, 100_000))
}
