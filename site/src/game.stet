// Where the truck is, and what's going on there.
import ./draft
import ./rules/findings { PaintedRoad }
import ./rules/frame { Frame }
import ./rules/route { Stop }
import ./rules/score { Landings }
import ./saved
import ./worksite { Worksite }

pub type Phase =
  | arriving
  | painting
  | rising(Landings)
  // A try is dropped if another tab has changed which road comes next.
  | reviewing(landings: Landings, is_dropped: Bool)
  | reporting(night: Size)
  | revisiting(Landings)

// The page opens on a finished night's report, unless she has made a mark on the next road.
pub var phase: Phase = if saved.logbook.night_just_ended() is some(night)
    and draft.spots_on(saved.logbook.next_stop()).is_empty() {
  :reporting(night)
} else {
  :painting
}

pub var frame = Frame(1280, 800)
pub var site = Worksite(saved.logbook.next_stop())

// If she has gone back to a logged road, this is that road as it counted. The site may be steeper.
pub var counted: PaintedRoad? = none

tested claim if @site.stop.layout.is_steepened() { @is_practicing }

// The open logbook lies over the phase, which waits for her.
pub var is_reading = false

pub live is_painting = @phase is :painting and not @is_reading
pub live is_practicing = @counted is not none and @phase is not :revisiting(_)
pub live is_camera_moving = @phase is :arriving | :rising(_)
pub live marking_band = @frame.marking_band(@site.job.sight)

pub fn is_on_old_road() -> Bool { @counted is not none }

pub fn enter(phase: Phase) { @phase = phase }

pub fn set_reading(is_reading: Bool) { @is_reading = is_reading }

pub fn drive_to(stop: Stop) { go_to(Worksite(stop), :arriving) }

pub fn go_to(site: Worksite, phase: Phase) {
  (@site, @phase) = (site, phase)
  @counted = if phase is :revisiting(landings) {
    PaintedRoad { stop: site.stop, landings }
  } else {
    none
  }

  @is_reading = false
}

pub fn steepen() {
  @site = @site.steeper() else panic("it's offered only if there's a steeper hill")
}

pub fn resize(width: Int, height: Int) {
  @frame = Frame(width.clamp(0, 100_000), height.clamp(0, 100_000))
}
