// Where the truck is, and what's going on there.
import ./draft
import ./place { Departure, Phase, Place }
import ./rules/frame { Frame }
import ./rules/route { Stop }
import ./saved
import ./worksite { Worksite }

// The page opens on a finished night's report, unless she has made a mark on the next road.
pub var phase: Phase = if saved.logbook.night_just_ended() is some(night)
    and draft.spots_on(saved.logbook.next_stop()).is_empty() {
  :reporting(night)
} else {
  :painting
}

pub var frame = Frame(1280, 800)
pub var site = Worksite(saved.logbook.next_stop())
pub var place = Place.at_work

tested claim if @site.stop.layout.is_steepened() { @is_practicing }

pub live is_reading = @place is :reading(_) | :reading_on_visit(_)
pub live is_painting = @phase is :painting and not @is_reading
pub live is_practicing = is_on_old_road() and @phase is not :revisiting(_)
pub live is_camera_moving = @phase is :arriving | :rising(_)
pub live marking_band = @frame.marking_band(@site.job.sight)

pub fn is_on_old_road() -> Bool { @place.visit() is not none }

pub fn enter(phase: Phase) { @phase = phase }

// Because these edit the var and don't replace it, the compiler shares the lists in its type
// instead of copying them. Without that, a report on 2,000 nights takes a third longer to show.
pub fn open_logbook(take departure: Departure) { @place.open_logbook(departure) }
pub fn close_logbook() { @place.close_logbook() }

pub fn drive_to(stop: Stop) { go_to(Worksite(stop), :arriving, :at_work) }

pub fn go_to(site: Worksite, phase: Phase, place: Place) {
  (@site, @phase, @place) = (site, phase, place)
}

pub fn steepen() {
  @site = @site.steeper() else panic("it's offered only if there's a steeper hill")
}

pub fn resize(width: Int, height: Int) {
  @frame = Frame(width.clamp(0, 100_000), height.clamp(0, 100_000))
}
