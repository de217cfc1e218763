// Leaving her work to look back at it, and returning to it as it was.
import ./flight
import ./game { Phase }
import ./painting { Work }
import ./rules/findings { PaintedRoad }
import ./rules/logbook { Logbook }
import ./saved
import ./shift
import ./worksite { Worksite }

// What a logged road has taken the place of.
data Parked { site: Worksite, phase: Phase, lift: F64, work: Work }

// A control by which she leaves a long page, and which has the focus again when she comes back.
pub type Landmark = pointer | strip(road: Size)

// This means something only while she's on an old road.
var parked: Parked? = none

// The logbook as it was when she left her work.
var left_with = Logbook {}

var is_from_pointer = false
var is_from_logbook = false

// Where she has just come back to, until the page has brought that into view.
pub var landmark: Landmark? = none

pub live can_go_back = (game.is_reading or game.is_on_old_road()) and not game.is_camera_moving

pub fn take_landmark() -> Landmark? { @landmark.take() }

fn note_departure(is_from_pointer: Bool) {
  if game.is_reading or game.is_on_old_road() { return }
  @left_with = saved.logbook
  @is_from_pointer = is_from_pointer
}

pub fn open_logbook(is_from_pointer: Bool = false) {
  note_departure(is_from_pointer)
  painting.cancel()
  painting.stop_aiming()
  game.set_reading(true)
}

pub fn revisit(road: PaintedRoad) {
  note_departure(false)
  if not game.is_on_old_road() {
    @parked = Parked {
      site: game.site,
      phase: game.phase,
      lift: flight.lift,
      work: painting.work(),
    }
  }

  @is_from_logbook = game.is_reading
  show(road)
}

fn show(road: PaintedRoad) {
  game.go_to(Worksite(road.stop), :revisiting(road.landings))
  painting.start_afresh()
  painting.stop_aiming()
  flight.set_lift(1.0)
}

pub fn go_back() {
  if not saved.logbook.continues(@left_with) {
    catch_up()
  } else if game.is_reading {
    close_logbook()
  } else if game.is_practicing and game.counted is some(road) {
    show(road)
  } else {
    @landmark = :strip(game.site.stop.number)
    unpark()
    game.set_reading(@is_from_logbook)
  }

  if game.is_painting { Window.focus("windshield") }
}

fn close_logbook() {
  game.set_reading(false)
  if not game.is_on_old_road() and @is_from_pointer { @landmark = :pointer }
}

// Another tab has erased the logbook. She keeps her marks if it has come back to her very road.
fn catch_up() {
  if game.is_on_old_road() { unpark() }
  game.set_reading(false)
  if game.is_painting and game.site.stop == saved.logbook.next_stop() { return }
  if saved.logbook.night_just_ended() is some(night) {
    game.enter(:reporting(night))
  } else {
    shift.drive_on()
  }
}

fn unpark() {
  left = @parked.take() else panic("her work is parked while she's on a logged road")
  game.go_to(left.site, left.phase)
  painting.take_up(left.work)
  flight.set_lift(left.lift)
}
