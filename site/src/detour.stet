// Leaving her work to look back at it, and returning to it as it was.
import ./flight
import ./game
import ./painting
import ./place { Departure, Parked, Place, Visit }
import ./rules/logbook { PaintedRoad }
import ./saved
import ./shift
import ./worksite { Worksite }

// A control by which she leaves a long page, and which has the focus again when she comes back.
pub type Landmark = logbook_link | strip(road: Size)

// Where she has just come back to, until the page has brought that into view.
pub var landmark: Landmark? = none

pub live can_go_back = game.place is not :at_work and not game.is_camera_moving

pub fn take_landmark() -> Landmark? { @landmark.take() }

pub fn open_logbook(is_by_link: Bool = false) {
  painting.cancel()
  painting.stop_aiming()
  game.open_logbook(Departure { logbook: saved.logbook, is_by_link })
}

// Going from one logged road to another leaves her work parked as it was.
pub fn revisit(road: PaintedRoad) {
  show(Visit {
    departure: game.place.departure() else Departure { logbook: saved.logbook, is_by_link: false },
    parked: game.place.visit()?.parked else park(),
    counted: road,
    chosen_in: if game.is_reading { :logbook } else { :report },
  })
}

pub fn go_back() {
  match game.place {
    :at_work => return
    _ if is_logbook_erased() => catch_up()
    :reading(departure) => return_to_work(departure)
    :reading_on_visit(_) => game.close_logbook()
    :visiting(visit) if game.is_practicing => show(visit)
    :visiting(visit) => leave(visit)
  }

  if game.is_painting { Window.focus("windshield") }
}

// Shows the road as it counted.
fn show(take visit: Visit) {
  game.go_to(Worksite(visit.counted.stop), :revisiting(visit.counted.landings), :visiting(visit))
  painting.start_afresh()
  painting.stop_aiming()
  flight.set_lift(1.0)
}

// Returns to the strip by which she chose the road.
fn leave(take visit: Visit) {
  @landmark = :strip(visit.counted.stop.number)
  unpark(visit.parked, match visit.chosen_in {
    :report => :at_work
    :logbook => :reading(visit.departure)
  })
}

fn return_to_work(departure: Departure) {
  if departure.is_by_link { @landmark = :logbook_link }
  game.close_logbook()
}

// Whether another tab has erased the logbook since she left her work.
fn is_logbook_erased() -> Bool {
  game.place.departure() is some(departure) and not saved.logbook.continues(departure.logbook)
}

// Goes to wherever the logbook now stands. She keeps her marks if that's her very road.
fn catch_up() {
  if game.place.visit() is some(visit) {
    unpark(visit.parked, :at_work)
  } else {
    game.close_logbook()
  }

  if game.is_painting and game.site.stop == saved.logbook.next_stop() { return }
  if saved.logbook.night_just_ended() is some(night) {
    game.enter(:reporting(night))
  } else {
    shift.drive_on()
  }
}

fn park() -> Parked {
  Parked { site: game.site, phase: game.phase, lift: flight.lift, progress: painting.progress() }
}

fn unpark(take parked: Parked, take place: Place) {
  game.go_to(parked.site, parked.phase, place)
  painting.take_up(parked.progress)
  flight.set_lift(parked.lift)
}
