// Where she is in the game. game.stet holds these values, and detour.stet moves her between places.
import extra/undo { History }

import ./rules/logbook { Logbook, PaintedRoad }
import ./rules/marks { Marks }
import ./rules/score { Landings }
import ./worksite { Worksite }

// What's going on at the road that's shown.
pub type Phase =
  | arriving
  | painting
  | rising(Landings)
  // A try is dropped if another tab has changed which road comes next.
  | reviewing(landings: Landings, is_dropped: Bool)
  | reporting(night: Size)
  | revisiting(Landings)

// Whether she's at her work, or has left it to look back. Each place holds what Back needs there.
pub type Place =
  // She's on her own road, or reading a night's report. There's nowhere to go back to.
  | at_work
  // The logbook lies over her work, which waits for her.
  | reading(Departure)
  // A logged road has taken the place of her work. She's looking at it, or practicing it.
  | visiting(Visit)
  // The logbook lies over that road.
  | reading_on_visit(Visit)

// The logbook as it was when she left her work, and whether she left by the report's link to it.
pub data Departure { logbook: Logbook, is_by_link: Bool }

pub data Visit {
  departure: Departure,
  parked: Parked,
  // This is the road as it counted. The one that she practices may be steeper.
  counted: PaintedRoad,
  chosen_in: RoadList,
}

pub type RoadList = report | logbook

// Her work, as she left it.
pub data Parked { site: Worksite, phase: Phase, lift: F64, progress: Progress }

// Her marks on a road, and the steps that Undo would take back.
pub data Progress { placed: Marks, history: History<Marks> }

pub fn Place.departure(self) -> read Departure? {
  match self {
    :at_work => none
    :reading(departure) => departure
    :visiting(visit) | :reading_on_visit(visit) => visit.departure
  }
}

pub fn Place.visit(self) -> read Visit? {
  match self {
    :at_work | :reading(_) => none
    :visiting(visit) | :reading_on_visit(visit) => visit
  }
}

// `departure` is used only if she's leaving her work now.
pub fn Place.open_logbook(edit self, take departure: Departure) {
  match self {
    :at_work => self = :reading(departure)
    :visiting(visit) => self = :reading_on_visit(visit)
    :reading(_) | :reading_on_visit(_) => return
  }
}

pub fn Place.close_logbook(edit self) {
  match self {
    :reading(_) => self = :at_work
    :reading_on_visit(visit) => self = :visiting(visit)
    :at_work | :visiting(_) => return
  }
}
