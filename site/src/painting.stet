// The marks on the road that she's working on, and the gestures that make them.
import extra/undo { History }

import ./draft
import ./game
import ./place { Progress }
import ./rules/marks { Marks, Refusal }

// A press within this many rows of a mark picks it up.
const grip_rows = 10

// A press that's dragged this many rows is a stroke, which marks both ends of a dash.
const shortest_stroke = 4

pub type Notice = off_the_road | refused(Refusal)

type Gesture =
  // A finger hides what it's on, so it marks where it lifts.
  | aiming
  | stroking(from: Int)
  | sliding(index: Size, offset: Int, before: Marks)

pub var placed = resume()

// The row that she's pointing at.
pub var aim: Int? = none

// Why her last try didn't make a mark.
pub var notice: Notice? = none

var gesture: Gesture? = none
var history = history_of(@placed)

task keep_draft {
  restart on @placed, game.is_on_old_road()

  if not game.is_on_old_road() { draft.keep(game.site.stop, @placed.spots) }
}

// Her marks belong to the road that's shown, which is bare until she has arrived.
tested claim @placed.room == game.site.job.sight.spots.size
tested claim if game.phase is :arriving { @placed.spots.is_empty() }

// The dashes that are drawn and measured from above are the ones that were scored.
tested claim if game.phase is :rising(landings) | :reviewing(landings, _) {
  game.site.job.reaches(@placed) == landings
}

pub live can_undo = @history.can_undo()

// The mark that she's holding, or that a press would pick up.
pub live gripped: Size? = match @gesture {
  some(:sliding(index, _, _)) => index
  some(_) => none
  none => if @aim is some(row) { mark_near(row) } else { none }
}

// The spot that the next mark would go on, if she's aiming where it may go.
pub live aimed_spot: Int? = if @aim is some(row) and @gripped is none and takes_mark(row) {
  game.site.job.sight.spot_on(row)
} else {
  none
}

// The marks that she had made before a reload. Saved ones that don't fit the road are set aside.
fn resume() -> Marks {
  var marks = game.site.job.blank_marks()
  for spot in draft.spots_on(game.site.stop) {
    if marks.add(spot) is not none { return game.site.job.blank_marks() }
  }

  marks
}

// A history in which these marks were made one at a time, so that Undo can take them back.
fn history_of(marks: Marks) -> History<Marks> {
  var steps = History<Marks>.new(), so_far = Marks(marks.room)
  for spot in marks.spots { steps.change(edit so_far, it => _ = it.add(spot)) }
  steps
}

// Counts spots as if they went on past both ends of the road.
fn spot_toward(row: Int) -> Int { row - game.site.job.sight.first_row }

fn obstacle(row: Int) -> Notice? {
  if spot_toward(row) >= @placed.room and not @placed.is_complete() { return :off_the_road }
  :refused(try @placed.refusal(spot_toward(row)))
}

// A stroke may also come back toward her, as far as the paint before it.
fn takes_mark(row: Int) -> Bool {
  if @gesture is some(:stroking(from)) and row < from {
    return spot_toward(row) >= @placed.nearest_for(@placed.spots.size - 1)
  }

  obstacle(row) is none
}

// Far marks are only a few rows apart. So while there are more to make, a press beyond the last one
// is always a new mark.
fn mark_near(row: Int) -> Size? {
  spot = spot_toward(row)
  if not @placed.is_complete() and spot > try @placed.spots.last() { return none }
  nearest = try @placed.spots.min_by(other => (other - spot).abs())
  if (nearest - spot).abs() <= grip_rows { @placed.spots.find(nearest) } else { none }
}

fn mark(row: Int) {
  @notice = obstacle(row)
  if @notice is not none { return }
  spot = game.site.job.sight.spot_on(row) else panic("a row with no obstacle has a spot")
  @history.change(edit @placed, it => _ = it.add(spot))
}

pub fn press(row: Int, is_finger: Bool) {
  if not game.is_painting { return }
  cancel()
  @aim = row

  // A finger lands too roughly to tell a new mark from the last one, so it adjusts them at the end.
  if is_finger and not @placed.is_complete() {
    @gesture = :aiming
  } else if mark_near(row) is some(index) {
    @gesture = :sliding(index, @placed.spots[index] - spot_toward(row), @placed)
  } else {
    mark(row)
    if @notice is none and @placed.spots.size % 2 == 1 { @gesture = :stroking(row) }
  }
}

pub fn point_at(row: Int) {
  if not game.is_painting { return }
  @aim = row
  if @gesture is some(:sliding(index, offset, _)) {
    @placed.slide(index, spot_toward(row) + offset)
  }
}

pub fn release(row: Int) {
  point_at(row)
  match @gesture.take() {
    some(:aiming) => mark(row)
    some(:stroking(from)) if (row - from).abs() >= shortest_stroke => finish_stroke(from, row)
    some(:sliding(_, _, before)) if before != @placed => @history.record(before)
    else => return
  }
}

// The press has made a mark, but only now is it known which end of the dash that was.
fn finish_stroke(from: Int, to: Int) {
  @history.undo(edit @placed)
  mark(min(from, to))
  if @notice is none { mark(max(from, to)) }
}

// Drops a gesture that was interrupted, and puts back any mark that it had moved.
pub fn cancel() {
  if @gesture.take() is some(:sliding(_, _, before)) { @placed = before }
  @notice = none
}

// Moves the aim by some rows, and keeps it where the next mark may go.
pub fn nudge_aim(rows: Int) {
  cancel()
  if not game.is_painting or @placed.is_complete() { return }
  first_row = game.site.job.sight.first_row
  nearest = first_row + @placed.nearest_for(@placed.spots.size)
  farthest = first_row + @placed.farthest_for(@placed.spots.size)
  from = (@aim else nearest - 1).clamp(nearest - 1, farthest + 1)
  @aim = (from + rows).clamp(nearest, farthest)
}

pub fn mark_aim() {
  if not game.is_painting { return }
  cancel()
  if @aim is some(row) { mark(row) } else { nudge_aim(1) }
}

pub fn start_afresh() {
  cancel()
  @placed = game.site.job.blank_marks()
  @history.clear()
}

pub fn progress() -> Progress { Progress { placed: @placed, history: @history } }

pub fn take_up(progress: Progress) {
  cancel()
  (@placed, @history) = (progress.placed, progress.history)
}

pub fn stop_aiming() { @aim = none }

pub fn undo() {
  if not game.is_painting { return }
  cancel()
  @history.undo(edit @placed)
}
