// A job is a road on which it's fair to ask for the dashes.
import ./marks { Marks, mark_count }
import ./road { Station }
import ./score { Landings, Reach, credit, dash_length, job_length, target, widest_miss }
import ./sight { Sight }

// The crew paints a dash, a gap and a dash.
pub const crew_length = 3 * dash_length

// Wherever a mark can earn anything, one pixel is at most this many centimeters of road.
const widest_pixel = 80

// No mark earns anything beyond this many centimeters from the end of the crew's paint.
const scored_length = job_length + widest_miss

// How many centimeters ahead of the driver the crew's paint begins.
pub type Start = Int where 0 <= it <= 2000

pub type Job { pub readonly sight: Sight, pub readonly crew_end: Int }
  claim crew_length <= @crew_end
  claim every i in 0..@sight.spots.size { 0 < @sight.distance(i) - @crew_end <= 100_000 }
  claim is_fair(@sight, @crew_end)

// Whether all of the road that's scored is in sight, and is finely divided into spots.
fn is_fair(sight: Sight, crew_end: Int) -> Bool {
  count = sight.spots.size
  count >= mark_count
    and sight.distance(0) <= crew_end + widest_pixel
    and sight.distance(count - 1) >= crew_end + scored_length
    and every i in 1..count {
      sight.distance(i - 1) >= crew_end + scored_length
        or sight.distance(i) - sight.distance(i - 1) <= widest_pixel
    }
}

// Returns none for a road on which the dashes would be out of sight, or too small to judge.
pub fn Job.plan(take stations: List<Station>, start: Start) -> Job? {
  // A job has every spot that's in sight, and a fair road is never refused.
  spec seen = Sight(old stations, start + crew_length)
  claim (result is not none) == is_fair(seen, start + crew_length)
  claim if result is some(job) { job.sight == seen and job.crew_end == start + crew_length }

  crew_end = start + crew_length
  sight = Sight(stations, crew_end)
  if is_fair(sight, crew_end) { Job { sight, crew_end } } else { none }
}

pub fn Job.blank_marks(self) -> Marks {
  claim result.room == @sight.spots.size

  Marks(@sight.spots.size)
}

// How many centimeters a spot is beyond the crew's paint.
pub fn Job.reach(self, spot: Int) -> Reach {
  require 0 <= spot < @sight.spots.size

  @sight.distance(spot) - @crew_end
}

// Where the marks are on the road. They're in order, and clear of the crew's paint.
pub fn Job.reaches(self, marks: Marks) -> List<Reach> {
  require marks.room == @sight.spots.size
  claim result.size == marks.spots.size
  claim every i, spot in marks.spots { result[i] == @sight.distance(spot) - @crew_end }
  claim every j in 0..result.size {
    every i in 0..j { result[i] < result[j] }
  }

  marks.spots.map(spot => @reach(spot))
}

pub fn Job.landings(self, marks: Marks) -> Landings {
  require marks.room == @sight.spots.size and marks.is_complete()

  @reaches(marks)
}

// One harm to rule out is asking for a mark where she can't put one.
pub proof fn every_target_has_a_spot(job: Job, index: Size) {
  require index < mark_count
  claim any spot in 0..job.sight.spots.size { 0 <= job.reach(spot) - target(index) < 80 }
}

// The other is a pixel that decides the score. Moving any mark by a row is worth a point at most.
pub proof fn a_pixel_is_worth_a_point(job: Job, before: Marks, after: Marks, moved: Size) {
  require before.room == job.sight.spots.size and before.is_complete()
  require after.room == job.sight.spots.size and after.is_complete()
  require moved < mark_count and after.spots[moved] == before.spots[moved] + 1
  require every i in 0..mark_count { i == moved or after.spots[i] == before.spots[i] }
  claim (score.score(job.landings(after)) - score.score(job.landings(before))).abs() <= 1

  spec near = job.landings(before)
  spec far = job.landings(after)

  // Either the two spots are at most a pixel's width apart, or neither earns anything.
  prove (credit(moved, far[moved]) - credit(moved, near[moved])).abs() <= widest_pixel
  score.a_small_change_is_worth_a_point(near, far, moved)
}
