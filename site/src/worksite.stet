// One road of the night, with the job that's to be done on it.
import ./draw/space { Point, meters }
import ./rules/job { Job }
import ./rules/road { eye_height }
import ./rules/route { Stop }

pub data Worksite { stop: Stop, job: Job }

// Returns none for a road that isn't fair.
fn Worksite.plan(stop: Stop) -> Worksite? {
  Worksite { stop, job: try Job.plan(stop.layout.survey(), stop.start) }
}

pub fn Worksite.new(stop: Stop) -> Worksite {
  Worksite.plan(stop) else panic("every road on the route is fair")
}

// The same road on a steeper hill. There's none if that would bring the crest so near that it hid a
// dash, or let a pixel decide the score.
pub fn Worksite.steeper(self) -> Worksite? {
  Worksite.plan(Stop { ..@stop, layout: try @stop.layout.steeper() })
}

pub fn Worksite.point(self, along: F64, across: F64 = 0.0) -> Point {
  space.on_road(@job.sight.stations, along, across: across)
}

pub fn Worksite.strip(self, from: F64, to: F64, left: F64, right: F64) -> List<Point> {
  space.strip(@job.sight.stations, from, to, left, right)
}

// How many meters along the road a place is that's `reach` centimeters beyond the crew's paint.
pub fn Worksite.along(self, reach: Int) -> F64 { meters(@job.crew_end + reach) }

// How many meters along the road its crest is, if it has one.
pub fn Worksite.crest(self) -> F64? {
  if @stop.layout.shape != :hill { return none }
  meters(@job.sight.distance(@job.sight.spots.size - 1))
}

// The ground at a place. A hill is level near the road, and falls away to each side.
pub fn Worksite.ground(self, right: F64, ahead: F64) -> Point {
  share = 1.0 - space.ease(right.abs(), 6.0, 110.0)
  Point { right, up: @stop.layout.rise_at(ahead) * share - eye_height, ahead }
}
