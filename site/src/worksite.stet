// One road of the night, with the job that's to be done on it.
import ./draw/space { Point, meters }
import ./rules/job { Job }
import ./rules/road { Layout, eye_height }
import ./rules/route { Stop }

pub type Worksite { pub readonly stop: Stop, pub readonly job: Job }
  // The harm to rule out is seeing one hill and being measured on another. The land is drawn from
  // the layout, and marks are measured on the job's stations.
  claim @job.sight.stations == @stop.layout.survey()
  claim @job.crew_end == @stop.start + 900

// Returns none for a road that isn't fair.
fn Worksite.plan(stop: Stop) -> Worksite? {
  Worksite { stop, job: try Job.plan(stop.layout.survey(), stop.start) }
}

pub fn Worksite.new(stop: Stop) -> Worksite {
  Worksite.plan(stop) else panic("every road on the route is fair")
}

// The same road on a steeper hill. There's none if that would bring the crest so near that it hid a
// dash, or let a pixel decide the score.
pub fn Worksite.steeper(self) -> Worksite? {
  // Only the top of the hill moves. Down to 45 m, it's refused only if the planner refuses it.
  spec is_allowed = @stop.layout.shape == :hill and @stop.layout.summit - 10 >= 45
  claim if not is_allowed { result is none }
  claim if is_allowed {
    layout = Layout { ..@stop.layout, summit: @stop.layout.summit - 10 }
    match result {
      some(site) => identical(site.stop, Stop { ..@stop, layout })
      none => Job.plan(layout.survey(), @stop.start) is none
    }
  }

  Worksite.plan(Stop { ..@stop, layout: try @stop.layout.steeper() })
}

pub fn Worksite.point(self, along: F64, across: F64 = 0.0) -> Point {
  space.on_road(@job.sight.stations, along, across: across)
}

pub fn Worksite.strip(self, from: F64, to: F64, left: F64, right: F64) -> List<Point> {
  space.strip(@job.sight.stations, from, to, left, right)
}

// How many meters along the road a place is that's `reach` centimeters beyond the crew's paint.
pub fn Worksite.along(self, reach: Int) -> F64 { meters(@job.crew_end + reach) }

// How many meters along the road its crest is, if it has one.
pub fn Worksite.crest(self) -> F64? {
  if @stop.layout.shape != :hill { return none }
  meters(@job.sight.distance(@job.sight.spots.size - 1))
}

// The ground at a place. A hill is level near the road, and falls away to each side.
pub fn Worksite.ground(self, right: F64, ahead: F64) -> Point {
  share = 1.0 - space.ease(right.abs(), 6.0, 110.0)
  Point { right, up: @stop.layout.rise_at(ahead) * share - eye_height, ahead }
}
