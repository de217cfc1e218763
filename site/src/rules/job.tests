import ./road { Layout }

fn level_road() -> List<Station> { Layout { shape: :straight }.survey() }

test "marks are measured from the end of the crew's paint" {
  job = Job.plan(level_road(), 900) else panic("this road is fair")
  var marks = job.blank_marks()
  for row in [-150, -120, -100] {
    expect marks.add(job.sight.spot_on(row) else panic("this row is road")) is none
  }

  // Those rows are 24, 30 and 36 meters away, and the crew stopped at 18.
  expect job.reaches(marks) == [600, 1200, 1800]
}

test "a job is refused if it's so far off that a pixel covers too much" {
  expect Job.plan(level_road(), 1500) is none
}

test "a job is refused if a crest hides any of it" {
  var stations = level_road()
  for i in 700..stations.size { stations[i].up -= 20 * (i - 700) }
  expect Job.plan(stations, 900) is none
}

test "a job is refused if the road ends too soon" {
  expect Job.plan(level_road()[..each(0, 500, 1000)], 900) is none
}
