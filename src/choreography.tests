import ./matching
import ./samples { Sketch }

fn value_at<T: Copy>(keys: [Key<T>], time: Int) -> T {
  (keys.last_where(key => key.time <= time) else panic("no key so early")).value
}

fn Figure.resting_spot(self, time: Int) -> Point {
  spot = value_at(@path, time)
  if @path.first_where(key => key.time > time) is some(next) { expect next.value == spot }
  spot
}

// Goes through the whole run's events, whichever of them the scene has.
fn check_against_run(school: School, run: Run, scene: Scene) {
  dance = arrange(scene, yard.cells_for(scene.needs), _ => 100)
  for beat in dance.beats {
    time = beat.end - 1
    var seats = Map<Size, Point>()
    for event in run.events {
      if event.round > beat.round { break }
      plot = dance.plots.get(event.club) else continue
      if event.answer is :held(seat) | :held_instead_of(seat, _) {
        seats[event.applicant] = dance.yard.seat(plot, seat)
      }

      if event.answer is :held_instead_of(_, bumped) { _ = seats.swap_remove(bumped) }
    }

    expect seats.all((applicant, _) => dance.figures.has(applicant))
    var taken = Set<Point>()
    for applicant, figure in dance.figures {
      spot = figure.resting_spot(time)
      pose = value_at(figure.poses, time)
      expect spot == dance.yard.gate() or taken.add(spot)
      if seats.get(applicant) is some(seat) {
        expect spot == seat and pose is :cheering | :sitting
      } else if beat.events.first_where(event => event.turned_away() == applicant) is some(event) {
        plot = dance.plots.get(event.club) else panic("it's in the scene")
        expect plot.left < spot.x < plot.left + dance.yard.plot_width()
        expect plot.path_top < spot.y < plot.path_top + plot.path_height
        expect pose == if event.applicant == applicant { Pose.refused } else { Pose.bumped }
        expect school.applicants[applicant].choices[value_at(figure.choices, time)] == event.club
      } else {
        expect spot == figure.home and pose is :standing | :left_out
      }
    }
  }

  for applicant, figure in dance.figures {
    var expected = figure.home
    for club, plot in dance.plots {
      if run.benches[club].find(applicant) is some(seat) { expected = dance.yard.seat(plot, seat) }
    }

    expect figure.last_spot() == expected
    for times in [figure.path.map(key => key.time), figure.poses.map(key => key.time)] {
      expect times.is_sorted() and times.all(time => time < dance.timeline.duration)
    }
  }
}

fn check_every_scene(school: School) {
  run = matching.run(school)
  check_against_run(school, run, whole_school(school, run))
  for hero in 0..school.applicants.size {
    check_against_run(school, run, around(school, run, hero))
  }
}

test "after each round, everyone is where the run put them" (sketch: Sketch) {
  check_every_scene(sketch.school())
}

test "everyone in a busy school is where the run put them" (seed: u32) {
  check_every_scene(samples.busy_school(seed))
}
