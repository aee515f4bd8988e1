// Turns a run's events into movement: where each figure is at each moment, and how it looks. Times
// are in milliseconds from the start of the film.
import ./matching { Event, Run }
import ./school { School }
import ./timeline { Key, Timeline }
import ./yard { Needs, Plot, Point, Yard }

const opening_time = 3500
const stride_time = 1900  // for one figure's walk
const walk_time = 3000    // for everyone's, since they set off at different times
const suspense_time = 300
const swap_time = 700
const closing_time = 9000

// The sign has a club's real capacity, so there's no need to draw acres of empty bench.
const most_empty_seats = 24

// What a film shows. Residents start on the lawn, and anyone else comes in by the gate.
pub data Scene {
  clubs: List<Size>,
  needs: List<Needs>,  // of those clubs' plots
  events: List<Event>,
  residents: List<Size>,
}

pub type Pose = standing | walking | cheering | sitting | refused | bumped | left_out

// A figure glides between the keys of its path. Its other keys each hold until the next.
pub data Figure {
  home: Point,
  path: List<Key<Point>>,
  poses: List<Key<Pose>>,
  choices: List<Key<Size>> = [],
}

// One round. Newcomers walk from `start`, hear at `answer`, and everyone is at rest by `end`.
pub data Beat { round: Int, events: List<Event>, start: Int, answer: Int, end: Int }

pub data Choreography {
  yard: Yard,
  plots: Map<Size, Plot>,      // by club
  figures: Map<Size, Figure>,  // by applicant
  beats: List<Beat>,
  finale: Int,  // when the last round ends
  timeline: Timeline,
}

// The yard and its figures, while their moves are being worked out.
data Stage { yard: Yard, plots: Map<Size, Plot>, figures: Map<Size, Figure> }

fn Scene.new(
  school: School,
  run: Run,
  take clubs: List<Size>,
  take events: List<Event>,
  take residents: List<Size>,
) -> Scene {
  var crowds = List.filled(school.clubs.size, 0)
  for arrivals in events.chunks_by(event => (event.round, event.club)) {
    crowds[arrivals[0].club] = max(crowds[arrivals[0].club], arrivals.size)
  }

  needs = clubs.map(club => Needs {
    seats: min(school.clubs[club].capacity, run.benches[club].size + most_empty_seats),
    standing: crowds[club],
  })

  Scene { clubs, needs, events, residents }
}

pub fn whole_school(school: School, run: Run) -> Scene {
  clubs: List<Size> = List.filled_by(school.clubs.size, club => club)
  everyone: List<Size> = List.filled_by(school.applicants.size, applicant => applicant)
  Scene(school, run, clubs, run.events, everyone)
}

// The clubs that the hero tried, in that order, with everyone who ever sat there.
pub fn around(school: School, run: Run, hero: Size) -> Scene {
  clubs = run.events.filter(event => event.applicant == hero).map(event => event.club)
  events = run.events.filter(event => {
    takes_a_seat = event.answer is :held(_) | :held_instead_of(_, _)
    clubs.has(event.club) and (takes_a_seat or event.applicant == hero)
  })

  Scene(school, run, clubs, events, [hero])
}

// `reading_time` says how long to rest after a round with these events.
pub fn arrange(scene: Scene, plot_cells: Int, reading_time: fn([Event]) -> Int) -> Choreography {
  var stage = set_stage(scene, plot_cells), beats = List<Beat>(), released = List<Size>()
  for events in scene.events.chunks_by(event => event.round) {
    start = end_of(beats)
    answer = start + walk_time + suspense_time
    end = answer + swap_time + reading_time(events)
    beat = Beat { round: events[0].round, events, start, answer, end }
    trying = Set.of(events.map(event => event.applicant))
    stage.send_home(released.filter(applicant => not trying.has(applicant)), start)
    for arrivals in events.chunks_by(event => event.club) {
      for index, event in arrivals { stage.act_out(event, index, arrivals.size, beat) }
    }

    released = events.filter_map(event => event.turned_away())
    beats.push(beat)
  }

  finale = end_of(beats)
  stage.send_home(released, finale)
  Stage { yard, plots, figures } = take stage
  timeline = Timeline { duration: finale + closing_time }
  Choreography { yard, plots, figures, beats, finale, timeline }
}

fn end_of(beats: [Beat]) -> Int { beats.last()?.end else opening_time }

fn set_stage(scene: Scene, plot_cells: Int) -> Stage {
  planned = yard.plan(scene.needs, scene.residents.size, plot_cells)
  var stage = Stage { yard: planned, plots: Map(), figures: Map() }
  for at, club in scene.clubs { stage.plots[club] = stage.yard.plots[at] }
  for at, resident in scene.residents {
    stage.figures[resident] = Figure.new(stage.yard.lawn_spot(at))
  }

  for event in scene.events {
    if not stage.figures.has(event.applicant) {
      stage.figures[event.applicant] = Figure.new(stage.yard.gate())
    }
  }

  stage
}

// The event's applicant is one of `count` who come to the club in this round.
fn Stage.act_out(edit self, event: Event, index: Int, count: Int, beat: Beat) {
  plot = @plots.get(event.club) else panic("a scene has the clubs of its events")
  spot = @yard.standing_spot(plot, index, count)
  edit newcomer = figure_of(edit @figures, event.applicant)
  newcomer.choices.push(Key { time: beat.start, value: event.choice })
  newcomer.walk(@yard, spot, beat.start + delay(event.applicant), :standing)
  match event.answer {
    :held(seat) | :held_instead_of(seat, _) => {
      newcomer.step(@yard.seat(plot, seat), beat.answer, :cheering)
      newcomer.poses.push(Key { time: beat.end, value: :sitting })
    }
    :full(_) | :no_seats | :closed =>
      newcomer.poses.push(Key { time: beat.answer, value: :refused })
  }

  // The two change places, which shows who took whose seat.
  if event.answer is :held_instead_of(_, bumped) {
    figure_of(edit @figures, bumped).step(spot, beat.answer, :bumped)
  }
}

fn Stage.send_home(edit self, applicants: [Size], start: Int) {
  for applicant in applicants {
    edit figure = figure_of(edit @figures, applicant)
    figure.walk(@yard, figure.home, start + delay(applicant), :left_out)
  }
}

// Figures set off a little apart, so that they don't walk as one.
fn delay(applicant: Size) -> Int {
  claim 0 < result <= walk_time - stride_time

  100 + applicant * 7 % 11 * 100
}

fn figure_of(edit figures: Map<Size, Figure>, applicant: Size) -> edit Figure {
  figures.get(applicant) else panic("everyone in a scene's events has a figure")
}

fn Figure.new(home: Point) -> Figure {
  Figure { home, path: [Key { time: 0, value: home }], poses: [Key { time: 0, value: :standing }] }
}

pub fn Figure.last_spot(self) -> Point { @path[@path.size - 1].value }

// Walks at a steady pace.
fn Figure.walk(edit self, yard: Yard, to: Point, start: Int, then: Pose) {
  route = yard.route(@last_spot(), to)
  legs = List.filled_by(route.size - 1, leg => {
    (route[leg + 1].x - route[leg].x).abs() + (route[leg + 1].y - route[leg].y).abs()
  })

  length = legs.sum()
  @path.push(Key { time: start, value: route[0] })
  var walked = 0
  for leg, distance in legs {
    if distance == 0 { continue }
    walked += distance
    @path.push(Key { time: start + stride_time * walked / length, value: route[leg + 1] })
  }

  @poses.push(Key { time: start, value: :walking })
  @poses.push(Key { time: start + stride_time, value: then })
}

// Steps straight onto a bench, or off one.
fn Figure.step(edit self, to: Point, start: Int, pose: Pose) {
  @path.push(Key { time: start, value: @last_spot() })
  @path.push(Key { time: start + swap_time, value: to })
  @poses.push(Key { time: start, value: pose })
}
