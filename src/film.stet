// Puts a whole animated picture together.
import markup
import ./art
import ./choreography { Choreography }
import ./labeling { Label }
import ./lettering { Style }
import ./matching { Run }
import ./panel { Panel }
import ./promises
import ./school { School }
import ./signage { Sign }
import ./story
import ./summary
import ./timeline { Key }
import ./words
import ./yard { Point }

const header_height = 64
const footer_height = 36

// What each club and each applicant is called, in the film and in every replay.
pub data Labels { signs: List<Label>, tags: List<Label> }

// The signs are lettered for the film's yard, and a replay's is widened if they need it.
pub fn labels_of(school: School, run: Run) -> Labels {
  plot_cells = yard.cells_for(choreography.whole_school(school, run).needs)
  signs = labeling.label_all(
    school.clubs.map(club => club.name),
    school.clubs.map(club => signage.label_space(plot_cells, club.capacity)),
  )
  tags = labeling.label_all(
    school.applicants.map(applicant => applicant.name),
    List.filled(school.applicants.size, art.tag_space),
  )
  Labels { signs, tags }
}

// Everyone in the school, round by round.
pub fn overview(school: School, run: Run, labels: Labels) -> Text {
  proved require promises.is_true_run(school, run)

  scene = choreography.whole_school(school, run)
  signs = scene.clubs.map(club => overview_sign(school, labels, club))
  plot_cells = signage.cells_for(scene.needs, signs)
  dance = choreography.arrange(scene, plot_cells, events => 1500 + 500 * min(events.size, 8))
  lawn_label = "Everyone starts on the lawn, and comes back if they run out of choices."
  scenery: Html = "{draw_yard(dance, signs, lawn_label)}{draw_figures(school, labels, dance, none)}"
  frame(school.title, run, dance, scenery, panel.commentary(school, run, dance))
}

fn overview_sign(school: School, labels: Labels, at: Size) -> Sign {
  club = school.clubs[at]
  listed = club.priorities.map(entry => school.entry_name(entry))
  tie_break = if school.lottery is none { "sign-up order" } else { "lottery" }
  Sign {
    club: at,
    label: labels.signs[at],
    seats: club.capacity,
    detail: "Priority: {if listed.is_empty() { tie_break } else { listed.join(", ") }}",
    limit: if club.limit.is_empty() { none } else { "Only for {school.limit_names(club)}" },
  }
}

// One applicant's story, at the clubs that they tried.
pub fn replay(school: School, run: Run, labels: Labels, hero: Size) -> Text {
  proved require promises.is_true_run(school, run)

  name = school.applicants[hero].name
  scene = choreography.around(school, run, hero)
  signs = scene.clubs.map(club => replay_sign(school, labels, club, hero))
  dance = choreography.arrange(scene, signage.cells_for(scene.needs, signs), events => {
    if events.any(event => event.involves(hero)) { 5000 } else { 500 }
  })

  lawn_label = "This shows the clubs that {name} tried, and everyone who sat there."
  scenery: Html = "{draw_yard(dance, signs, lawn_label)}{draw_figures(school, labels, dance, hero)}"
  side = panel.narration(story.tell(school, run, hero), hero, dance)
  frame("{name}'s story · {school.title}", run, dance, scenery, side)
}

fn replay_sign(school: School, labels: Labels, club: Size, hero: Size) -> Sign {
  applicant = school.applicants[hero]
  choice = applicant.choices.find(club) else panic("an applicant only tries their own choices")
  (verb, ending): (Str, Text) = match school.rank(school.clubs[club], hero) {
    _ if not school.is_open(school.clubs[club], hero) => ("is closed to", "")
    some(rank) => ("ranks", " {school.rank_name(school.clubs[club], rank)}")
    none => ("doesn't list", "")
  }

  detail = "{words.ordinal(choice)} choice, which {verb} {applicant.name}"
  Sign { ..overview_sign(school, labels, club), detail, ending }
}

fn draw_yard(dance: Choreography, signs: [Sign], lawn_label: Str) -> Html {
  clubs = signs.map(sign => {
    plot = dance.plots.get(sign.club) else panic("each sign's club has a plot")
    art.club(dance.yard, plot, sign)
  })

  "{art.ground(dance.yard, lawn_label)}\n{clubs}"
}

fn draw_figures(school: School, labels: Labels, dance: Choreography, hero: Size?) -> List<Html> {
  dance.figures.map((applicant, moves) => {
    name = school.applicants[applicant].name
    art.figure(dance.timeline, applicant, name, labels.tags[applicant], moves, applicant == hero)
  })
}

// The title, the number of the round, and a bar that fills as the film plays.
fn header(title: Str, run: Run, dance: Choreography, width: Int) -> Html {
  timeline = dance.timeline
  style = Style { size: 18, color: "#ffd977", is_bold: true, anchor: :end }
  rounds = run.events.last()?.round else 0
  var pieces: List<Html> = [
    "<rect width='{width}' height='{header_height}' fill='#24384a'/>",
    Style { size: 24, color: "#fff", is_bold: true }.line(title, 20, 39, width - 300),
    timeline.between(
      dance.finale,
      timeline.duration,
      style.line(summary.headline(run), width - 20, 38, 250),
    ),
  ]
  for beat in dance.beats {
    label = style.line("Round {beat.round} of {rounds}", width - 20, 38, 250)
    pieces.push(timeline.between(beat.start, beat.end, label))
  }

  ends = [
    Key { time: 0, value: Point { x: -width, y: 0 } },
    Key { time: dance.finale, value: Point { x: 0, y: 0 } },
  ]
  pieces.push(
    timeline.along(
      ends,
      "<rect y='{header_height - 4}' width='{width}' height='4' fill='#ffd977'/>",
    )
  )
  Html.join(pieces)
}

fn legend(width: Int) -> Html {
  style = Style { size: 13 }
  """
    <rect width='{width}' height='{footer_height}' fill='#eef1f4'/>
    <use href='#held-badge' x='28' y='18'/>{style.line("held for now", 42, 23, 90)}
    <use href='#refused-badge' x='140' y='18'/>{style.line("refused", 154, 23, 60)}
    <use href='#bumped-badge' x='224' y='18'/>{style.line("bumped", 238, 23, 60)}
    {style.line("The number on a shirt is which choice it is.", 310, 23, 280)}
    """
}

// The whole SVG file: the yard beside the panel, with the header above them and the legend below.
// It turns kerning off, which would set some pairs of letters further apart than their widths say.
fn frame(title: Str, run: Run, dance: Choreography, scenery: Html, side: Panel) -> Text {
  width = dance.yard.width + panel.width
  middle_height = max(dance.yard.height, side.height)
  height = header_height + middle_height + footer_height
  picture: Html = """
    <svg xmlns='http://www.w3.org/2000/svg' width='{width}' height='{height}' viewBox='0 0 {width} {height}' font-family='Arial, Helvetica, sans-serif' style='font-kerning: none'>
    <title>{title}</title>
    {art.parts}
    <g transform='translate(0,{header_height})'>
    <rect width='{dance.yard.width}' height='{middle_height}' fill='{art.grass}'/>
    {scenery}
    <g transform='translate({dance.yard.width},0)'>
    <rect width='{panel.width}' height='{middle_height}' fill='#fffdf8'/>
    {side.content}
    </g>
    </g>
    {header(title, run, dance, width)}
    <g transform='translate(0,{height - footer_height})'>{legend(width)}</g>
    </svg>

    """
  picture.xml()
}
