// The column of words beside the yard.
import markup
import ./choreography { Beat, Choreography }
import ./lettering { Style }
import ./matching { Answer, Event, Run }
import ./promises
import ./school { School }
import ./story { Chapter, Story }
import ./summary
import ./timeline { Timeline }

pub const width = 380
const margin = 20
const badge_width = 26
const line_height = 19
const gap = 9
const notes_top = 56

pub data Panel { content: Html, height: Int }

type Badge = held | refused | bumped

// A paragraph, wrapped to fit the panel.
data Note { badge: Badge?, lines: List<Text>, is_bold: Bool }

fn text_left(badge: Badge?) -> Int {
  margin + if badge is none { 0 } else { badge_width }
}

fn Note.new(badge: Badge?, text: Str, is_bold: Bool = false) -> Note {
  lines = Style { size: 14, is_bold }.wrap(text, width - margin - text_left(badge))
  Note { badge, lines, is_bold }
}

// A note in which no word is cut short, however long it is.
fn Note.in_full(text: Str) -> Note {
  lines = Style { size: 14 }.wrap_in_full(text, width - 2 * margin)
  Note { badge: none, lines, is_bold: false }
}

fn Note.height(self) -> Int { @lines.size * line_height + gap }

fn Note.draw(self, top: Int) -> Html {
  var pieces = List<Html>()
  if @badge is some(badge) {
    pieces.push("<use href='#{badge}-badge' x='{margin + 8}' y='{top + 9}'/>")
  }

  left = text_left(@badge)
  style = Style { size: 14, is_bold: @is_bold }
  for at, line in @lines {
    pieces.push(style.line(line, left, top + 14 + at * line_height, width - margin - left))
  }

  "<g class='note'>{pieces}</g>\n"
}

fn heading(text: Str) -> Html {
  Style { size: 18, is_bold: true }.line(text, margin, 36, width - 2 * margin)
}

// Draws as many of the notes as fit, and counts the rest.
fn page(notes: [Note], height: Int) -> Html {
  var pieces = List<Html>(), top = notes_top
  for at, note in notes {
    room_for_count = if at == notes.size - 1 { 0 } else { line_height + gap }
    if top + note.height() + room_for_count > height {
      pieces.push(Note(none, "… and {(notes.size - at).with_commas()} more.").draw(top))
      break
    }

    pieces.push(note.draw(top))
    top += note.height()
  }

  Html.join(pieces)
}

fn caption(school: School, event: Event) -> Note {
  name = school.applicants[event.applicant].name
  club = school.clubs[event.club].name
  match event.answer {
    :held(_) => Note(:held, "{club} holds a free seat for {name}.")
    :held_instead_of(_, bumped) =>
      Note(:bumped, "{name} bumps {school.applicants[bumped].name} from {club}.")
    :full(holder) =>
      Note(:refused, "{club} refuses {name}: {school.applicants[holder].name} has the last seat.")
    :no_seats => Note(:refused, "{club} refuses {name}: it has no seats.")
    :closed => {
      groups = school.limit_names(school.clubs[event.club])
      Note(:refused, "{club} refuses {name}: it's only for {groups}.")
    }
  }
}

// A crowded round may not fit, so the bumps come first and the free seats last.
table interest(answer: Answer) -> Int {
  :held_instead_of(_, _)           => 0
  :full(_) or :no_seats or :closed => 1
  :held(_)                         => 2
}

fn round_page(school: School, timeline: Timeline, beat: Beat, height: Int) -> Html {
  which = if beat.round == 1 { "first" } else { "next" }
  title = heading(
    "{beat.events.size.with_noun("applicant tries", "applicants try")} their {which} choice"
  )
  notes =
    beat.events.sorted_by(event => interest(event.answer)).map(event => caption(school, event))
  answers = timeline.between(beat.answer, beat.end, page(notes, height))
  "{timeline.between(beat.start, beat.end, title)}{answers}"
}

// The rules, then a page for each round, and then the outcome.
pub fn commentary(school: School, run: Run, dance: Choreography) -> Panel {
  proved require promises.is_true_run(school, run)

  var outcome =
    List.filled_by(school.clubs.size, club => Note.in_full(summary.club_line(school, run, club)))
  outcome.push(Note.in_full(summary.unplaced_line(school, run)))

  // A round's captions may be counted, but the panel grows to hold all of the outcome.
  height = max(max(dance.yard.height, 300), notes_top + outcome.sum(note => note.height()))
  rules = [
    Note(none, "Everyone without a seat tries their best remaining choice."),
    Note(none, "Each club holds its best applicants so far, and releases the others."),
    Note(none, "No seat is final until nobody has a club left to try."),
  ]
  timeline = dance.timeline
  opening = dance.beats.first()?.start else dance.finale
  var pieces: List<Html> = [
    timeline.between(0, opening, "{heading("How it works")}{page(rules, height)}"),
  ]
  for beat in dance.beats { pieces.push(round_page(school, timeline, beat, height)) }
  pieces.push(
    timeline.between(
      dance.finale,
      timeline.duration,
      "{heading("Who gets which spot")}{page(outcome, height)}",
    )
  )
  Panel { content: Html.join(pieces), height }
}

fn chapter_note(chapter: Chapter, hero: Size) -> Note {
  badge: Badge = if chapter.event.applicant != hero {
    :bumped
  } else if chapter.event.turned_away() == hero {
    :refused
  } else {
    :held
  }

  Note(badge, "Round {chapter.event.round}: {chapter.text}")
}

// The whole story. Each chapter appears as it happens, and is highlighted until the next one does.
pub fn narration(story: Story, hero: Size, dance: Choreography) -> Panel {
  timeline = dance.timeline
  answer_times = Map.of(dance.beats, beat => (beat.round, beat.answer))
  var times = story.chapters.map(chapter => {
    answer_times.get(chapter.event.round) else panic("a replay has every round of its story")
  })

  times.push(dance.finale)
  opening = Note(none, story.opening)
  var pieces: List<Html> = [heading("What happens, and why"), opening.draw(notes_top)]
  var top = notes_top + opening.height() + gap
  for at, chapter in story.chapters {
    note = chapter_note(chapter, hero)
    pieces.push(timeline.between(times[at], times[at + 1], highlight(top, note.height())))
    pieces.push(timeline.between(times[at], timeline.duration, note.draw(top)))
    top += note.height() + gap
  }

  ending_top = top
  var ending = List<Html>()
  for at, line in story.ending {
    note = Note(none, line, is_bold: at == 0)
    ending.push(note.draw(top))
    top += note.height()
  }

  pieces.push(
    timeline.between(
      dance.finale,
      timeline.duration,
      "{highlight(ending_top, top - ending_top)}{ending}",
    )
  )
  Panel { content: Html.join(pieces), height: top + margin }
}

fn highlight(top: Int, height: Int) -> Html {
  "<rect x='{margin / 2}' y='{top - 7}' width='{width - margin}' height='{height + 6}' rx='8' fill='#fff1b8'/>"
}
