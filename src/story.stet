// One applicant's story, told from the events of the run.
import ./matching { Event, Run }
import ./promises
import ./school { Applicant, Club, School }
import ./wording
import ./words

// A closing line names a club's members if it has no more than this many, and else counts them.
const most_names = 6

pub data Chapter { event: Event, text: Text }
pub data Story { opening: Text, chapters: List<Chapter>, ending: List<Text> }

pub fn tell(school: School, run: Run, hero: Size) -> Story {
  proved require promises.is_true_run(school, run)

  // There's one chapter for each of the hero's tries and for each bump, in order, and no other.
  claim result.chapters.map(chapter => chapter.event)
    == run.events.filter(event => event.applicant == hero or promises.turns_away(event, hero))
  claim every chapter in result.chapters {
    wording.true_chapter(school, chapter.event, hero) is some(text) and chapter.text == text
  }

  claim wording.is_true_ending(school, run, hero, result.ending)

  proof promises.history_follows_priorities(school, run.events)
  events = run.events.filter(event => event.involves(hero))
  Story {
    opening: opening(school, hero),
    chapters: events.map(event => Chapter { event, text: explain(school, event, hero) }),
    ending: ending(school, run, hero),
  }
}

pub fn Story.text(self) -> Text {
  var text = "{@opening}\n"
  for chapter in @chapters { text += "Round {chapter.event.round}: {chapter.text}\n" }
  for line in @ending { text += "{line}\n" }
  text
}

fn opening(school: School, hero: Size) -> Text {
  applicant = school.applicants[hero]
  if applicant.choices.is_empty() { return "{applicant.name} doesn't ask for any club." }
  clubs = applicant.choices.map(club => school.clubs[club].name)
  "{applicant.name} asks for {clubs.join(", then ")}."
}

fn tie_break(school: School, winner: Size, loser: Size) -> Text {
  winner_name = school.applicants[winner].name
  drawn = school.lottery else return "{winner_name} signed up first"
  (early, late) = (words.ordinal(drawn.positions[winner]), words.ordinal(drawn.positions[loser]))
  "the lottery drew {winner_name} {early} and {school.applicants[loser].name} {late}"
}

// Says why the club put the winner first.
fn reason(school: School, club: Club, winner: Size, loser: Size) -> Text {
  proved require promises.is_ahead(school, club, winner, loser)
  claim wording.true_reason(school, club, winner, loser) is some(text) and result == text

  high = school.rank(club, winner)
    else return "{club.name} lists neither of them, and {tie_break(school, winner, loser)}."
  rank = school.rank_name(club, high)
  ranking = "{club.name} ranks {school.applicants[winner].name} {rank}"
  loser_name = school.applicants[loser].name
  low = school.rank(club, loser) else return "{ranking}, and doesn't list {loser_name}."
  if low == high {
    return "{club.name} ranks both {rank}, and {tie_break(school, winner, loser)}."
  }

  "{ranking} and {loser_name} {school.rank_name(club, low)}."
}

fn explain(school: School, event: Event, hero: Size) -> Text {
  proved require promises.follows_priorities(school, event)
  claim wording.true_chapter(school, event, hero) is some(text) and result == text

  club = school.clubs[event.club]
  name = school.applicants[event.applicant].name
  tries = "{name} tries {club.name} ({words.ordinal(event.choice)} choice)"
  match event.answer {
    :held(_) => "{tries}. It has a free seat, and holds it for {name}."
    :held_instead_of(_, bumped) => {
      bumped_name = school.applicants[bumped].name
      why = reason(school, club, event.applicant, bumped)
      if bumped != hero {
        return "{tries}. It has no free seat left, but {name} takes the seat from {bumped_name}. {why}"
      }

      lowest = if club.capacity == 1 { "" } else { ", the lowest of those it held" }
      "{club.name} has no free seat left for {name}, and bumps {bumped_name}{lowest}. {name} takes the seat. {why}"
    }
    :full(holder) => {
      seat = if club.capacity == 1 {
        "its only seat"
      } else {
        "the last of its {club.capacity.with_commas()} seats"
      }

      why = reason(school, club, holder, event.applicant)
      "{tries} and is refused, since {school.applicants[holder].name} has {seat}. {why}"
    }
    :no_seats => "{tries} and is refused, since it has no seats."
    :closed => "{tries} and is refused, since it's only for {school.limit_names(club)}."
  }
}

fn verdict(school: School, run: Run, hero: Size) -> Text {
  proved require promises.is_true_run(school, run)
  claim wording.is_true_verdict(school, run, hero, result)

  Applicant { name, choices, .. } = school.applicants[hero]
  if choices.is_empty() { return "{name} gets no place." }
  choice = run.choice_won(school, hero) else return "{name} has no choices left, and gets no place."
  "{name} gets {school.clubs[choices[choice]].name} ({words.ordinal(choice)} choice)."
}

fn members_line(school: School, club: Club, bench: [Size], hero: Size) -> Text {
  proved require not bench.is_empty() and promises.is_full_for(school, club, bench, hero)
  claim wording.true_members_line(school, club, bench, hero) is some(line) and result == line

  members = if bench.size <= most_names {
    school.names_of(bench)
  } else {
    "{bench.size.with_commas()} others"
  }

  ahead = if bench.size == 1 {
    "who is ahead"
  } else if bench.size == 2 {
    "both ahead"
  } else {
    "all ahead"
  }

  "{club.name} ends with {members}, {ahead} of {school.applicants[hero].name} there."
}

// Whoever took a seat may have lost it later, so this says who has each missed club in the end.
// A closed club's members had nothing to do with the refusal, so it gets no line.
fn ending(school: School, run: Run, hero: Size) -> List<Text> {
  proved require promises.is_true_run(school, run)
  claim wording.is_true_ending(school, run, hero, result)

  choices = school.applicants[hero].choices
  missed = choices[..run.choice_won(school, hero) else choices.size]
  with_members = missed.filter(club => {
    school.is_open(school.clubs[club], hero) and not run.benches[club].is_empty()
  })

  [verdict(school, run, hero)]
    + with_members.map(club => members_line(school, school.clubs[club], run.benches[club], hero))
}
