// Each sentence that a story or a result can have, beside what has to be so for it to be true.
// These are only for claims. They share no code with the story, so that one slip can't change both.
import ./matching { Event, Run }
import ./promises
import ./school { Applicant, Club, School }

// A position is counted from 0.
pub spec fn nth(position: Int) -> Text {
  number = position + 1
  if number % 10 == 1 and number % 100 != 11 { return "{number}st" }
  if number % 10 == 2 and number % 100 != 12 { return "{number}nd" }
  if number % 10 == 3 and number % 100 != 13 { return "{number}rd" }
  "{number}th"
}

pub spec fn in_series(names: [Text]) -> [u8] {
  match names {
    [] => "nobody"
    [only] => only
    [.., last] => names[..names.size - 1].join(", ") + " and " + last
  }
}

pub spec fn names_of(school: School, applicants: [Int]) -> [u8] {
  in_series(applicants.map(applicant => name_of(school, applicant)))
}

spec fn name_of(school: School, applicant: Int) -> Text {
  if 0 <= applicant < school.applicants.size { school.applicants[applicant].name } else { "" }
}

spec fn group_name(school: School, group: Size) -> Text {
  if group < school.groups.size { school.groups[group] } else { "" }
}

pub spec fn limit_names(school: School, club: Club) -> [u8] {
  in_series(club.limit.map(group => group_name(school, group)))
}

// A rank that comes from a group is followed by the group's name.
pub spec fn rank_name(school: School, club: Club, rank: Int) -> Text {
  if club.priorities.get(rank) is some(:group(group)) {
    "{nth(rank)} ({group_name(school, group)})"
  } else {
    nth(rank)
  }
}

// What broke a tie in the winner's favor, or none if it went the other way.
pub spec fn true_tie_break(school: School, winner: Size, loser: Size) -> Text? {
  (first, second) = (name_of(school, winner), name_of(school, loser))
  if school.lottery is some(drawn) {
    (early, late) = (try drawn.order.find(winner), try drawn.order.find(loser))
    if early < late {
      return "the lottery drew {first} {nth(early)} and {second} {nth(late)}"
    }
  } else if winner < loser {
    return "{first} signed up first"
  }

  none
}

// Why the winner comes before the loser at this club, or none if they don't.
pub spec fn true_reason(school: School, club: Club, winner: Size, loser: Size) -> Text? {
  (first, second) = (name_of(school, winner), name_of(school, loser))
  match (promises.rank(school, club, winner), promises.rank(school, club, loser)) {
    (some(high), some(low)) if high < low => "{club.name} ranks {first} {rank_name(school, club, high)} and {second} {rank_name(school, club, low)}."
    (some(high), some(low)) if high == low => {
      why = try true_tie_break(school, winner, loser)
      "{club.name} ranks both {rank_name(school, club, high)}, and {why}."
    }
    (some(high), none) =>
      "{club.name} ranks {first} {rank_name(school, club, high)}, and doesn't list {second}."
    (none, none) => {
      why = try true_tie_break(school, winner, loser)
      "{club.name} lists neither of them, and {why}."
    }
    else => none
  }
}

// What the hero's story says of the event, or none if no true reason can be given for it.
pub spec fn true_chapter(school: School, event: Event, hero: Size) -> [u8]? {
  club = try school.clubs.get(event.club)
  name = name_of(school, event.applicant)
  tries = "{name} tries {club.name} ({nth(event.choice)} choice)"

  // A limit comes before any other reason.
  if promises.is_open(school, club, event.applicant) == (event.answer is :closed) { return none }
  match event.answer {
    :closed =>
      "{tries} and is refused, since it's only for ".bytes + limit_names(school, club) + "."
    :held(_) => "{tries}. It has a free seat, and holds it for {name}."
    :held_instead_of(_, bumped) if bumped == hero => {
      why = try true_reason(school, club, event.applicant, hero)
      bump = "{club.name} has no free seat left for {name}, and bumps {name_of(school, hero)}"
      if club.capacity == 1 { return "{bump}. {name} takes the seat. {why}" }
      "{bump}, the lowest of those it held. {name} takes the seat. {why}"
    }
    :held_instead_of(_, bumped) => {
      why = try true_reason(school, club, event.applicant, bumped)
      "{tries}. It has no free seat left, but {name} takes the seat from {name_of(school, bumped)}. {why}"
    }
    :full(holder) => {
      why = try true_reason(school, club, holder, event.applicant)
      refusal = "{tries} and is refused, since {name_of(school, holder)} has"
      if club.capacity == 1 { return "{refusal} its only seat. {why}" }
      "{refusal} the last of its {club.capacity.with_commas()} seats. {why}"
    }
    :no_seats if club.capacity == 0 => "{tries} and is refused, since it has no seats."
    :no_seats => none
  }
}

// The first closing line, which gives the hero's place.
pub spec fn is_true_verdict(school: School, run: Run, hero: Size, line: Str) -> Bool {
  Applicant { name, choices, .. } = school.applicants.get(hero) else return false
  if run.benches.any(bench => bench.has(hero)) {
    any choice, club in choices {
      run.benches[club].has(hero)
        and line == "{name} gets {school.clubs[club].name} ({nth(choice)} choice)."
    }
  } else if choices.is_empty() {
    line == "{name} gets no place."
  } else {
    promises.refusal_count(run.events, hero) == choices.size
      and line == "{name} has no choices left, and gets no place."
  }
}

// Who has a club that the hero missed, or none unless it ranks each of them above the hero.
pub spec fn true_members_line(school: School, club: Club, bench: [Size], hero: Size) -> [u8]? {
  if not (every holder in bench { promises.is_ahead(school, club, holder, hero) }) { return none }
  (start, end) = ("{club.name} ends with ".bytes, " ahead of {name_of(school, hero)} there.".bytes)
  match bench.size {
    0 => none
    1 => start + names_of(school, bench) + ", who is" + end
    2 => start + names_of(school, bench) + ", both" + end
    3..=6 => start + names_of(school, bench) + ", all" + end
    else => start + decimal_with_commas(bench.size) + " others, all" + end
  }
}

// After the verdict, there's a line for each club that turned the hero away, if it has any seats
// and is open to them.
pub spec fn is_true_ending(school: School, run: Run, hero: Size, lines: [Text]) -> Bool {
  applicant = school.applicants.get(hero) else return false
  missed = applicant.choices.first_items(promises.refusal_count(run.events, hero)).filter(
    club => school.clubs[club].capacity > 0 and promises.is_open(school, school.clubs[club], hero)
  )
  lines.size == missed.size + 1
    and is_true_verdict(school, run, hero, lines[0])
    and every at, club in missed {
      true_members_line(school, school.clubs[club], run.benches[club], hero) is some(line)
        and lines[at + 1] == line
    }
}

// Those of the first `count` applicants who are on no bench, in sign-up order.
pub spec fn unplaced_below(run: Run, count: Int) -> [Int] {
  range_list(0, count).filter(applicant => not run.benches.any(bench => bench.has(applicant)))
}

pub spec fn true_unplaced_line(school: School, run: Run) -> [u8] {
  "Without a place: " + names_of(school, unplaced_below(run, school.applicants.size))
}

pub spec fn is_true_place(school: School, run: Run, applicant: Size, place: Str) -> Bool {
  if not run.benches.any(bench => bench.has(applicant)) { return place == "no place" }
  any choice, club in school.applicants[applicant].choices {
    run.benches[club].has(applicant) and place == "{school.clubs[club].name}, {nth(choice)} choice"
  }
}
