// Each sentence that can explain an event, beside what has to be so for it to be true. These are
// only for claims. They share no code with the story, so that one slip can't change both.
import ./matching { Event }
import ./school { Club, School }

// A position is counted from 0.
pub spec fn nth(position: Int) -> Text {
  number = position + 1
  if number % 10 == 1 and number % 100 != 11 { return "{number}st" }
  if number % 10 == 2 and number % 100 != 12 { return "{number}nd" }
  if number % 10 == 3 and number % 100 != 13 { return "{number}rd" }
  "{number}th"
}

spec fn name_of(school: School, applicant: Int) -> Text {
  if 0 <= applicant < school.applicants.size { school.applicants[applicant].name } else { "" }
}

// Why the winner comes before the loser at this club, or none if they don't.
pub spec fn true_reason(school: School, club: Club, winner: Size, loser: Size) -> Text? {
  (first, second) = (name_of(school, winner), name_of(school, loser))
  match (club.priorities.get(winner), club.priorities.get(loser)) {
    (some(high), some(low)) if high < low =>
      "{club.name} ranks {first} {nth(high)} and {second} {nth(low)}."
    (some(high), none) => "{club.name} ranks {first} {nth(high)}, and doesn't list {second}."
    (none, none) if winner < loser =>
      "{club.name} lists neither of them, and {first} signed up first."
    else => none
  }
}

// What the hero's story says of the event, or none if no true reason can be given for it.
pub spec fn true_chapter(school: School, event: Event, hero: Size) -> Text? {
  club = try school.clubs.get(event.club)
  name = name_of(school, event.applicant)
  tries = "{name} tries {club.name} ({nth(event.choice)} choice)"
  match event.answer {
    :held(_) => "{tries}. It has a free seat, and holds it for {name}."
    :held_instead_of(_, bumped) if bumped == hero => {
      why = try true_reason(school, club, event.applicant, hero)
      bump = "{club.name} is full when {name} arrives, and bumps {name_of(school, hero)}"
      if club.capacity == 1 { return "{bump}. {name} takes the seat. {why}" }
      "{bump}, the lowest of those it held. {name} takes the seat. {why}"
    }
    :held_instead_of(_, bumped) => {
      why = try true_reason(school, club, event.applicant, bumped)
      "{tries}. It's full, but {name} takes the seat from {name_of(school, bumped)}. {why}"
    }
    :full(holder) => {
      why = try true_reason(school, club, holder, event.applicant)
      refusal = "{tries} and is refused, since {name_of(school, holder)} has"
      if club.capacity == 1 { return "{refusal} its only seat. {why}" }
      "{refusal} the last of its {club.capacity.with_commas()} seats. {why}"
    }
    :no_seats if club.capacity == 0 => "{tries} and is refused, since it has no seats."
    :no_seats => none
  }
}
