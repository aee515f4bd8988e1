// What a run promises, in the words of the spec. These are only for claims, and are never built.
import ./matching { Answer, Event, Run }
import ./school { Club, Priority, School }

spec fn is_member(school: School, applicant: Size, group: Size) -> Bool {
  applicant < school.applicants.size and school.applicants[applicant].groups.has(group)
}

pub spec fn covers(school: School, entry: Priority, applicant: Size) -> Bool {
  match entry {
    :child(child) => child == applicant
    :group(group) => is_member(school, applicant, group)
  }
}

// A limited club is open only to children in at least one of its limit's groups.
pub spec fn is_open(school: School, club: Club, applicant: Size) -> Bool {
  club.limit.is_empty() or any group in club.limit { is_member(school, applicant, group) }
}

// Each entry is one rank, and a child has the first entry that covers them.
pub spec fn rank(school: School, club: Club, applicant: Size) -> Int? {
  club.priorities.find_where(entry => covers(school, entry, applicant))
}

// Sign-up order breaks ties, unless there's a lottery.
spec fn wins_tie(school: School, one: Size, other: Size) -> Bool {
  drawn = school.lottery else return one < other
  drawn.positions.get(one) is some(first)
    and drawn.positions.get(other) is some(second)
    and first < second
}

// Children who share an entry are tied, as are those left unlisted.
pub spec fn is_ahead(school: School, club: Club, one: Size, other: Size) -> Bool {
  match (rank(school, club, one), rank(school, club, other)) {
    (some(first), some(second)) if first != second => first < second
    (some(_), none) => true
    (none, some(_)) => false
    else => wins_tie(school, one, other)
  }
}

pub spec fn is_within_capacity(school: School, benches: [List<Size>]) -> Bool {
  benches.size == school.clubs.size
    and every club in 0..benches.size { benches[club].size <= school.clubs[club].capacity }
}

pub spec fn nobody_sits_twice(benches: [List<Size>]) -> Bool {
  every club in 0..benches.size {
    every seat in 0..benches[club].size {
      every other_club in 0..benches.size {
        every other_seat in 0..benches[other_club].size {
          if benches[club][seat] == benches[other_club][other_seat] {
            club == other_club and seat == other_seat
          }
        }
      }
    }
  }
}

pub spec fn places_were_asked_for(school: School, benches: [List<Size>]) -> Bool {
  every club in 0..benches.size {
    every holder in benches[club] {
      holder < school.applicants.size and school.applicants[holder].choices.has(club)
    }
  }
}

// Not at the end, and not for a single round on the way there.
pub spec fn no_closed_club_holds(school: School, events: [Event], benches: [List<Size>]) -> Bool {
  benches.size == school.clubs.size
    and (every at, club in school.clubs {
      every holder in benches[at] { is_open(school, club, holder) }
    })
    and every event in events {
      if event.answer is :held(_) | :held_instead_of(_, _) {
        event.club < school.clubs.size
          and is_open(school, school.clubs[event.club], event.applicant)
      }
    }
}

// The club has no room, and puts everyone on its bench above the applicant.
pub spec fn is_full_for(school: School, club: Club, bench: [Size], applicant: Size) -> Bool {
  bench.size == club.capacity
    and every holder in bench { is_ahead(school, club, holder, applicant) }
}

pub spec fn is_out_of_reach(school: School, club: Club, bench: [Size], applicant: Size) -> Bool {
  not is_open(school, club, applicant) or is_full_for(school, club, bench, applicant)
}

// For each club that an applicant ranked, they have a place there or at one that they like better,
// or else it's out of their reach.
pub spec fn is_stable(school: School, benches: [List<Size>]) -> Bool {
  benches.size == school.clubs.size and every applicant in 0..school.applicants.size {
    choices = school.applicants[applicant].choices
    every choice in 0..choices.size {
      is_out_of_reach(school, school.clubs[choices[choice]], benches[choices[choice]], applicant)
        or any better in 0..=choice { benches[choices[better]].has(applicant) }
    }
  }
}

spec fn is_lowest(school: School, club: Club, bench: [Size], holder: Size) -> Bool {
  bench.has(holder)
    and every other in bench { other == holder or is_ahead(school, club, other, holder) }
}

// Whether the answer tells the truth about the bench that the applicant found.
pub spec fn is_true_answer(
  school: School,
  club: Club,
  bench: [Size],
  applicant: Size,
  answer: Answer,
) -> Bool {
  if not is_open(school, club, applicant) { return answer is :closed }
  match answer {
    :closed => false
    :held(seat) => seat == bench.size and bench.size < club.capacity
    :held_instead_of(seat, bumped) => bench.size == club.capacity
      and seat < bench.size
      and bench[seat] == bumped
      and is_lowest(school, club, bench, bumped)
      and is_ahead(school, club, applicant, bumped)
    :full(last_holder) =>
      is_full_for(school, club, bench, applicant) and is_lowest(school, club, bench, last_holder)
    :no_seats => club.capacity == 0
  }
}

// Who is on the club's bench, for someone who has only the events to go by.
pub spec fn bench_after(events: [Event], club: Int) -> [Size] {
  event = events.last() else return []
  bench = bench_after(events[..events.size - 1], club)
  if event.club != club { return bench }
  match event.answer {
    :held(_) => bench + [event.applicant]
    :held_instead_of(seat, _) if seat < bench.size => bench.with_item_at(seat, event.applicant)
    else => bench
  }
}

pub spec fn turns_away(event: Event, applicant: Int) -> Bool {
  (event.answer is :held_instead_of(_, bumped) and bumped == applicant)
    or (event.answer is :full(_) | :no_seats | :closed and event.applicant == applicant)
}

pub spec fn refusal_count(events: [Event], applicant: Int) -> Int {
  events.count(event => turns_away(event, applicant))
}

// The applicant tried the best club that hadn't turned them away, and got a true answer.
pub spec fn is_true_event(school: School, earlier: [Event], event: Event) -> Bool {
  event.applicant < school.applicants.size
    and event.choice == refusal_count(earlier, event.applicant)
    and school.applicants[event.applicant].choices.get(event.choice) == event.club
    and is_true_answer(
      school,
      school.clubs[event.club],
      bench_after(earlier, event.club),
      event.applicant,
      event.answer,
    )
}

pub spec fn is_true_history(school: School, events: [Event]) -> Bool {
  event = events.last() else return true
  earlier = events[..events.size - 1]
  is_true_history(school, earlier) and is_true_event(school, earlier, event)
}

// The events lead to these benches, and they turn each applicant away once for every club that the
// applicant ranked above their place. For someone with no place, that's every club they ranked.
pub spec fn history_explains(school: School, events: [Event], benches: [List<Size>]) -> Bool {
  benches.size == school.clubs.size
    and (every club in 0..benches.size { benches[club] == bench_after(events, club) })
    and every applicant in 0..school.applicants.size {
      choices = school.applicants[applicant].choices
      refusals = refusal_count(events, applicant)
      refusals <= choices.size
        and (every choice in 0..refusals { not benches[choices[choice]].has(applicant) })
        and (refusals == choices.size or benches[choices[refusals]].has(applicant))
    }
}

// The round in which the applicant was last turned away, or 0 if they never were.
pub spec fn last_refusal_round(events: [Event], applicant: Int) -> Int {
  event = events.last() else return 0
  if turns_away(event, applicant) { return event.round }
  last_refusal_round(events[..events.size - 1], applicant)
}

// A first try is in round 1, and any other is in the round after the applicant was turned away. So
// nobody sits a round out, or tries twice in one.
pub spec fn has_true_rounds(events: [Event]) -> Bool {
  event = events.last() else return true
  earlier = events[..events.size - 1]
  has_true_rounds(earlier)
    and event.round == last_refusal_round(earlier, event.applicant) + 1
    and every other in earlier { other.round <= event.round }
}

// In a round, the clubs answer one after another, and each answers its best newcomer first.
pub spec fn is_in_answering_order(school: School, events: [Event]) -> Bool {
  every at, event in events {
    every earlier in events[..at] {
      if earlier.round == event.round {
        is_answered_before(school, earlier.club, earlier.applicant, event.club, event.applicant)
      }
    }
  }
}

pub spec fn is_answered_before(
  school: School,
  club: Size,
  one: Size,
  other_club: Size,
  other: Size,
) -> Bool {
  club < other_club
    or (club == other_club
      and club < school.clubs.size
      and is_ahead(school, school.clubs[club], one, other))
}

// Whom the event's explanation says has a seat, if anyone.
spec fn names_as_holder(event: Event, applicant: Size) -> Bool {
  match event.answer {
    :held(_) | :held_instead_of(_, _) => applicant == event.applicant
    :full(last_holder) => applicant == last_holder
    :no_seats | :closed => false
  }
}

// A film shows a round all at once, so it would contradict a club that gave someone a seat, or
// named them in a refusal, and then bumped them in the same round.
pub spec fn seats_last_the_round(events: [Event]) -> Bool {
  every at, event in events {
    every earlier in events[..at] {
      if earlier.round == event.round
          and earlier.club == event.club
          and event.answer is :held_instead_of(_, bumped) {
        not names_as_holder(earlier, bumped)
      }
    }
  }
}

// What's needed of a run in order to tell of it.
pub spec fn is_true_run(school: School, run: Run) -> Bool {
  is_true_history(school, run.events)
    and has_true_rounds(run.events)
    and is_in_answering_order(school, run.events)
    and history_explains(school, run.events, run.benches)
    and places_were_asked_for(school, run.benches)
    and nobody_sits_twice(run.benches)
    and is_stable(school, run.benches)
}

// The part of an event's truth that can be seen without the bench.
pub spec fn follows_priorities(school: School, event: Event) -> Bool {
  club = school.clubs.get(event.club) else return false
  if not is_open(school, club, event.applicant) { return event.answer is :closed }
  match event.answer {
    :closed => false
    :held(_) => true
    :held_instead_of(_, bumped) => is_ahead(school, club, event.applicant, bumped)
    :full(last_holder) => is_ahead(school, club, last_holder, event.applicant)
    :no_seats => club.capacity == 0
  }
}

pub proof fn history_follows_priorities(school: School, events: [Event]) {
  require is_true_history(school, events)
  claim every event in events { follows_priorities(school, event) }
}
