// Deferred acceptance. In each round, everyone without a seat tries their next choice, and each
// club holds the best applicants that it has seen so far.
import ./school { Club, School }
import ./promises

part proofs/matching

// What a club told an applicant.
pub type Answer =
  | held(seat: Size)  // This seat was free.
  | held_instead_of(seat: Size, bumped: Size)
  | full(last_holder: Size)  // Even the lowest of its holders comes first.
  | no_seats
  | closed  // The club's limit leaves them out.

// One applicant's try at one club. `choice` is the club's position in their ranking, from 0.
pub data Event { round: Int, applicant: Size, choice: Size, club: Size, answer: Answer }

// `benches` has each club's holders at the end, by seat.
pub data Run { benches: List<List<Size>>, events: List<Event> }

// The position of the applicant's place in their own ranking, or none if they have no place.
pub fn Run.choice_won(self, school: School, applicant: Size) -> Size? {
  claim if promises.places_were_asked_for(school, @benches) {
    (result is not none) == @benches.any(bench => bench.has(applicant))
  }

  school.applicants[applicant].choices.find_where(club => @benches[club].has(applicant))
}

// Whom the event left without a seat, if anyone.
pub fn Event.turned_away(self) -> Size? {
  claim every someone: Size { (result == someone) == promises.turns_away(self, someone) }

  match @answer {
    :held(_) => none
    :held_instead_of(_, bumped) => bumped
    :full(_) | :no_seats | :closed => @applicant
  }
}

pub fn Event.involves(self, applicant: Size) -> Bool {
  @applicant == applicant or @turned_away() == applicant
}

// An applicant is at the first choice that hasn't turned them away, and may have a seat there.
data Progress { choice: Size = 0, seat: Size? = none }

data State { benches: List<List<Size>>, progress: List<Progress>, events: List<Event> }

fn State.is_waiting(self, school: School, applicant: Size) -> Bool {
  progress = @progress[applicant]
  progress.seat is none and progress.choice < school.applicants[applicant].choices.size
}

fn State.next_club(self, school: School, applicant: Size) -> Size {
  school.applicants[applicant].choices[@progress[applicant].choice]
}

// The seat of the holder whom the club would release first.
fn lowest_seat(school: School, club: Club, bench: [Size]) -> Size {
  require not bench.is_empty()
  proved require every holder in bench { holder < school.applicants.size }
  claim result < bench.size
  claim every holder in bench { not promises.is_ahead(school, club, bench[result], holder) }

  var lowest: Size = 0, lowest_key = school.priority_key(club, bench[0])
  for seat, holder in bench {
    invariant lowest < bench.size and lowest_key == school.priority_key(club, bench[lowest])
    invariant every earlier in bench[..seat] { school.priority_key(club, earlier) <= lowest_key }

    key = school.priority_key(club, holder)
    if key > lowest_key {
      lowest = seat
      lowest_key = key
    }
  }

  lowest
}

fn answer_for(school: School, club: Club, bench: [Size], applicant: Size) -> Answer {
  proved require bench.size <= club.capacity and not bench.has(applicant)
  proved require applicant < school.applicants.size
  proved require every holder in bench { holder < school.applicants.size }
  claim promises.is_true_answer(school, club, bench, applicant, result)

  if not school.is_open(club, applicant) { return :closed }
  if bench.size < club.capacity { return :held(bench.size) }
  if bench.is_empty() { return :no_seats }
  seat = lowest_seat(school, club, bench)
  if school.prefers(club, applicant, bench[seat]) {
    :held_instead_of(seat, bench[seat])
  } else {
    :full(bench[seat])
  }
}

fn State.try_next_choice(edit self, school: School, applicant: Size, round: Int) {
  proved require @is_sound(school)
  proved require applicant < school.applicants.size and @is_waiting(school, applicant)
  proved require @has_reached(round) and @due_round(applicant) == round
  proved require promises.is_in_answering_order(school, @events)
    and @may_answer(school, round, applicant)
  claim @has_sizes_of(school)
  claim @holders_know_their_seats(school)
  claim @seats_are_real(school)
  claim @refusals_stand(school)
  claim @agrees_with_events(school)
  claim promises.is_true_history(school, @events)
  claim @has_reached(round)
  claim promises.is_in_answering_order(school, @events)
  claim @events.size == (old @events).size + 1 and @events[..@events.size - 1] == old @events
  claim @events.last() is some(event)
    and event.applicant == applicant
    and event.club == (old self).next_club(school, applicant)
  claim @tries_left(school) < (old self).tries_left(school)
  claim every other in 0..school.applicants.size {
    if other != applicant and (old self).is_waiting(school, other) {
      @progress[other] == (old @progress)[other]
    }
  }

  claim every other in 0..school.applicants.size {
    still_waits = other != applicant and (old self).is_waiting(school, other)
    if @is_waiting(school, other) {
      @due_round(other) == if still_waits { (old self).due_round(other) } else { round + 1 }
    }
  }

  choice = @progress[applicant].choice
  club = @next_club(school, applicant)
  answer = answer_for(school, school.clubs[club], @benches[club], applicant)
  match answer {
    :held(seat) => {
      @benches[club].push(applicant)
      @progress[applicant].seat = seat
    }
    :held_instead_of(seat, bumped) => {
      @benches[club][seat] = applicant
      @progress[applicant].seat = seat
      @progress[bumped] = Progress { choice: @progress[bumped].choice + 1 }
    }
    :full(_) | :no_seats | :closed => @progress[applicant].choice += 1
  }

  @events.push(Event { round, applicant, choice, club, answer })
}

// Everyone who has no seat and still has a club to try.
fn State.waiting(self, school: School) -> List<Size> {
  proved require @has_sizes_of(school)
  claim every applicant in result {
    applicant < school.applicants.size and @is_waiting(school, applicant)
  }

  claim every applicant in 0..school.applicants.size {
    if @is_waiting(school, applicant) { result.has(applicant) }
  }

  claim has_no_repeats(result)

  var waiting = List<Size>()
  for applicant in 0..school.applicants.size {
    if @is_waiting(school, applicant) { waiting.push(applicant) }
  }

  waiting
}

// Each club answers its best newcomer first. So nobody is held and bumped in one round, and whoever
// an explanation names is still on the bench when the round ends.
fn State.in_answering_order(self, school: School, waiting: [Size]) -> List<Size> {
  proved require @has_sizes_of(school) and has_no_repeats(waiting)
  proved require every applicant in waiting {
    applicant < school.applicants.size and @is_waiting(school, applicant)
  }

  claim has_no_repeats(result)
  claim result.size == waiting.size
  claim every applicant in result { waiting.has(applicant) }
  claim every applicant in waiting { result.has(applicant) }
  claim every later in 0..result.size {
    every earlier in 0..later { @comes_before(school, result[earlier], result[later]) }
  }

  waiting.sorted_by(applicant => {
    club = @next_club(school, applicant)
    (club, school.priority_key(school.clubs[club], applicant))
  })
}

pub fn run(school: School) -> Run {
  claim promises.is_within_capacity(school, result.benches)
  claim promises.nobody_sits_twice(result.benches)
  claim promises.places_were_asked_for(school, result.benches)
  claim promises.no_closed_club_holds(school, result.events, result.benches)
  claim promises.is_stable(school, result.benches)
  claim promises.is_true_history(school, result.events)
  claim promises.history_explains(school, result.events, result.benches)
  claim promises.has_true_rounds(result.events)
  claim promises.is_in_answering_order(school, result.events)
  claim promises.seats_last_the_round(result.events)
  claim terminates
  claim never panics

  var state = State {
    benches: List.filled(school.clubs.size, List<Size>()),
    progress: List.filled(school.applicants.size, Progress {}),
    events: [],
  }

  var round = 0
  loop {
    invariant state.is_sound(school)
    invariant state.has_reached(round) and state.is_left_to_try(school, round, [], 0)
    invariant promises.is_in_answering_order(school, state.events)
    decreases state.tries_left(school)

    spec tries_at_start = state.tries_left(school)
    waiting = state.waiting(school)
    if waiting.is_empty() { break }
    round += 1
    order = state.in_answering_order(school, waiting)
    for at, applicant in order {
      // A round has at least one try, and each uses up a choice, which is why the rounds end.
      invariant state.tries_left(school) <= tries_at_start - at
      invariant every later in at..order.size { state.is_waiting(school, order[later]) }
      invariant state.has_reached(round) and state.is_left_to_try(school, round, order, at)
      invariant every later in at..order.size { state.may_answer(school, round, order[later]) }
      invariant every later in at..order.size {
        every earlier in at..later { state.comes_before(school, order[earlier], order[later]) }
      }

      state.try_next_choice(school, applicant, round)
    }
  }

  proof order_keeps_seats(school, state.events)
  Run { benches: state.benches, events: state.events }
}
