// What holds between any two tries. The promises follow from it once nobody is waiting.
part of matching

spec fn State.is_sound(self, school: School) -> Bool {
  @has_sizes_of(school)
    and @holders_know_their_seats(school)
    and @seats_are_real(school)
    and @refusals_stand(school)
    and @agrees_with_events(school)
    and promises.is_true_history(school, @events)
}

spec fn State.has_sizes_of(self, school: School) -> Bool {
  promises.is_within_capacity(school, @benches)
    and @progress.size == school.applicants.size
    and every applicant in 0..@progress.size {
      @progress[applicant].choice <= school.applicants[applicant].choices.size
    }
}

spec fn State.holders_know_their_seats(self, school: School) -> Bool {
  @has_sizes_of(school) and every club in 0..@benches.size {
    every seat in 0..@benches[club].size {
      holder = @benches[club][seat]
      holder < @progress.size
        and @progress[holder].seat == seat
        and promises.is_open(school, school.clubs[club], holder)
        and @progress[holder].choice < school.applicants[holder].choices.size
        and school.applicants[holder].choices[@progress[holder].choice] == club
    }
  }
}

spec fn State.seats_are_real(self, school: School) -> Bool {
  @has_sizes_of(school) and every applicant in 0..@progress.size {
    if @progress[applicant].seat is some(seat) {
      choices = school.applicants[applicant].choices
      choice = @progress[applicant].choice
      choice < choices.size
        and seat < @benches[choices[choice]].size
        and @benches[choices[choice]][seat] == applicant
    }
  }
}

// A club only ever trades up, so one that has turned someone away stays out of their reach.
spec fn State.refusals_stand(self, school: School) -> Bool {
  @has_sizes_of(school) and every applicant in 0..@progress.size {
    every choice in 0..@progress[applicant].choice {
      club = school.applicants[applicant].choices[choice]
      promises.is_out_of_reach(school, school.clubs[club], @benches[club], applicant)
    }
  }
}

spec fn State.agrees_with_events(self, school: School) -> Bool {
  @has_sizes_of(school)
    and (every club in 0..@benches.size { @benches[club] == promises.bench_after(@events, club) })
    and every applicant in 0..@progress.size {
      @progress[applicant].choice == promises.refusal_count(@events, applicant)
    }
}

spec fn State.has_reached(self, round: Int) -> Bool {
  promises.has_true_rounds(@events) and every event in @events { event.round <= round }
}

// The round of a waiting applicant's next try.
spec fn State.due_round(self, applicant: Int) -> Int {
  promises.last_refusal_round(@events, applicant) + 1
}

// Those from `at` on have yet to try in this round, and anyone else who's waiting tries in the
// next.
spec fn State.is_left_to_try(self, school: School, round: Int, order: [Size], at: Int) -> Bool {
  @has_sizes_of(school)
    and at >= 0
    and (every later in at..order.size { @due_round(order[later]) == round })
    and every applicant in 0..school.applicants.size {
      if @is_waiting(school, applicant) {
        @due_round(applicant) == round + 1
          or any later in at..order.size { order[later] == applicant }
      }
    }
}

spec fn State.comes_before(self, school: School, one: Size, other: Size) -> Bool {
  promises.is_answered_before(
    school,
    @next_club(school, one),
    one,
    @next_club(school, other),
    other,
  )
}

// The applicant comes after everyone who has been answered in this round.
spec fn State.may_answer(self, school: School, round: Int, applicant: Size) -> Bool {
  club = @next_club(school, applicant)
  every event in @events {
    if event.round == round {
      promises.is_answered_before(school, event.club, event.applicant, club, applicant)
    }
  }
}

proof fn order_keeps_seats(school: School, events: [Event]) {
  require promises.is_true_history(school, events), promises.is_in_answering_order(school, events)
  claim promises.seats_last_the_round(events)

  prove every at, event in events { promises.is_true_event(school, events[..at], event) }
}

// Each try uses up one choice of one applicant.
spec fn State.tries_left(self, school: School) -> Int {
  range_list(0, @progress.size).sum(applicant => tries_left_for(school, @progress, applicant))
}

spec fn tries_left_for(school: School, progress: [Progress], applicant: Int) -> Int {
  claim result >= 0

  if not (0 <= applicant < progress.size and applicant < school.applicants.size) { return 0 }
  used = progress[applicant].choice + Int(progress[applicant].seat is not none)
  max(school.applicants[applicant].choices.size - used, 0)
}

spec fn has_no_repeats(applicants: [Size]) -> Bool {
  every later in 0..applicants.size {
    every earlier in 0..later { applicants[earlier] != applicants[later] }
  }
}
