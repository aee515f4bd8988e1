// What a run promises, in the words of the spec. These are only for claims, and are never built.
import ./matching { Answer }
import ./school { Club, School }

pub spec fn is_within_capacity(school: School, benches: [List<Size>]) -> Bool {
  benches.size == school.clubs.size
    and every club in 0..benches.size { benches[club].size <= school.clubs[club].capacity }
}

pub spec fn nobody_sits_twice(benches: [List<Size>]) -> Bool {
  every club in 0..benches.size {
    every seat in 0..benches[club].size {
      every other_club in 0..benches.size {
        every other_seat in 0..benches[other_club].size {
          if benches[club][seat] == benches[other_club][other_seat] {
            club == other_club and seat == other_seat
          }
        }
      }
    }
  }
}

pub spec fn places_were_asked_for(school: School, benches: [List<Size>]) -> Bool {
  every club in 0..benches.size {
    every holder in benches[club] {
      holder < school.applicants.size and school.applicants[holder].choices.has(club)
    }
  }
}

// The club has no room, and ranks everyone on its bench above the applicant.
pub spec fn is_out_of_reach(club: Club, bench: [Size], applicant: Size) -> Bool {
  bench.size == club.capacity and every holder in bench { club.prefers(holder, applicant) }
}

// For each club that an applicant ranked, they have a place there or at one that they like better,
// or else it's out of their reach.
pub spec fn is_stable(school: School, benches: [List<Size>]) -> Bool {
  benches.size == school.clubs.size and every applicant in 0..school.applicants.size {
    choices = school.applicants[applicant].choices
    every choice in 0..choices.size {
      is_out_of_reach(school.clubs[choices[choice]], benches[choices[choice]], applicant)
        or any better in 0..=choice { benches[choices[better]].has(applicant) }
    }
  }
}

spec fn is_lowest(club: Club, bench: [Size], holder: Size) -> Bool {
  bench.has(holder) and every other in bench { other == holder or club.prefers(other, holder) }
}

// Whether the answer tells the truth about the bench that the applicant found.
pub spec fn is_true_answer(club: Club, bench: [Size], applicant: Size, answer: Answer) -> Bool {
  match answer {
    :held(seat) => seat == bench.size and bench.size < club.capacity
    :held_instead_of(seat, bumped) => bench.size == club.capacity
      and seat < bench.size
      and bench[seat] == bumped
      and is_lowest(club, bench, bumped)
      and club.prefers(applicant, bumped)
    :full(last_holder) =>
      is_out_of_reach(club, bench, applicant) and is_lowest(club, bench, last_holder)
    :no_seats => club.capacity == 0
  }
}
