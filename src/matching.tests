import ./samples { Sketch }
import ./school { Applicant }

test "a bump sets off a chain, and someone runs out of choices" {
  school = School {
    title: "",
    applicants: [
      Applicant { name: "Ada", choices: [0, 1] },
      Applicant { name: "Ben", choices: [0] },
      Applicant { name: "Cy", choices: [1, 2] },
    ],
    clubs: [
      Club.listing("Art", 1, [:child(1), :child(0)]),
      Club.listing("Band", 1, []),
      Club.listing("Chess", 0, []),
    ],
  }

  expect run(school) == Run {
    benches: [[1], [0], []],
    events: [
      Event { round: 1, applicant: 1, choice: 0, club: 0, answer: :held(0) },
      Event { round: 1, applicant: 0, choice: 0, club: 0, answer: :full(1) },
      Event { round: 1, applicant: 2, choice: 0, club: 1, answer: :held(0) },
      Event { round: 2, applicant: 0, choice: 1, club: 1, answer: :held_instead_of(0, 2) },
      Event { round: 3, applicant: 2, choice: 1, club: 2, answer: :no_seats },
    ],
  }
}

// The model works from the spec's words. An outcome gives each applicant's position in their own
// ranking, where the ranking's size stands for no place.
fn every_outcome(school: School) -> List<List<Int>> {
  var outcomes: List<List<Int>> = [[]]
  for applicant in school.applicants {
    var longer = List<List<Int>>()
    for outcome in outcomes {
      for choice in 0..=applicant.choices.size { longer.push(outcome + [choice]) }
    }

    outcomes = longer
  }

  outcomes
}

// `orders` has everyone whom each club is open to, in its order.
fn is_fair(school: School, orders: [List<Size>], outcome: [Int]) -> Bool {
  for at, club in school.clubs {
    var kept = List<Size>()
    for who, applicant in school.applicants {
      if applicant.choices.get(outcome[who]) == at { kept.push(who) }
    }

    if kept.size > club.capacity or not kept.all(who => orders[at].has(who)) { return false }
    for who, applicant in school.applicants {
      if not applicant.choices[..outcome[who]].has(at) { continue }
      position = orders[at].find(who) else continue
      if kept.size < club.capacity { return false }
      if kept.any(other => orders[at][position..].has(other)) { return false }
    }
  }

  true
}

test "the outcome is fair, and no fair outcome is better for anyone" (sketch: Sketch) {
  school = sketch.school()
  benches = run(school).benches
  var ours = List<Int>()
  for who, applicant in school.applicants {
    choice = applicant.choices.find_where(club => benches[club].has(who))
    expect benches.sum(bench => bench.count(holder => holder == who)) == Int(choice is not none)
    ours.push(choice else applicant.choices.size)
  }

  orders = school.clubs.map(club => samples.model_order(school, club))
  expect is_fair(school, orders, ours)
  for outcome in every_outcome(school) {
    if not is_fair(school, orders, outcome) { continue }
    for who, choice in outcome { expect ours[who] <= choice }
  }
}

test "whoever is held or named in a round keeps the seat to the round's end" (sketch: Sketch) {
  for round in run(sketch.school()).events.chunks_by(event => event.round) {
    released = round.filter_map(event => event.turned_away())
    for event in round {
      expect round.count(other => other.applicant == event.applicant) == 1
      match event.answer {
        :held(_) | :held_instead_of(_, _) => expect not released.has(event.applicant)
        :full(holder) => expect not released.has(holder)
        :no_seats | :closed => {}
      }
    }
  }
}
