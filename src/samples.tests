// Generated schools and a textbook run, for the tests of every module.
import random
import ./school { Applicant, Club, School }

pub type Few = Int where 0 <= it <= 5
pub type Seats = Int where 0 <= it <= 3

// The numbers pick clubs and applicants, whichever exist.
pub data Sketch { rankings: List<List<Few>>, clubs: List<(Seats, List<Few>)> }

fn distinct_below(picks: [Few], limit: Size) -> List<Size> {
  var found = List<Size>()
  if limit == 0 { return found }
  for pick in picks { found.push_unique(pick % limit) }
  found
}

// Has up to six applicants, named A0, A1 and so on, and up to four clubs, named from C0.
pub fn Sketch.school(self) -> School {
  rankings = @rankings.first_items(6)
  var clubs = List<Club>(), applicants = List<Applicant>()
  for at, (capacity, listed) in @clubs.first_items(4) {
    children = distinct_below(listed, rankings.size)
    clubs.push(Club.listing("C{at}", capacity, children.map(who => :child(who))))
  }

  for at, ranking in rankings {
    applicants.push(Applicant { name: "A{at}", choices: distinct_below(ranking, clubs.size) })
  }

  School { title: "Sample", applicants, clubs }
}

fn shuffled(edit rng: random.Rng, count: Size) -> List<Size> {
  var numbers: List<Size> = List.filled_by(count, number => number)
  rng.shuffle(edit numbers)
  numbers
}

// Most sketches have little competition. Here about twenty applicants, who all ask for something,
// compete for a few clubs, so there are long chains of bumps, and several at one club in a round.
pub fn busy_school(seed: u32) -> School {
  var rng = random.new(seed), clubs = List<Club>(), applicants = List<Applicant>()
  (applicant_count, club_count) = (15 + rng.below(10), 3 + rng.below(4))
  for at in 0..club_count {
    listed = shuffled(edit rng, applicant_count)
    capacity = rng.below(if at == 0 { 9 } else { 4 })
    children = listed[..rng.below(applicant_count + 1)]
    clubs.push(Club.listing("C{at}", capacity, children.map(who => :child(who))))
  }

  for at in 0..applicant_count {
    ranking = shuffled(edit rng, club_count)
    applicants.push(Applicant { name: "A{at}", choices: ranking[..1 + rng.below(club_count)] })
  }

  School { title: "Sample", applicants, clubs }
}

// Plays the rounds as the textbook does: each club pools its holders and newcomers, and keeps the
// best. Returns each club's holders after each round, with the best first.
pub fn model_rounds(school: School) -> List<List<List<Size>>> {
  var rounds: List<List<List<Size>>> = [List.filled(school.clubs.size, List<Size>())]
  var tried = List.filled(school.applicants.size, 0)
  loop {
    before = rounds[rounds.size - 1]
    var pools = copy before
    for who, applicant in school.applicants {
      if before.any(bench => bench.has(who)) { continue }
      pools[applicant.choices.get(tried[who]) else continue].push(who)
      tried[who] += 1
    }

    if pools == before { return rounds }
    for at, club in school.clubs {
      pools[at].sort_by(who => club.priorities.find(:child(who)) else (100 + who))
      pools[at].truncate(club.capacity)
    }

    rounds.push(pools)
  }
}
