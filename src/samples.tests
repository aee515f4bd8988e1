// Generated schools and a textbook run, for the tests of every module.
import random
import ./lottery { Lottery }
import ./roster { Roster }
import ./school { Applicant, Club, Priority, School }

pub type Few = Int where 0 <= it <= 5
pub type Seats = Int where 0 <= it <= 3

pub type Pick = child(Few) | group(Few)

// The numbers pick clubs, applicants and groups, whichever exist.
pub data Sketch {
  rankings: List<List<Few>>,
  clubs: List<(Seats, List<Pick>)>,
  groups: List<List<Few>>,
  limits: List<List<Few>>,
  seed: u8?,
}

fn distinct_below(picks: [Few], limit: Size) -> List<Size> {
  var found = List<Size>()
  if limit == 0 { return found }
  for pick in picks { found.push_unique(pick % limit) }
  found
}

fn priorities_from(picks: [Pick], applicant_count: Size, group_count: Size) -> List<Priority> {
  var found = List<Priority>()
  for pick in picks {
    match pick {
      :child(number) => if applicant_count > 0 {
        found.push_unique(:child(number % applicant_count))
      }
      :group(number) => if group_count > 0 { found.push_unique(:group(number % group_count)) }
    }
  }

  found
}

fn lottery_for(applicants: [Applicant], seed: Int) -> Lottery {
  lottery.draw("dice {seed}", applicants.map(applicant => applicant.name))
}

// Has up to six applicants, named A0, A1 and so on, up to four clubs, named from C0, and up to
// three groups, named from G0.
pub fn Sketch.roster(self) -> Roster {
  rankings = @rankings.first_items(6)
  var clubs = List<Club>(), applicants = List<Applicant>(), groups = List<Text>()
  for at, (capacity, picks) in @clubs.first_items(4) {
    group_count = min(@groups.size, 3)
    priorities = priorities_from(picks, rankings.size, group_count)
    limit = distinct_below(@limits.get(at) else [], group_count)
    clubs.push(Club.listing("C{at}", capacity, priorities, limit))
  }

  for at, ranking in rankings {
    applicants.push(Applicant { name: "A{at}", choices: distinct_below(ranking, clubs.size) })
  }

  for at, members in @groups.first_items(3) {
    groups.push("G{at}")
    for member in distinct_below(members, rankings.size) { applicants[member].groups.push(at) }
  }

  drawn = @seed.map(seed => lottery_for(applicants, seed))
  Roster { title: "Sample", applicants, clubs, groups, lottery: drawn }
}

pub fn Sketch.school(self) -> School { @roster().for_display() }

fn shuffled(edit rng: random.Rng, count: Size) -> List<Size> {
  var numbers: List<Size> = List.filled_by(count, number => number)
  rng.shuffle(edit numbers)
  numbers
}

// Most sketches have little competition. Here about twenty applicants, who all ask for something,
// compete for a few clubs, so there are long chains of bumps, and several at one club in a round.
pub fn busy_roster(seed: u32) -> Roster {
  var rng = random.new(seed), clubs = List<Club>(), applicants = List<Applicant>()
  (applicant_count, club_count) = (15 + rng.below(10), 3 + rng.below(4))
  groups = List.filled_by(rng.below(4), at => "G{at}")
  for at in 0..club_count {
    children = shuffled(edit rng, applicant_count)
    var listed: List<Priority> = children[..rng.below(applicant_count + 1)].map(who => :child(who))
    for group in 0..groups.size {
      if rng.below(2) == 0 {
        listed.insert(rng.below(min(listed.size, 4) + 1), :group(group))
      }
    }

    limit_size = if rng.below(3) == 0 { rng.below(groups.size + 1) } else { 0 }
    limit = shuffled(edit rng, groups.size)[..limit_size]
    capacity = rng.below(if at == 0 { 9 } else { 4 })
    clubs.push(Club.listing("C{at}", capacity, listed, limit))
  }

  for at in 0..applicant_count {
    ranking = shuffled(edit rng, club_count)
    applicants.push(Applicant { name: "A{at}", choices: ranking[..1 + rng.below(club_count)] })
    for group in 0..groups.size {
      if rng.below(2) == 0 { applicants[at].groups.push(group) }
    }
  }

  drawn: Lottery? = if rng.below(2) == 0 { lottery_for(applicants, seed) } else { none }
  Roster { title: "Sample", applicants, clubs, groups, lottery: drawn }
}

pub fn busy_school(seed: u32) -> School { busy_roster(seed).for_display() }

// Everyone whom the club is open to, in its order. Each entry in turn adds those whom it covers,
// and the rest follow.
pub fn model_order(school: School, club: Club) -> List<Size> {
  var everyone: List<Size> = List.filled_by(school.applicants.size, who => who)
  if school.lottery is some(drawn) { everyone = drawn.order }
  if not club.limit.is_empty() {
    everyone.retain(who => Set.of(school.applicants[who].groups).has_any(Set.of(club.limit)))
  }

  var order = List<Size>()
  for entry in club.priorities {
    for who in everyone {
      if entry == :child(who)
          or school.applicants[who].groups.any(group => entry == :group(group)) {
        order.push_unique(who)
      }
    }
  }

  for who in everyone { order.push_unique(who) }
  order
}

// Plays the rounds as the textbook does: each club pools its holders and newcomers, and keeps the
// best. Returns each club's holders after each round, with the best first.
pub fn model_rounds(school: School) -> List<List<List<Size>>> {
  var rounds: List<List<List<Size>>> = [List.filled(school.clubs.size, List<Size>())]
  var tried = List.filled(school.applicants.size, 0)
  loop {
    before = rounds[rounds.size - 1]
    var pools = copy before
    for who, applicant in school.applicants {
      if before.any(bench => bench.has(who)) { continue }
      pools[applicant.choices.get(tried[who]) else continue].push(who)
      tried[who] += 1
    }

    if pools == before { return rounds }
    for at, club in school.clubs {
      pools[at] = model_order(school, club).filter(who => pools[at].has(who))
      pools[at].truncate(club.capacity)
    }

    rounds.push(pools)
  }
}
