// A school as families see it: the applicants with their rankings and groups, and the clubs with
// their capacities, priorities and limits. Applicants, clubs and groups are known by their
// positions in the three lists. A School's names are ready to show, unlike a Roster's.
import ./lottery { Lottery }
import ./promises
import ./wording
import ./words

pub data Applicant {
  name: Text,
  choices: List<Size>,  // clubs, with the favorite first
  groups: List<Size> = [],
}

// One entry in a club's priorities.
pub type Priority = child(Size) | group(Size)

pub type Club {
  pub readonly name: Text,
  pub readonly capacity: Size,
  pub readonly priorities: List<Priority>,  // with the highest first
  pub readonly limit: List<Size>,           // the groups that it's only for, if there are any
  positions: Map<Priority, Size>,           // where each of those first appears
}
  claim every entry, position in @positions { @priorities.get(position) == entry }
  claim every at, entry in @priorities { @positions.get(entry) is some(first) and first <= at }

pub data School {
  title: Text,
  applicants: List<Applicant>,
  clubs: List<Club>,
  groups: List<Text> = [],  // their names
  lottery: Lottery? = none,
  is_seed_secret: Bool = false,  // whether the published page leaves it out
}
  where every applicant in applicants {
    every club in applicant.choices { club < clubs.size }
  },
    if lottery is some(drawn) { drawn.positions.size == applicants.size }

pub fn School.names_of(self, applicants: [Size]) -> Text {
  claim result == wording.names_of(self, applicants)

  words.series(applicants.map(applicant => @applicants[applicant].name))
}

pub fn School.entry_name(self, entry: Priority) -> Text {
  match entry {
    :child(applicant) => @applicants[applicant].name
    :group(group) => @groups[group]
  }
}

pub fn Club.listing(name: Str, capacity: Size, priorities: [Priority], limit: [Size] = []) -> Club {
  claim result.name == name and result.capacity == capacity and result.priorities == priorities
  claim result.limit == limit

  var positions = Map<Priority, Size>()
  for position, entry in priorities {
    invariant every _, first in positions { first < position }

    if not positions.has(entry) { positions[entry] = position }
  }

  Club { name, capacity, priorities, limit, positions }
}

pub fn Club.renamed(self, name: Str) -> Club { Club { ..self, name } }

pub fn School.is_open(self, club: Club, applicant: Size) -> Bool {
  require applicant < @applicants.size
  claim result == promises.is_open(self, club, applicant)

  club.limit.is_empty() or club.limit.any(group => @applicants[applicant].groups.has(group))
}

// Whom a limited club is for, such as "Year 5 and Year 6".
pub fn School.limit_names(self, club: Club) -> Text {
  claim result == wording.limit_names(self, club)

  words.series(club.limit.map(group => @groups[group]))
}

// The position of the first entry that covers the applicant, or none if the club doesn't list them.
pub fn School.rank(self, club: Club, applicant: Size) -> Size? {
  require applicant < @applicants.size
  claim result == promises.rank(self, club, applicant)

  if club.priorities.is_empty() { return none }  // This is common, and saves reading the groups.
  groups = @applicants[applicant].groups
  var best: Size? = club.positions.get(:child(applicant))
  for at, group in groups {
    invariant if best is some(found) {
      found < club.priorities.size and promises.covers(self, club.priorities[found], applicant)
    }

    invariant every position, entry in club.priorities {
      if entry == :child(applicant) or (entry is :group(listed) and groups[..at].has(listed)) {
        best is some(found) and found <= position
      }
    }

    position = club.positions.get(:group(group)) else continue
    best = min(position, best else position)
  }

  best
}

// Orders applicants as the club does, with the lowest key first. Those whom it lists come before
// all the others, and the lottery or else sign-up order breaks ties.
pub fn School.priority_key(self, club: Club, applicant: Size) -> (Int, Int) {
  turn = if @lottery is some(drawn) { drawn.positions[applicant] } else { applicant }
  (@rank(club, applicant) else Int.max_value(), turn)
}

pub fn School.prefers(self, club: Club, one: Size, other: Size) -> Bool {
  require one < @applicants.size and other < @applicants.size
  claim result == promises.is_ahead(self, club, one, other)

  @priority_key(club, one) < @priority_key(club, other)
}

// A rank as stories and signs give it, such as "1st" or "2nd (Year 6)".
pub fn School.rank_name(self, club: Club, rank: Size) -> Text {
  claim result == wording.rank_name(self, club, rank)

  match club.priorities[rank] {
    :child(_) => words.ordinal(rank)
    :group(group) => "{words.ordinal(rank)} ({@groups[group]})"
  }
}

test "a club goes by the first entry that covers a child, and then by sign-up order" {
  club = Club.listing("Chess", 1, [:child(3), :group(1), :child(5), :group(0), :child(1)])
  memberships: List<List<Size>> = [[], [], [], [0, 1], [0], [0, 1], [1]]
  school = School {
    title: "",
    applicants: memberships.map(groups => Applicant { name: "", choices: [], groups }),
    clubs: [club],
    groups: ["Year 6", "Returning"],
  }

  applicants: List<Size> = [0, 1, 2, 3, 4, 5, 6]
  expect applicants.sorted_by(who => school.priority_key(club, who)) == [3, 5, 6, 4, 1, 0, 2]
  expect school.prefers(club, 3, 1) and school.prefers(club, 1, 0) and school.prefers(club, 0, 2)
  expect not school.prefers(club, 2, 0) and not school.prefers(club, 1, 1)
  expect school.rank_name(club, 0) == "1st" and school.rank_name(club, 1) == "2nd (Returning)"
}
