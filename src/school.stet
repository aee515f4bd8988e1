// What the organizer supplies: the applicants with their rankings and groups, and the clubs with
// their capacities, priorities and limits. Applicants, clubs and groups are known by their
// positions in the three lists.
import ./direction
import ./lottery { Lottery }
import ./names
import ./promises
import ./short_names
import ./wording
import ./words

pub data Applicant {
  name: Text,
  choices: List<Size>,  // clubs, with the favorite first
  groups: List<Size> = [],
}

// One entry in a club's priorities.
pub type Priority = child(Size) | group(Size)

pub type Club {
  pub readonly name: Text,
  pub readonly capacity: Size,
  pub readonly priorities: List<Priority>,  // with the highest first
  pub readonly limit: List<Size>,           // the groups that it's only for, if there are any
  positions: Map<Priority, Size>,           // where each of those first appears
}
  claim every entry, position in @positions { @priorities.get(position) == entry }
  claim every at, entry in @priorities { @positions.get(entry) is some(first) and first <= at }

pub data School {
  title: Text,
  applicants: List<Applicant>,
  clubs: List<Club>,
  groups: List<Text> = [],  // their names
  lottery: Lottery? = none,
  has_short_names: Bool = false,
}
  where every applicant in applicants {
    every club in applicant.choices { club < clubs.size }
  },
    if lottery is some(drawn) { drawn.positions.size == applicants.size }

pub fn School.names_of(self, applicants: [Size]) -> Text {
  claim result == wording.names_of(self, applicants)

  words.series(applicants.map(applicant => @applicants[applicant].name))
}

pub fn School.entry_name(self, entry: Priority) -> Text {
  match entry {
    :child(applicant) => @applicants[applicant].name
    :group(group) => @groups[group]
  }
}

// What each applicant is called wherever they're shown.
fn School.shown_names(self) -> List<Text> {
  claim result.size == @applicants.size
  claim if @has_short_names {
    short_names.is_unambiguous(result, @applicants.map(applicant => applicant.name), @groups)
  } else {
    every at, applicant in @applicants { result[at] == applicant.name }
  }

  full_names = @applicants.map(applicant => applicant.name)
  if @has_short_names { short_names.distinct(full_names, @groups) } else { full_names }
}

// The applicants whom a name could mean: the one who has it in the file, or is shown by it, or else
// all of those who are shown by it with a number.
pub fn School.applicants_named(self, name: Str) -> List<Size> {
  key = names.key(name)
  exact = @applicants.find_where(applicant => names.key(applicant.name) == key)
    else @shown_names().find_where(shown => names.key(shown) == key)
  if exact is some(applicant) { return [applicant] }
  if not @has_short_names { return [] }
  everyone: List<Size> = List.filled_by(@applicants.size, at => at)
  everyone.filter(at => names.key(short_names.shorten(@applicants[at].name)) == key)
}

// The same school as families see it. Its children's names are short if the file asks for that, and
// every name keeps its place in a sentence.
pub fn School.for_display(self) -> School {
  claim result.applicants.size == @applicants.size and result.clubs.size == @clubs.size
  claim every at, applicant in @applicants {
    result.applicants[at].name == direction.closed(@shown_names()[at])
      and result.applicants[at].choices == applicant.choices
      and result.applicants[at].groups == applicant.groups
  }

  claim if not @has_short_names {
    every at, applicant in @applicants {
      result.applicants[at].name == direction.closed(applicant.name)
    }
  }

  claim every at, club in @clubs {
    result.clubs[at].name == direction.closed(club.name)
      and result.clubs[at].capacity == club.capacity
      and result.clubs[at].priorities == club.priorities
      and result.clubs[at].limit == club.limit
  }

  claim result.groups.size == @groups.size and result.lottery == @lottery
  claim every at, group in @groups { result.groups[at] == direction.closed(group) }

  shown = @shown_names()
  School {
    title: @title,
    applicants: List.filled_by(@applicants.size, at => {
      Applicant { ..@applicants[at], name: direction.closed(shown[at]) }
    }),
    clubs: @clubs.map(one => Club { ..one, name: direction.closed(one.name) }),
    groups: @groups.map(group => direction.closed(group)),
    lottery: @lottery,
    has_short_names: @has_short_names,
  }
}

pub fn Club.listing(name: Str, capacity: Size, priorities: [Priority], limit: [Size] = []) -> Club {
  claim result.name == name and result.capacity == capacity and result.priorities == priorities
  claim result.limit == limit

  var positions = Map<Priority, Size>()
  for position, entry in priorities {
    invariant every _, first in positions { first < position }

    if not positions.has(entry) { positions[entry] = position }
  }

  Club { name, capacity, priorities, limit, positions }
}

pub fn School.is_open(self, club: Club, applicant: Size) -> Bool {
  require applicant < @applicants.size
  claim result == promises.is_open(self, club, applicant)

  club.limit.is_empty() or club.limit.any(group => @applicants[applicant].groups.has(group))
}

// Whom a limited club is for, such as "Year 5 and Year 6".
pub fn School.limit_names(self, club: Club) -> Text {
  claim result == wording.limit_names(self, club)

  words.series(club.limit.map(group => @groups[group]))
}

// The position of the first entry that covers the applicant, or none if the club doesn't list them.
pub fn School.rank(self, club: Club, applicant: Size) -> Size? {
  require applicant < @applicants.size
  claim result == promises.rank(self, club, applicant)

  if club.priorities.is_empty() { return none }  // This is common, and saves reading the groups.
  groups = @applicants[applicant].groups
  var best: Size? = club.positions.get(:child(applicant))
  for at, group in groups {
    invariant if best is some(found) {
      found < club.priorities.size and promises.covers(self, club.priorities[found], applicant)
    }

    invariant every position, entry in club.priorities {
      if entry == :child(applicant) or (entry is :group(listed) and groups[..at].has(listed)) {
        best is some(found) and found <= position
      }
    }

    position = club.positions.get(:group(group)) else continue
    best = min(position, best else position)
  }

  best
}

// Orders applicants as the club does, with the lowest key first. Those whom it lists come before
// all the others, and the lottery or else sign-up order breaks ties.
pub fn School.priority_key(self, club: Club, applicant: Size) -> (Int, Int) {
  turn = if @lottery is some(drawn) { drawn.positions[applicant] } else { applicant }
  (@rank(club, applicant) else Int.max_value(), turn)
}

pub fn School.prefers(self, club: Club, one: Size, other: Size) -> Bool {
  require one < @applicants.size and other < @applicants.size
  claim result == promises.is_ahead(self, club, one, other)

  @priority_key(club, one) < @priority_key(club, other)
}

// A rank as stories and signs give it, such as "1st" or "2nd (Year 6)".
pub fn School.rank_name(self, club: Club, rank: Size) -> Text {
  claim result == wording.rank_name(self, club, rank)

  match club.priorities[rank] {
    :child(_) => words.ordinal(rank)
    :group(group) => "{words.ordinal(rank)} ({@groups[group]})"
  }
}

test "a club goes by the first entry that covers a child, and then by sign-up order" {
  club = Club.listing("Chess", 1, [:child(3), :group(1), :child(5), :group(0), :child(1)])
  memberships: List<List<Size>> = [[], [], [], [0, 1], [0], [0, 1], [1]]
  school = School {
    title: "",
    applicants: memberships.map(groups => Applicant { name: "", choices: [], groups }),
    clubs: [club],
    groups: ["Year 6", "Returning"],
  }

  applicants: List<Size> = [0, 1, 2, 3, 4, 5, 6]
  expect applicants.sorted_by(who => school.priority_key(club, who)) == [3, 5, 6, 4, 1, 0, 2]
  expect school.prefers(club, 3, 1) and school.prefers(club, 1, 0) and school.prefers(club, 0, 2)
  expect not school.prefers(club, 2, 0) and not school.prefers(club, 1, 1)
  expect school.rank_name(club, 0) == "1st" and school.rank_name(club, 1) == "2nd (Returning)"
}
