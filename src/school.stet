// What the organizer supplies: the applicants with their rankings, and the clubs with their
// capacities and priorities. Applicants and clubs are known by their positions in the two lists.
import ./direction
import ./wording
import ./words

pub data Applicant {
  name: Text,
  choices: List<Size>,  // clubs, with the favorite first
}

pub type Club {
  pub readonly name: Text,
  pub readonly capacity: Size,
  pub readonly priorities: Map<Size, Size>,  // each listed applicant's position, where 0 is the top
}
  // There are no ties, so two ranks always explain a decision.
  claim every one, first in @priorities {
    every other, second in @priorities { one == other or first != second }
  }

pub data School { title: Text, applicants: List<Applicant>, clubs: List<Club> }
  where every applicant in applicants {
    every club in applicant.choices { club < clubs.size }
  }

pub fn School.names_of(self, applicants: [Size]) -> Text {
  claim result == wording.names_of(self, applicants)

  words.series(applicants.map(applicant => @applicants[applicant].name))
}

// The same school, with names that keep their places in a sentence, wherever it's shown.
pub fn School.for_display(self) -> School {
  claim result.applicants.size == @applicants.size and result.clubs.size == @clubs.size
  claim every at, applicant in @applicants {
    result.applicants[at].name == direction.closed(applicant.name)
      and result.applicants[at].choices == applicant.choices
  }

  claim every at, club in @clubs {
    result.clubs[at].name == direction.closed(club.name)
      and result.clubs[at].capacity == club.capacity
      and result.clubs[at].priorities == club.priorities
  }

  School {
    title: @title,
    applicants: @applicants.map(one => Applicant { ..one, name: direction.closed(one.name) }),
    clubs: @clubs.map(one => Club { ..one, name: direction.closed(one.name) }),
  }
}

// `listed` has applicants in order of priority, with the highest first.
pub fn Club.listing(name: Str, capacity: Size, listed: [Size]) -> Club {
  claim result.name == name and result.capacity == capacity
  claim every applicant in listed { result.priorities.has(applicant) }
  claim every applicant, position in result.priorities { listed.get(position) == applicant }

  var priorities = Map<Size, Size>()
  for position, applicant in listed { priorities[applicant] = position }
  Club { name, capacity, priorities }
}

// Orders applicants as the club does, with the lowest key first. Those on its list come before all
// the others, who follow in sign-up order.
pub fn Club.priority_key(self, applicant: Size) -> (Int, Int) {
  (@priorities.get(applicant) else Int.max_value(), applicant)
}

pub fn Club.prefers(self, one: Size, other: Size) -> Bool {
  claim result == match (@priorities.get(one), @priorities.get(other)) {
    (some(first), some(second)) => first < second
    (some(_), none) => true
    (none, some(_)) => false
    (none, none) => one < other
  }

  @priority_key(one) < @priority_key(other)
}

test "a club prefers those on its list, and then goes by sign-up order" {
  club = Club.listing("Chess", 1, [3, 1])
  applicants: List<Size> = [0, 1, 2, 3]
  expect applicants.sorted_by(applicant => club.priority_key(applicant)) == [3, 1, 0, 2]
  expect club.prefers(3, 1) and club.prefers(1, 0) and club.prefers(0, 2)
  expect not club.prefers(2, 0) and not club.prefers(1, 1)
}
