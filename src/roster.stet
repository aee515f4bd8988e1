// A school as the organizer wrote it, with every name in full. A Roster is for finding the child
// whom a command names. All that runs or shows a school takes a School, which `for_display` makes,
// so none of it can show a name without its direction mark, or in full if it should be short.
import ./direction
import ./lottery { Lottery }
import ./names
import ./school { Applicant, Club, School }
import ./short_names
import ./words

pub data Roster {
  title: Text,
  applicants: List<Applicant>,
  clubs: List<Club>,
  groups: List<Text> = [],  // their names
  lottery: Lottery? = none,
  wants_short_names: Bool = false,
}

// These are only for error messages, since they're never short.
pub fn Roster.full_names_of(self, applicants: [Size]) -> Text {
  words.series(applicants.map(applicant => @applicants[applicant].name))
}

// What each applicant is called wherever they're shown.
fn Roster.shown_names(self) -> List<Text> {
  claim result.size == @applicants.size
  claim if @wants_short_names {
    short_names.is_unambiguous(result, @applicants.map(applicant => applicant.name), @groups)
  } else {
    every at, applicant in @applicants { result[at] == applicant.name }
  }

  full_names = @applicants.map(applicant => applicant.name)
  if @wants_short_names { short_names.distinct(full_names, @groups) } else { full_names }
}

// The applicants whom a name could mean: the one who has it in the file, or is shown by it, or else
// all of those who are shown by it with a number.
pub fn Roster.applicants_named(self, name: Str) -> List<Size> {
  key = names.key(name)
  exact = @applicants.find_where(applicant => names.key(applicant.name) == key)
    else @shown_names().find_where(shown => names.key(shown) == key)
  if exact is some(applicant) { return [applicant] }
  if not @wants_short_names { return [] }
  everyone: List<Size> = List.filled_by(@applicants.size, at => at)
  everyone.filter(at => names.key(short_names.shorten(@applicants[at].name)) == key)
}

// The same school as families see it. Its children's names are short if the file asks for that, and
// every name keeps its place in a sentence.
pub fn Roster.for_display(self) -> School {
  claim result.applicants.size == @applicants.size and result.clubs.size == @clubs.size
  claim every at, applicant in @applicants {
    result.applicants[at].name == direction.closed(@shown_names()[at])
      and result.applicants[at].choices == applicant.choices
      and result.applicants[at].groups == applicant.groups
  }

  claim every at, club in @clubs {
    result.clubs[at].name == direction.closed(club.name)
      and result.clubs[at].capacity == club.capacity
      and result.clubs[at].priorities == club.priorities
      and result.clubs[at].limit == club.limit
  }

  claim result.groups.size == @groups.size and result.lottery == @lottery
  claim every at, group in @groups { result.groups[at] == direction.closed(group) }

  shown = @shown_names()
  School {
    title: @title,
    applicants: List.filled_by(@applicants.size, at => {
      Applicant { ..@applicants[at], name: direction.closed(shown[at]) }
    }),
    clubs: @clubs.map(club => club.renamed(direction.closed(club.name))),
    groups: @groups.map(group => direction.closed(group)),
    lottery: @lottery,
    is_seed_secret: @wants_short_names,
  }
}
