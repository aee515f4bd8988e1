// Reads the organizer's file, whose lines may come in any order:
//
//     title: Maple Street School
//     lottery: spring 2027
//     names: short
//     group Year 6: Ada, Ben
//     club Chess, 2 seats: Ben, Year 6
//     limit Chess: Year 6
//     applicant Ada: Chess, Drama
import unicode
import ./direction
import ./lottery
import ./names
import ./school { Applicant, Club, Priority, School }

pub data Mistake { line: Int, message: Text }

const default_title = "Who gets which spot"

// A line that has a name and a list, with the names in its list not yet looked up.
data Entry { line: Int, name: Text, listed: List<Text> }

// All the lines of one kind, such as the clubs.
type Register { kind: Text, entries: List<Entry> = [], positions: Map<Text, Size> = Map() }
  claim every at, entry in @entries { @positions.get(names.key(entry.name)) == at }

fn Register.add(edit self, line: Int, name: Str, list: Str) {
  listed: List<Text> = if unicode.trim(list).is_empty() {
    []
  } else {
    list.split(',').map(item => read_name(line, item))
  }

  entry = Entry { line, name: read_name(line, name), listed }
  key = names.key(entry.name)
  if @positions.get(key) is some(earlier) {
    fail Mistake {
      line,
      message: "the {@kind} \"{entry.name}\" is already on line {@entries[earlier].line}",
    }
  }

  @positions[key] = @entries.size
  @entries.push(entry)
}

fn Register.find(self, name: Str) -> Size? { @positions.get(names.key(name)) }

// `line` is where the name is used.
fn Register.look_up(self, line: Int, name: Str) -> Size {
  @find(name) else fail Mistake { line, message: "there is no {@kind} named \"{name}\"" }
}

// Finds everything that the entry lists.
fn Entry.resolve<T: Key + Copy>(self, look_up: fn(Str) -> T fails Mistake) -> List<T> {
  var found = Set<T>()
  for name in @listed {
    if not found.add(look_up(name)) {
      fail Mistake { line: @line, message: "\"{name}\" is in this list twice" }
    }
  }

  found.keys()
}

fn check_group_names(groups: Register, applicants: Register) {
  claim if succeeds {
    every entry in groups.entries { not applicants.positions.has(names.key(entry.name)) }
  }

  for entry in groups.entries {
    namesake = applicants.entries[applicants.find(entry.name) else continue]
    fail Mistake {
      line: entry.line,
      message: "the group \"{entry.name}\" has the name of the applicant on line {namesake.line}",
    }
  }
}

// Which groups each applicant is in.
fn read_memberships(groups: Register, applicants: Register) -> List<List<Size>> {
  var memberships = List.filled(applicants.entries.size, List<Size>())
  for group, entry in groups.entries {
    members = entry.resolve(name => {
      if groups.find(name) is none { return applicants.look_up(entry.line, name) }
      fail Mistake { line: entry.line, message: "a group can't list the group \"{name}\"" }
    })

    for member in members { memberships[member].push(group) }
  }

  memberships
}

fn read_priorities(club: Entry, groups: Register, applicants: Register) -> List<Priority> {
  club.resolve(name => {
    if applicants.find(name) is some(child) { return Priority.child(child) }
    if groups.find(name) is some(group) { return Priority.group(group) }
    kind = if groups.entries.is_empty() { "applicant" } else { "applicant or group" }
    fail Mistake { line: club.line, message: "there is no {kind} named \"{name}\"" }
  })
}

// Which groups each club is limited to.
fn read_limits(
  limits: Register,
  clubs: Register,
  groups: Register,
  applicants: Register,
) -> List<List<Size>> {
  var found = List.filled(clubs.entries.size, List<Size>())
  for entry in limits.entries {
    club = clubs.look_up(entry.line, entry.name)
    if entry.listed.is_empty() {
      fail Mistake { line: entry.line, message: "a limit needs a group" }
    }

    found[club] = entry.resolve(name => {
      if applicants.find(name) is none { return groups.look_up(entry.line, name) }
      fail Mistake { line: entry.line, message: "a limit can't list the applicant \"{name}\"" }
    })
  }

  found
}

fn read_words(line: Int, text: Str) -> Text {
  words = unicode.words(text).join(" ")
  if words.char_list().any(char => char.is_unsafe_to_print()) {
    fail Mistake { line, message: "this line has a control character" }
  }

  words
}

fn read_name(line: Int, text: Str) -> Text {
  name = read_words(line, direction.without_marks(text))
  if names.is_blank(name) { fail Mistake { line, message: "a name is missing" } }
  if name.has(',') or name.has(':') {
    fail Mistake { line, message: "the name \"{name}\" can't have a comma or a colon" }
  }

  name
}

fn read_capacity(text: Str) -> Size? {
  [digits, unit] = unicode.words(text) else return none
  if unicode.lower(unit) is not "seat" | "seats" { return none }
  Size.of(try digits.parse_digits(10))
}

// Some editors end a line at these and others don't, so there's no telling where a comment stops.
fn is_odd_line_break(char: Char) -> Bool {
  char is '\r' | '\u{b}' | '\u{c}' | '\u{85}' | '\u{2028}' | '\u{2029}'
}

pub fn parse(text: Str) -> School {
  // No child is entered twice, which could win them a second place, and nor is any club.
  claim if succeeds {
    every at, one in result.applicants {
      every other in 0..at {
        names.key(result.applicants[other].name) != names.key(one.name)
      }
    }
  }

  claim if succeeds {
    every at, one in result.clubs {
      every other in 0..at { names.key(result.clubs[other].name) != names.key(one.name) }
    }
  }

  // Nor is any group defined twice, or named like a child, so an entry can only mean one thing.
  claim if succeeds {
    every at, group in result.groups {
      (every other in 0..at { names.key(result.groups[other]) != names.key(group) })
        and every one in result.applicants { names.key(one.name) != names.key(group) }
    }
  }

  // The draw goes by the children's lots, wherever their lines are and whoever else applies.
  claim if succeeds and result.lottery is some(drawn) {
    every at, one in result.applicants {
      every other_at, other in result.applicants {
        if lottery.lot(drawn.seed, one.name) < lottery.lot(drawn.seed, other.name) {
          drawn.positions[at] < drawn.positions[other_at]
        }
      }
    }
  }

  var title: Text? = none, seed: Text? = none, has_short_names = false, capacities = List<Size>()
  var clubs = Register { kind: "club" }, applicants = Register { kind: "applicant" }
  var groups = Register { kind: "group" }, limits = Register { kind: "limit for" }
  for index, raw in text.trim_prefix("\u{feff}").lines() {
    line = index + 1
    content = unicode.trim(raw)
    if content.char_list().any(is_odd_line_break) {
      fail Mistake {
        line,
        message: "this line has an odd line break in it, so save the file with LF or CR LF line endings",
      }
    }

    if content.is_empty() or content.starts_with("#") { continue }
    (head, some(rest)) = content.cut(':')
      else fail Mistake { line, message: "this line needs a colon" }
    (keyword, subject) = unicode.split_prefix_where(head, char => not char.is_space())
    match unicode.lower(keyword) {
      "title" if subject.is_blank() => {
        if title is not none { fail Mistake { line, message: "there is already a title" } }
        title = read_words(line, rest)
      }
      "lottery" if subject.is_blank() => {
        if seed is not none { fail Mistake { line, message: "there is already a lottery" } }
        if names.is_blank(rest) { fail Mistake { line, message: "a lottery needs a seed" } }
        seed = read_words(line, rest)
      }
      "names" if subject.is_blank() => {
        if has_short_names {
          fail Mistake { line, message: "there is already a names line" }
        }

        if unicode.lower(unicode.trim(rest)) != "short" {
          fail Mistake { line, message: "a names line can only be \"names: short\"" }
        }

        has_short_names = true
      }
      "club" => {
        (name, seats) = subject.cut_last(',')
        capacity = read_capacity(seats else "") else fail Mistake {
          line,
          message: "a club needs a number of seats, as in \"club Chess, 2 seats:\"",
        }

        clubs.add(line, name, rest)
        capacities.push(capacity)
      }
      "applicant" => applicants.add(line, subject, rest)
      "group" => groups.add(line, subject, rest)
      "limit" => limits.add(line, subject, rest)
      else => fail Mistake {
        line,
        message: "a line has to start with club, applicant, group, limit, lottery, names, title or #",
      }
    }
  }

  check_group_names(groups, applicants)
  memberships = read_memberships(groups, applicants)
  limit_groups = read_limits(limits, clubs, groups, applicants)
  school = School {
    title: title else default_title,
    applicants: List.filled_by(applicants.entries.size, at => {
      entry = applicants.entries[at]
      choices = entry.resolve(name => clubs.look_up(entry.line, name))
      Applicant { name: entry.name, choices, groups: memberships[at] }
    }),
    clubs: List.filled_by(capacities.size, at => {
      entry = clubs.entries[at]
      Club.listing(
        entry.name,
        capacities[at],
        read_priorities(entry, groups, applicants),
        limit_groups[at],
      )
    }),
    groups: groups.entries.map(entry => entry.name),
    lottery: seed.map(words => lottery.draw(words, applicants.entries.map(entry => entry.name))),
    has_short_names,
  }

  prove every at, club in school.clubs { club.name == clubs.entries[at].name }
  school
}
