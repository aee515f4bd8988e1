// Reads the organizer's file, whose lines may come in any order:
//
//     title: Maple Street School
//     lottery: spring 2027
//     names: short
//     group Year 6: Ada, Ben
//     club Chess, 2 seats: Ben, Year 6
//     limit Chess: Year 6
//     applicant Ada: Chess, Drama
import unicode
import ./direction
import ./lottery
import ./names
import ./roster { Roster }
import ./school { Applicant, Club, Priority }

pub data Mistake { line: Int, message: Text }

const default_title = "Who gets which spot"

// The lines that have only a value. A file may have one of each.
table Setting | description: Str {
  title       | "a title"
  lottery     | "a lottery"
  names       | "a names line"
}

// The lines that have a name and a list. A message puts `introduction` before such a line's name.
table Kind  | introduction: Str {
  club      | "the club"
  applicant | "the applicant"
  group     | "the group"
  limit     | "the limit for"
}

// One of those lines, with the names in its list not yet looked up. Only a club has seats.
data Entry { line: Int, name: Text, listed: List<Text>, seats: Size = 0 }

// All the lines of one kind.
type Register { kind: Kind, entries: List<Entry> = [], positions: Map<Text, Size> = Map() }
  claim every at, entry in @entries { @positions.get(names.key(entry.name)) == at }

// What the lines say, each taken by itself.
data Outline {
  settings: Map<Setting, Text> = Map(),
  clubs: Register = Register { kind: :club },
  applicants: Register = Register { kind: :applicant },
  groups: Register = Register { kind: :group },
  limits: Register = Register { kind: :limit },
}

// The first mistake within a line is reported before any in how the lines refer to each other.
pub fn parse(text: Str) -> Roster {
  // No child is entered twice, which could win them a second place, and nor is any club.
  claim if succeeds {
    every at, one in result.applicants {
      every other in 0..at {
        names.key(result.applicants[other].name) != names.key(one.name)
      }
    }
  }

  claim if succeeds {
    every at, one in result.clubs {
      every other in 0..at { names.key(result.clubs[other].name) != names.key(one.name) }
    }
  }

  // Nor is any group defined twice, or named like a child, so an entry can only mean one thing.
  claim if succeeds {
    every at, group in result.groups {
      (every other in 0..at { names.key(result.groups[other]) != names.key(group) })
        and every one in result.applicants { names.key(one.name) != names.key(group) }
    }
  }

  // The draw goes by the children's lots, wherever their lines are and whoever else applies.
  claim if succeeds and result.lottery is some(drawn) {
    every at, one in result.applicants {
      every other_at, other in result.applicants {
        if lottery.lot(drawn.seed, one.name) < lottery.lot(drawn.seed, other.name) {
          drawn.positions[at] < drawn.positions[other_at]
        }
      }
    }
  }

  Outline { settings, clubs, applicants, groups, limits } = read_outline(text)
  check_group_names(groups, applicants)
  memberships = resolve_memberships(groups, applicants)
  limit_groups = resolve_limits(limits, clubs, groups, applicants)
  Roster {
    title: settings.get(:title) else default_title,
    applicants: resolve_applicants(applicants, clubs, memberships),
    clubs: resolve_clubs(clubs, groups, applicants, limit_groups),
    groups: groups.names(),
    lottery: settings.get(:lottery).map(seed => lottery.draw(seed, applicants.names())),
    wants_short_names: settings.has(:names),
  }
}

fn read_outline(text: Str) -> Outline {
  var outline = Outline {}
  for index, raw in text.trim_prefix("\u{feff}").lines() {
    line = index + 1
    content = unicode.trim(raw)
    if content.char_list().any(is_odd_line_break) {
      fail Mistake {
        line,
        message: "this line has an odd line break in it, so save the file with LF or CR LF line endings",
      }
    }

    if not content.is_empty() and not content.starts_with("#") { outline.add_line(line, content) }
  }

  outline
}

// Some editors end a line at these and others don't, so there's no telling where a comment stops.
fn is_odd_line_break(char: Char) -> Bool {
  char is '\r' | '\u{b}' | '\u{c}' | '\u{85}' | '\u{2028}' | '\u{2029}'
}

fn Outline.add_line(edit self, line: Int, content: Str) {
  (head, some(rest)) = content.cut(':')
    else fail Mistake { line, message: "this line needs a colon" }
  (first_word, subject) = unicode.split_prefix_where(head, char => not char.is_space())
  keyword = unicode.lower(first_word)
  if subject.is_blank() and Setting.from_name(keyword) is some(setting) {
    if @settings.has(setting) {
      fail Mistake { line, message: "there is already {setting.description}" }
    }

    @settings[setting] = read_setting(line, setting, rest)
    return
  }

  kind = Kind.from_name(keyword) else fail Mistake {
    line,
    message: "a line has to start with club, applicant, group, limit, lottery, names, title or #",
  }

  match kind {
    :club => @clubs.add(read_club(line, subject, rest))
    :applicant => @applicants.add(read_entry(line, subject, rest))
    :group => @groups.add(read_entry(line, subject, rest))
    :limit => @limits.add(read_entry(line, subject, rest))
  }
}

fn read_setting(line: Int, setting: Setting, text: Str) -> Text {
  match setting {
    :lottery if names.is_blank(text) => fail Mistake { line, message: "a lottery needs a seed" }
    :names if unicode.lower(unicode.trim(text)) != "short" => fail Mistake {
      line,
      message: "a names line can only be \"names: short\"",
    }
    else => read_words(line, text)
  }
}

fn read_club(line: Int, subject: Str, list: Str) -> Entry {
  (name, after_name) = subject.cut_last(',')
  seats = read_seats(after_name else "") else fail Mistake {
    line,
    message: "a club needs a number of seats, as in \"club Chess, 2 seats:\"",
  }

  Entry { ..read_entry(line, name, list), seats }
}

fn read_seats(text: Str) -> Size? {
  [digits, unit] = unicode.words(text) else return none
  if unicode.lower(unit) is not "seat" | "seats" { return none }
  Size.of(try digits.parse_digits(10))
}

fn read_entry(line: Int, name: Str, list: Str) -> Entry {
  listed: List<Text> = if unicode.trim(list).is_empty() {
    []
  } else {
    list.split(',').map(item => read_name(line, item))
  }

  Entry { line, name: read_name(line, name), listed }
}

fn read_name(line: Int, text: Str) -> Text {
  name = read_words(line, direction.without_marks(text))
  if names.is_blank(name) { fail Mistake { line, message: "a name is missing" } }
  if name.has(',') or name.has(':') {
    fail Mistake { line, message: "the name \"{name}\" can't have a comma or a colon" }
  }

  name
}

fn read_words(line: Int, text: Str) -> Text {
  words = unicode.words(text).join(" ")
  if words.char_list().any(char => char.is_unsafe_to_print()) {
    fail Mistake { line, message: "this line has a control character" }
  }

  words
}

fn Register.add(edit self, take entry: Entry) {
  key = names.key(entry.name)
  if @positions.get(key) is some(earlier) {
    fail Mistake {
      line: entry.line,
      message: "{@kind.introduction} \"{entry.name}\" is already on line {@entries[earlier].line}",
    }
  }

  @positions[key] = @entries.size
  @entries.push(entry)
}

fn Register.names(self) -> List<Text> { @entries.map(entry => entry.name) }

fn Register.find(self, name: Str) -> Size? { @positions.get(names.key(name)) }

// `line` is where the name is used.
fn Register.look_up(self, line: Int, name: Str) -> Size {
  @find(name) else fail Mistake { line, message: "there is no {@kind.name} named \"{name}\"" }
}

// Finds everything that the entry lists.
fn Entry.resolve<T: Key + Copy>(self, look_up: fn(Str) -> T fails Mistake) -> List<T> {
  var found = Set<T>()
  for name in @listed {
    if not found.add(look_up(name)) {
      fail Mistake { line: @line, message: "\"{name}\" is in this list twice" }
    }
  }

  found.keys()
}

fn check_group_names(groups: Register, applicants: Register) {
  claim if succeeds {
    every entry in groups.entries { not applicants.positions.has(names.key(entry.name)) }
  }

  for entry in groups.entries {
    namesake = applicants.entries[applicants.find(entry.name) else continue]
    fail Mistake {
      line: entry.line,
      message: "the group \"{entry.name}\" has the name of the applicant on line {namesake.line}",
    }
  }
}

// Which groups each applicant is in.
fn resolve_memberships(groups: Register, applicants: Register) -> List<List<Size>> {
  var memberships = List.filled(applicants.entries.size, List<Size>())
  for group, entry in groups.entries {
    members = entry.resolve(name => {
      if groups.find(name) is none { return applicants.look_up(entry.line, name) }
      fail Mistake { line: entry.line, message: "a group can't list the group \"{name}\"" }
    })

    for member in members { memberships[member].push(group) }
  }

  memberships
}

// Which groups each club is limited to.
fn resolve_limits(
  limits: Register,
  clubs: Register,
  groups: Register,
  applicants: Register,
) -> List<List<Size>> {
  var found = List.filled(clubs.entries.size, List<Size>())
  for entry in limits.entries {
    club = clubs.look_up(entry.line, entry.name)
    if entry.listed.is_empty() {
      fail Mistake { line: entry.line, message: "a limit needs a group" }
    }

    found[club] = entry.resolve(name => {
      if applicants.find(name) is none { return groups.look_up(entry.line, name) }
      fail Mistake { line: entry.line, message: "a limit can't list the applicant \"{name}\"" }
    })
  }

  found
}

fn resolve_applicants(
  applicants: Register,
  clubs: Register,
  memberships: [List<Size>],
) -> List<Applicant> {
  claim if succeeds {
    result.size == applicants.entries.size
      and every at, applicant in result { applicant.name == applicants.entries[at].name }
  }

  List.filled_by(applicants.entries.size, at => {
    entry = applicants.entries[at]
    choices = entry.resolve(name => clubs.look_up(entry.line, name))
    Applicant { name: entry.name, choices, groups: memberships[at] }
  })
}

fn resolve_clubs(
  clubs: Register,
  groups: Register,
  applicants: Register,
  limit_groups: [List<Size>],
) -> List<Club> {
  claim if succeeds {
    result.size == clubs.entries.size
      and every at, club in result { club.name == clubs.entries[at].name }
  }

  List.filled_by(clubs.entries.size, at => {
    entry = clubs.entries[at]
    priorities = resolve_priorities(entry, groups, applicants)
    Club.listing(entry.name, entry.seats, priorities, limit_groups[at])
  })
}

fn resolve_priorities(club: Entry, groups: Register, applicants: Register) -> List<Priority> {
  club.resolve(name => {
    if applicants.find(name) is some(child) { return Priority.child(child) }
    if groups.find(name) is some(group) { return Priority.group(group) }
    kind = if groups.entries.is_empty() { "applicant" } else { "applicant or group" }
    fail Mistake { line: club.line, message: "there is no {kind} named \"{name}\"" }
  })
}
