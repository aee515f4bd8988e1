import random
import ./matching
import ./samples { Sketch }

const example = """
  # Clubs may name applicants who come later.
  title: Spring: clubs
  club Chess, 1 seat: ben, ADA

  Club  Model   trains , 0 seats:
  applicant Ada: model trains,Chess
  applicant Ben:
  """

test "names match whatever their case and spacing" {
  expected = Roster {
    title: "Spring: clubs",
    applicants: [
      Applicant { name: "Ada", choices: [1, 0] },
      Applicant { name: "Ben", choices: [] },
    ],
    clubs: [Club.listing("Chess", 1, [:child(1), :child(0)]), Club.listing("Model trains", 0, [])],
  }

  expect parse(example) == expected
  expect parse("\u{feff}" + example.replace("\n", "\r\n")) == expected
}

expect parse("") == Roster { title: "Who gets which spot", applicants: [], clubs: [] }

fn complaint(text: Str) -> Text {
  _ = parse(text) catch mistake { return "{mistake.line}: {mistake.message}" }
  "none"
}

test "each mistake is reported with its line" {
  expect complaint("\napplicant Ada") == "2: this line needs a colon"
  expect complaint("pupil Ada:")
    == "1: a line has to start with club, applicant, group, limit, lottery, names, title or #"
  expect complaint("title: a\ntitle: b") == "2: there is already a title"
  expect complaint("applicant :") == "1: a name is missing"
  expect complaint("club Go, 1 seat:\napplicant Ada: Go,") == "2: a name is missing"
  expect complaint("applicant Li, Ada:") == `1: the name "Li, Ada" can't have a comma or a colon`
  expect complaint("applicant A\u{1b}da:") == "1: this line has a control character"
  expect complaint("applicant Ada:\napplicant ADA:")
    == `2: the applicant "ADA" is already on line 1`
  expect complaint("club Go, 1 seat:\nclub Go, 2 seats:") == `2: the club "Go" is already on line 1`
  expect complaint("applicant Ada: Go") == `1: there is no club named "Go"`
  expect complaint("club Go, 1 seat: Ada") == `1: there is no applicant named "Ada"`
  expect complaint("club Go, 1 seat:\napplicant Ada: Go, go") == `2: "go" is in this list twice`
  expect complaint("club Go, 1 seat: Ada, Ada\napplicant Ada:") == `1: "Ada" is in this list twice`
}

test "a group may come anywhere, be empty, share a child or have a club's name" {
  roster = parse("""
    club Art, 1 seat: year  6, Ada, ART
    Group Year 6: ben, Ada
    applicant Ada:
    applicant Ben:
    group Art: Ben
    group Returning:
    """)
  expect roster.groups == ["Year 6", "Art", "Returning"]
  expect roster.applicants.map(applicant => applicant.groups) == [[0], [0, 1]]
  expect roster.clubs[0].priorities == [:group(0), :child(0), :group(1)]
}

test "each mistake about a group is reported with its line" {
  (lines, expected) = each(
    ("group :", "3: a name is missing"),
    ("group Year 5, 6:", `3: the name "Year 5, 6" can't have a comma or a colon`),
    ("group YEAR 6:", `3: the group "YEAR 6" is already on line 2`),
    ("group ada:", `3: the group "ada" has the name of the applicant on line 1`),
    ("applicant Year 6:", `2: the group "Year 6" has the name of the applicant on line 3`),
    ("group All: Year 6", `3: a group can't list the group "Year 6"`),
    ("group All: All", `3: a group can't list the group "All"`),
    ("group All: Ben", `3: there is no applicant named "Ben"`),
    ("group All: Ada, ada", `3: "ada" is in this list twice`),
    ("club Go, 1 seat: Year 5", `3: there is no applicant or group named "Year 5"`),
    ("club Go, 1 seat: Year 6, Ada, year 6", `3: "year 6" is in this list twice`),
    ("applicant Ben: Year 6", `3: there is no club named "Year 6"`),
  )
  expect complaint("applicant Ada:\ngroup Year 6: Ada\n{lines}") == expected
}

test "each mistake about a limit is reported with its line" {
  (lines, expected) = each(
    ("limit : Year 6", "4: a name is missing"),
    ("limit Go:", "4: a limit needs a group"),
    ("limit Go: Year 6, Ada", `4: a limit can't list the applicant "Ada"`),
    ("limit Go: Year 5", `4: there is no group named "Year 5"`),
    ("limit Go: Year 6, year 6", `4: "year 6" is in this list twice`),
    ("limit Art: Year 6", `4: there is no club named "Art"`),
    ("limit Go: Year 6\nlimit GO: Year 6", `5: the limit for "GO" is already on line 4`),
  )
  expect complaint("club Go, 1 seat:\napplicant Ada: Go\ngroup Year 6: Ada\n{lines}") == expected
}

test "a seed is read as a title is, and there's only one" {
  expect parse("LOTTERY :  Spring \t 2027: a, b ").lottery?.seed == "Spring 2027: a, b"
  expect complaint("\nlottery:{each("", "  ", " \u{200b}")}") == "2: a lottery needs a seed"
  expect complaint("lottery: a\nlottery: a") == "2: there is already a lottery"
  expect complaint("lottery: a\u{200e}") == "1: this line has a control character"
  expect complaint("lottery Chess: a").starts_with("1: a line has to start with")
}

test "there's one names line at most, and it says short, whatever its case and spacing" {
  expect parse(each("names: short", "Names:   SHORT ", " NAMES :\tShort\u{a0}")).wants_short_names
  expect complaint("\nnames:{each("", " initials", " full", " short names", " short: yes")}")
    == `2: a names line can only be "names: short"`
  expect complaint("names: short\n\nnames: short") == "3: there is already a names line"
  expect complaint("names Ada: short").starts_with("1: a line has to start with")
}

test "a direction mark is dropped from a name, but other control characters are mistakes" {
  mark = each("\u{200e}", "\u{200f}", "\u{61c}")
  roster = parse("club {mark}Go, 1 seat:\napplicant A{mark}da {mark} Lee {mark}:")
  expect roster.clubs[0].name == "Go" and roster.applicants[0].name == "Ada Lee"
  expect complaint("title: Spring{mark}") == "1: this line has a control character"
  control = each("\u{202a}", "\u{202e}", "\u{2066}", "\u{2069}")
  expect complaint("applicant Ada{control}:") == "1: this line has a control character"
}

test "accents tell children apart" {
  roster = parse("applicant Zoe:\napplicant Zoë:\napplicant İpek:\napplicant ipek:")
  expect roster.applicants.size == 4
}

test "a comment or a title doesn't swallow the lines after an odd line break" {
  message = "this line has an odd line break in it, so save the file with LF or CR LF line endings"
  expect complaint("# Spring\rclub Art, 1 seat:\rapplicant Ada: Art\r") == "1: {message}"
  expect complaint("title: Spring\rclub Art, 1 seat:\rapplicant Ada: Art\r") == "1: {message}"
  expect complaint("club Art, 1 seat:\n# Late\u{2028}applicant Ada: Art\n") == "2: {message}"
}

test "a capacity is a whole number of seats" {
  seats =
    each("", ", 2", ", -1 seats", ", 1.5 seats", ", two seats", ", 99999999999999999999 seats")
  expect complaint("club Go{seats}:")
    == `1: a club needs a number of seats, as in "club Chess, 2 seats:"`
}

// `mention` says how a name is written in a list.
fn lines_with(roster: Roster, mention: fn(Str) -> Text) -> List<Text> {
  var lines: List<Text> = ["title: {roster.title}"]
  if roster.lottery is some(drawn) { lines.push("lottery: {drawn.seed}") }
  for club in roster.clubs {
    list = club.priorities.map(entry => match entry {
      :child(applicant) => mention(roster.applicants[applicant].name)
      :group(group) => mention(roster.groups[group])
    })

    lines.push("club {club.name}, {club.capacity} seats: {list.join(", ")}")
    limit = club.limit.map(group => mention(roster.groups[group]))
    if not limit.is_empty() { lines.push("limit {mention(club.name)}: {limit.join(", ")}") }
  }

  for applicant in roster.applicants {
    list = applicant.choices.map(club => mention(roster.clubs[club].name))
    lines.push("applicant {applicant.name}: {list.join(", ")}")
  }

  for at, group in roster.groups {
    members = roster.applicants.filter(applicant => applicant.groups.has(at))
    lines.push("group {group}: {members.map(member => mention(member.name)).join(", ")}")
  }

  lines
}

fn lines_of(roster: Roster) -> List<Text> { lines_with(roster, name => name) }

test "a school that's written out reads back the same" (sketch: Sketch) {
  roster = sketch.roster()
  expect parse(lines_of(roster).join("\n") + "\n") == roster
}

// Each club's members at the end, by seat.
fn outcome_of(lines: [Text]) -> Map<Text, List<Text>> {
  school = parse(lines.join("\n")).for_display()
  var outcome = Map<Text, List<Text>>()
  for at, bench in matching.run(school).benches {
    outcome[school.clubs[at].name] = bench.map(holder => school.applicants[holder].name)
  }

  outcome
}

test "with a lottery, the order of the lines doesn't change who gets which spot" (seed: u32) {
  var rng = random.new(seed)
  var lines = lines_of(Roster { ..samples.busy_roster(seed), lottery: none }) + ["lottery: {seed}"]
  expected = outcome_of(lines)
  rng.shuffle(edit lines)
  expect outcome_of(lines) == expected
}

// Unicode's default-ignorable characters, without those that embed, override or isolate a
// direction.
const invisible_ranges: List<(u32, u32)> = [
  (0xad, 0xad),
  (0x34f, 0x34f),
  (0x61c, 0x61c),
  (0x115f, 0x1160),
  (0x17b4, 0x17b5),
  (0x180b, 0x180f),
  (0x200b, 0x200d),
  (0x200e, 0x200f),
  (0x2060, 0x2065),
  (0x206a, 0x206f),
  (0x3164, 0x3164),
  (0xfe00, 0xfe0f),
  (0xfeff, 0xfeff),
  (0xffa0, 0xffa0),
  (0xfff0, 0xfff8),
  (0x1bca0, 0x1bca3),
  (0x1d173, 0x1d17a),
  (0xe0000, 0xe0fff),
]

// The same name to a reader: invisible characters are scattered in it, and in the space around it.
fn disguised(edit rng: random.Rng, name: Str) -> Text {
  var text = ""
  for char in "  {name}  ".chars {
    text.push_char(char)
    while rng.below(3) == 0 {
      (first, last) = invisible_ranges[rng.below(invisible_ranges.size)]
      code = u32(first + rng.below(last - first + 1))
      text.push_char(Char.of(code) else panic("it's a character"))
    }
  }

  text
}

test "whatever is hidden in a name, it means the same child, club or group" (seed: u32) {
  var rng = random.new(seed)
  roster = samples.busy_roster(seed)
  text = lines_with(roster, name => disguised(edit rng, name)).join("\n")
  expect parse(text) == roster
  (child, club) = (disguised(edit rng, "A1"), disguised(edit rng, "C1"))
  (lines, message) = each(
    ("applicant {child}:", "is already on line"),
    ("club {club}, 1 seat:", "is already on line"),
    ("group {child}:", "has the name of the applicant"),
    ("applicant New: C1, {club}", "is in this list twice"),
    ("club New, 1 seat: {child}, A1", "is in this list twice"),
    ("applicant {disguised(edit rng, "")}:", "a name is missing"),
    ("applicant New: C1, {disguised(edit rng, "")}", "a name is missing"),
  )
  expect complaint("{text}\n{lines}").contains(message)
}

const apostrophes: List<Text> = ["'", "‘", "’"]

// Each apostrophe is typed as any of the three.
fn retyped(edit rng: random.Rng, text: Str) -> Text {
  text.char_list()
    .map(char => if char == '\'' { apostrophes[rng.below(apostrophes.size)] } else { "{char}" })
    .join("")
}

// Every name has an apostrophe at its start, in its middle and at its end.
fn quoted(name: Str) -> Text { "'{name}'s {name}'" }

fn quoted_roster(seed: u32) -> Roster {
  plain = samples.busy_roster(seed)
  applicants = plain.applicants.map(child => Applicant { ..child, name: quoted(child.name) })
  Roster {
    ..plain,
    applicants,
    clubs: plain.clubs.map(
      club => Club.listing(quoted(club.name), club.capacity, club.priorities, club.limit)
    ),
    groups: plain.groups.map(group => quoted(group)),
    lottery: lottery.draw("{seed}", applicants.map(child => child.name)),
  }
}

test "however its apostrophes are typed, a file has the same children, draw and run" (seed: u32) {
  var rng = random.new(seed)
  straight = quoted_roster(seed)
  found = parse(retyped(edit rng, lines_of(straight).join("\n")))
  expect found.lottery == straight.lottery
  expect matching.run(found.for_display()) == matching.run(straight.for_display())
  for at, child in straight.applicants {
    expect found.applicants_named(retyped(edit rng, child.name)) == [at]
  }
}

test "however its apostrophes are typed, a name can't be entered twice" (seed: u32) {
  var rng = random.new(seed)
  (child, club, group) = (quoted("A1"), quoted("C1"), quoted("New"))
  (lines, message) = each(
    ("applicant {child}:", "is already on line"),
    ("club {club}, 1 seat:", "is already on line"),
    ("group {group}:\ngroup {group}:", "is already on line"),
    ("limit {club}:\nlimit {club}:", "is already on line"),
    ("group {child}:", "has the name of the applicant"),
    ("applicant New: {club}, {club}", "is in this list twice"),
    ("club New, 1 seat: {child}, {child}", "is in this list twice"),
  )
  text = "{lines_of(quoted_roster(seed)).join("\n")}\n{lines}"
  expect complaint(retyped(edit rng, text)).contains(message)
}

// Everything that Unicode says ends a line.
table Ending          | characters: Str {
  lf                  | "\n"
  cr_lf               | "\r\n"
  cr                  | "\r"
  vertical_tab        | "\u{b}"
  form_feed           | "\u{c}"
  next_line           | "\u{85}"
  line_separator      | "\u{2028}"
  paragraph_separator | "\u{2029}"
}

// How a line ends, and how the comment above it does, if there is one.
data Layout { ending: Ending, comment: Ending? }

test "however its lines end, a file is read in full or refused" (
  sketch: Sketch,
  layouts: List<Layout>,
) {
  roster = sketch.roster()
  var text = "", endings = List<Ending>()
  for at, line in lines_of(roster) {
    layout = layouts.get(at) else Layout { ending: :lf, comment: none }
    if layout.comment is some(ending) {
      text += "#\tA note{ending.characters}"
      endings.push(ending)
    }

    text += "{line}{layout.ending.characters}"
    endings.push(layout.ending)
  }

  found = parse(text) catch _ {
    expect endings.any(ending => ending is not :lf | :cr_lf)
    return
  }

  expect found == roster
}

test "a damaged file is read, or refused at one of its lines" (position: u16, new_byte: u8) {
  var bytes = copy example.bytes
  bytes[Int(position) % bytes.size] = new_byte
  text = bytes.utf8_lossy()
  _ = parse(text) catch mistake {
    expect 1 <= mistake.line <= text.lines().size
    return
  }
}
