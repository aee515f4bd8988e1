// What "names: short" changes, in every command.
import server/scenarios { CommandResult, read_file, run_command }
import ../main { expect_mistake, expect_output, with_school }

const website = """
  names: short
  title: Spring Term Clubs
  group Year 6: Ada Lee, Ben Okafor
  club Chess Club, 1 seats: Ben Okafor, Ada Lee
  club Creative Writing, 2 seats: Year 6
  applicant Ada Lee: Chess Club, Creative Writing
  applicant Ben Okafor: Chess Club
  applicant Elena de la Cruz: Creative Writing
  applicant Mary-Jo Öz-Smith: Creative Writing, Chess Club
  applicant Femi:
  """

test "with short names, a result has first names and initials, and whole clubs" with scenarios {
  expected = """
    Spring Term Clubs
    Settled after 3 rounds.

    Chess Club (1 of 1 seat): Ben O
    Creative Writing (2 of 2 seats): Elena C and Ada L
    Without a place: Mary-Jo Ö and Femi

    Ada L: Creative Writing, 2nd choice
    Ben O: Chess Club, 1st choice
    Elena C: Creative Writing, 1st choice
    Mary-Jo Ö: no place
    Femi: no place

    """
  expect_output(website, "result school", expected)
}

test "a story has short names, and takes either form" with scenarios {
  ada = """
    Ada L asks for Chess Club, then Creative Writing.
    Round 1: Ada L tries Chess Club (1st choice) and is refused, since Ben O has its only seat. Chess Club ranks Ben O 1st and Ada L 2nd.
    Round 2: Ada L tries Creative Writing (2nd choice). It has no free seat left, but Ada L takes the seat from Mary-Jo Ö. Creative Writing ranks Ada L 1st (Year 6), and doesn't list Mary-Jo Ö.
    Ada L gets Creative Writing (2nd choice).
    Chess Club ends with Ben O, who is ahead of Ada L there.

    """
  mary_jo = """
    Mary-Jo Ö asks for Creative Writing, then Chess Club.
    Round 1: Mary-Jo Ö tries Creative Writing (1st choice). It has a free seat, and holds it for Mary-Jo Ö.
    Round 2: Creative Writing has no free seat left for Ada L, and bumps Mary-Jo Ö, the lowest of those it held. Ada L takes the seat. Creative Writing ranks Ada L 1st (Year 6), and doesn't list Mary-Jo Ö.
    Round 3: Mary-Jo Ö tries Chess Club (2nd choice) and is refused, since Ben O has its only seat. Chess Club ranks Ben O 1st, and doesn't list Mary-Jo Ö.
    Mary-Jo Ö has no choices left, and gets no place.
    Creative Writing ends with Elena C and Ada L, both ahead of Mary-Jo Ö there.
    Chess Club ends with Ben O, who is ahead of Mary-Jo Ö there.

    """
  (name, expected) =
    each(("Ada Lee", ada), ("Ada L", ada), ("mary-jo ö", mary_jo), ("Mary-Jo Öz-Smith", mary_jo))
  expect_output(website, "story school '{name}'", expected)
}

test "without the names line, a short name finds nobody" with scenarios {
  expect_mistake(
    "applicant Ada Lee:",
    "story school 'Ada L'",
    `there is no applicant named "Ada L"`,
  )
}

test "two children with one short name are told apart by their positions" with scenarios {
  school = """
    names: short
    club Chess, 1 seat: Ada Lindqvist
    applicant Ada Lee: Chess
    applicant Ben Okafor:
    applicant Ada Lindqvist: Chess
    """
  expected = """
    Ada L #1 asks for Chess.
    Round 1: Ada L #1 tries Chess (1st choice) and is refused, since Ada L #3 has its only seat. Chess ranks Ada L #3 1st, and doesn't list Ada L #1.
    Ada L #1 has no choices left, and gets no place.
    Chess ends with Ada L #3, who is ahead of Ada L #1 there.

    """
  expect_output(school, "story school 'Ada Lee'", expected)
  expect_output(school, "story school 'ada l #1'", expected)
  with_school(school, () => {
    expect run_command("replay school 'Ada L #3'").stdout.contains("Ada L #3 gets Chess")
  })

  message = `"Ada L" is short for Ada Lee and Ada Lindqvist, so give the full name`
  expect_mistake(school, "{each("story", "replay")} school 'Ada L'", message)
}

test "a numbered name finds its child, who may bump their namesake" with scenarios {
  school = """
    names: short
    club Chess, 1 seats: Ada Lindqvist
    club Art, 1 seats:
    applicant Ada Lee: Chess
    applicant Ben Okafor: Art
    applicant Ada Lindqvist: Art, Chess
    """
  expected = """
    Ada L #3 asks for Art, then Chess.
    Round 1: Ada L #3 tries Art (1st choice) and is refused, since Ben O has its only seat. Art lists neither of them, and Ben O signed up first.
    Round 2: Ada L #3 tries Chess (2nd choice). It has no free seat left, but Ada L #3 takes the seat from Ada L #1. Chess ranks Ada L #3 1st, and doesn't list Ada L #1.
    Ada L #3 gets Chess (2nd choice).
    Art ends with Ben O, who is ahead of Ada L #3 there.

    """
  expect_output(school, "story school 'ada l #3'", expected)
  message = `"Ada L" is short for Ada Lee and Ada Lindqvist, so give the full name`
  expect_mistake(school, "replay school 'Ada L'", message)
}

test "short names that differ only by an apostrophe are numbered" with scenarios {
  school = """
    names: short
    club Chess, 1 seats:
    applicant D'Arcy Lee: Chess
    applicant D’Arcy Lopez: Chess
    applicant Sam O’Neil:
    """
  expected = """
    Who gets which spot
    Settled after 1 round.

    Chess (1 of 1 seat): D'Arcy L #1
    Without a place: D’Arcy L #2 and Sam O

    D'Arcy L #1: Chess, 1st choice
    D’Arcy L #2: no place
    Sam O: no place

    """
  expect_output(school, "result school", expected)
}

test "the draw shows short names, but goes by the full ones" with scenarios {
  school = """
    lottery: spring 2027
    applicant Ada Lee:
    applicant Ben Okafor:
    applicant chloe nguyen:
    applicant مريم حداد:
    applicant Dev \u{200b}Patel:
    Names:   SHORT\u{20}
    """
  expected = """
    Lottery: spring 2027
    1st: مريم ح\u{200e}
    2nd: chloe n
    3rd: Ada L
    4th: Ben O
    5th: Dev P

    """
  expect_output(school, "lottery school", expected)
}

test "with short names, the file and its mistakes still have full ones" with scenarios {
  (school, message) = each(
    (
      "club Chess, 1 seat:\napplicant Ada Lee: Chess\nnames: initials\n",
      `line 3: a names line can only be "names: short"`,
    ),
    (
      "names: short\nclub Chess, 1 seat:\napplicant Ada Lee: Chess\nnames: short\n",
      "line 4: there is already a names line",
    ),
    (
      "names: short\nclub Chess, 1 seat: Ben Okafor\napplicant Ada Lee: Chess\n",
      `line 2: there is no applicant named "Ben Okafor"`,
    ),
    (
      "names: short\nclub Chess, 1 seat: Ada L\napplicant Ada Lee: Chess\n",
      `line 2: there is no applicant named "Ada L"`,
    ),
  )
  expect_mistake(school, "result school", message)
}

test "with short names, nothing that's published has a surname" with scenarios {
  school = """
    title: Spring Term Clubs
    lottery: spring 2027
    club Chess Club, 1 seats: Ben Okafor
    club Creative Writing, 1 seats:
    applicant Ada Lindqvist: Chess Club, Creative Writing
    applicant Ben Okafor: Chess Club
    applicant Chloe Nguyen: Creative Writing, Chess Club
    names: short
    """
  saved: List<(Text, Text)> = [
    ("matching.svg", "animate school"),
    ("replay-1-ada-l.svg", "replay school 'Ada Lindqvist'"),
    ("replay-2-ben-o.svg", "replay school 'Ben O'"),
    ("replay-3-chloe-n.svg", "replay school 'chloe n'"),
  ]
  with_school(school, () => {
    expect run_command("publish school site") == CommandResult {}
    page = read_file("site/index.html") else ""
    expect page.contains("Its seed could give away surnames")
    var everything = copy page
    for (name, command) in saved {
      picture = run_command(command).stdout
      expect page.contains("href=\"./{name}\"") and read_file("site/{name}") == picture
      everything += picture
    }

    for surname in ["lindqvist", "okafor", "nguyen"] {
      expect not everything.lower_ascii().contains(surname)
    }
  })
}

test "with short names, the page has the draw but not the seed" with scenarios {
  school = """
    names: short
    title: Spring clubs
    lottery: 46215 33164 52612 14453
    club Chess, 1 seat:
    club Art, 1 seat:
    applicant Ada Lindqvist: Chess, Art
    applicant Ben Okafor: Chess, Art
    applicant Chloe Nguyen: Art
    """
  note = """
    <h2>Lottery</h2>
    <p>One draw breaks the ties at every club. Its seed could give away surnames, so ask the school if you'd like to check it.</p>
    """
  with_school(school, () => {
    expect run_command("publish school site") == CommandResult {}
    page = read_file("site/index.html") else ""
    expect not page.contains("46215")
    (_, some(section)) = page.cut_text(note) else panic("the page has the note")
    printed = run_command("lottery school").stdout.lines()
    expect printed.size == 4 and printed[0] == "Lottery: 46215 33164 52612 14453"
    expect section.contains(printed[1..].map(line => "<li>{line}</li>\n").join(""))
  })
}
