// These tests run the real main on a simulated machine.
import sim
import server/scenarios {
  CommandResult, check_concurrent, main_host, read_file, run_command, start_command, write_file,
}

const small = """
  title: Spring
  club Art, 1 seat: Ben, Ada
  club Band, 1 seat:
  club Chess, 0 seats:
  applicant Ada: Art, Band
  applicant Ben: Art
  applicant Cy: Band, Chess
  """

// Plays the scene on a machine whose one file is named "school".
fn with_school(school: Str, scene: fn()) {
  scenarios.run(main, autostart: false, files: [("school", school)], scene)
}

// The command succeeds, and prints just this.
fn expect_output(school: Str, command: Str, expected: Str) {
  with_school(school, () => {
    expect run_command(command) == CommandResult { stdout: expected }
  })
}

// The command exits with 1, and prints nothing but this message.
fn expect_mistake(school: Str, command: Str, message: Str) {
  expected = CommandResult { exit_code: 1, stderr: "spots: {message}\n" }
  with_school(school, () => { expect run_command(command) == expected })
}

test "result prints the outcome by club and by applicant" with scenarios {
  expected = """
    Spring
    Settled after 3 rounds.

    Art (1 of 1 seat): Ben
    Band (1 of 1 seat): Ada
    Chess (0 of 0 seats): nobody
    Without a place: Cy

    Ada: Band, 2nd choice
    Ben: Art, 1st choice
    Cy: no place

    """
  expect_output(small, "result school", expected)
  with_school("", () => {
    expect run_command("result school").stdout.contains("Nobody asked for a club.")
  })
}

test "story finds an applicant whatever the case" with scenarios {
  expected = """
    Ben asks for Art.
    Round 1: Ben tries Art (1st choice). It has a free seat, and holds it for Ben.
    Ben gets Art (1st choice).

    """
  expect_output(small, "story school bEN", expected)
  expect_mistake(small, "story school Zed", `there is no applicant named "Zed"`)
}

test "an invisible character doesn't make a new name" with scenarios {
  (lines, message) = each(
    (
      "club Art, 1 seat:\napplicant Ada: Chess\napplicant Ada\u{200b}: Art",
      "line 4: the applicant \"Ada\u{200b}\" is already on line 3",
    ),
    ("applicant Ada: Chess, Chess\u{200d}", "line 2: \"Chess\u{200d}\" is in this list twice"),
    ("applicant \u{200b} \u{2060}: Chess", "line 2: a name is missing"),
  )
  expect_mistake("club Chess, 1 seat:\n{lines}\n", "result school", message)
}

test "a name is found whatever is hidden in it, and is shown as it was defined" with scenarios {
  school = """
    club Chess, 1 seat: ada \u{200b} lee\u{2060}, Zoë
    club Art, 2 seats:
    applicant Zoe: Che\u{ad}ss, Art
    applicant Zoë: Chess, \u{feff}Art
    applicant Ada Lee\u{200f}: Chess
    applicant Mat\u{ad}eo: Art
    """
  expected = """
    Who gets which spot
    Settled after 2 rounds.

    Chess (1 of 1 seat): Ada Lee
    Art (2 of 2 seats): Zoë and Zoe
    Without a place: Mat\u{ad}eo

    Zoe: Art, 2nd choice
    Zoë: Art, 2nd choice
    Ada Lee: Chess, 1st choice
    Mat\u{ad}eo: no place

    """
  with_school(school, () => {
    expect run_command("result school") == CommandResult { stdout: expected }
    expect run_command("story school mateo").stdout.starts_with("Mat\u{ad}eo asks for Art.")
    expect run_command("story school '\u{202a}ada \u{200b} lee\u{202c}'").stdout
      .starts_with("Ada Lee asks for Chess.")
  })
}

test "a curly apostrophe doesn't make a new name" with scenarios {
  school = """
    club Chess, 1 seat:
    club Art, 1 seat:
    applicant Sam O'Neil: Chess
    applicant Sam O’Neil: Art
    """
  expect_mistake(school, "result school", `line 4: the applicant "Sam O’Neil" is already on line 3`)
}

test "a name is found with any apostrophe, and is shown as it was defined" with scenarios {
  school = """
    group St Anne’s: Ali 'Umar
    club Kids’ Choir, 1 seat: Sam O'Neil, St Anne's
    club Art, 1 seat:
    applicant Ali ‘Umar: Kids' Choir, Art
    applicant Sam O’Neil: Kids' Choir
    """
  expected = """
    Ali ‘Umar asks for Kids’ Choir, then Art.
    Round 1: Ali ‘Umar tries Kids’ Choir (1st choice) and is refused, since Sam O’Neil has its only seat. Kids’ Choir ranks Sam O’Neil 1st and Ali ‘Umar 2nd (St Anne’s).
    Round 2: Ali ‘Umar tries Art (2nd choice). It has a free seat, and holds it for Ali ‘Umar.
    Ali ‘Umar gets Art (2nd choice).
    Kids’ Choir ends with Sam O’Neil, who is ahead of Ali ‘Umar there.

    """
  expect_output(school, "story school 'ali ’umar'", expected)
}

test "short names that differ only by an apostrophe are numbered" with scenarios {
  school = """
    names: short
    club Chess, 1 seats:
    applicant D'Arcy Lee: Chess
    applicant D’Arcy Lopez: Chess
    applicant Sam O’Neil:
    """
  expected = """
    Who gets which spot
    Settled after 1 round.

    Chess (1 of 1 seat): D'Arcy L #1
    Without a place: D’Arcy L #2 and Sam O

    D'Arcy L #1: Chess, 1st choice
    D’Arcy L #2: no place
    Sam O: no place

    """
  expect_output(school, "result school", expected)
}

const many_languages = """
  lottery: spring 2027
  applicant Sam O’Neil:
  applicant Νίκος:
  applicant Ben:
  applicant Jonas Weiß:
  applicant İpek:
  applicant Işık:
  applicant Ada Lee:
  """

test "a ticket is made with a straight apostrophe" with scenarios {
  expected = """
    Lottery: spring 2027
    1st: Işık
    2nd: Ben
    3rd: Sam O’Neil
    4th: Νίκος
    5th: Jonas Weiß
    6th: Ada Lee
    7th: İpek

    """
  expect_output(many_languages, "lottery school", expected)
}

test "a page that gives the seed says how to write Weiß, Νίκος, Işık and İpek" with scenarios {
  with_school(many_languages, () => {
    expect run_command("publish school site") == CommandResult {}
    page = read_file("site/index.html") else ""
    expect page.contains("<h2>Lottery: spring 2027</h2>") and page.contains("<li>4th: Νίκος</li>")
    expect page.contains("ß as ss, ς as σ, I as i, and İ as i followed by U+0307")
  })
}

test "a reason names the group that a rank comes from" with scenarios {
  school = """
    group Year 6: Ben, Ada, Dev
    group Year 5: Elena, Dev, Chloe
    group Returning:
    club Chess, 1 seat: Returning, Year 6, Ben
    club Art, 1 seat: Dev, Year 6
    club Drama, 1 seat: Year 5, Year 6
    club Garden, 1 seat: Returning, Year 6
    applicant Ada: Chess
    applicant Ben: Chess, Art, Drama, Garden
    applicant Chloe: Garden
    applicant Dev: Art
    applicant Elena: Art, Drama
    """
  expected = """
    Ben asks for Chess, then Art, then Drama, then Garden.
    Round 1: Ben tries Chess (1st choice) and is refused, since Ada has its only seat. Chess ranks both 2nd (Year 6), and Ada signed up first.
    Round 2: Ben tries Art (2nd choice) and is refused, since Dev has its only seat. Art ranks Dev 1st and Ben 2nd (Year 6).
    Round 3: Ben tries Drama (3rd choice) and is refused, since Elena has its only seat. Drama ranks Elena 1st (Year 5) and Ben 2nd (Year 6).
    Round 4: Ben tries Garden (4th choice). It has no free seat left, but Ben takes the seat from Chloe. Garden ranks Ben 2nd (Year 6), and doesn't list Chloe.
    Ben gets Garden (4th choice).
    Chess ends with Ada, who is ahead of Ben there.
    Art ends with Dev, who is ahead of Ben there.
    Drama ends with Elena, who is ahead of Ben there.

    """
  expect_output(school, "story school Ben", expected)
}

test "a closed club refuses a child, whatever its seats and priorities" with scenarios {
  school = """
    group Year 4: Ada
    group Year 5: Chloe
    group Year 6: Ben
    limit Chess: Year 5, Year 6
    limit Gym: Year 6
    limit Choir: Year 4
    club Chess, 3 seats: Ada
    club Gym, 0 seats:
    club Choir, 0 seats:
    club Art, 1 seat: Year 5
    applicant Ada: Chess, Gym, Choir, Art
    applicant Ben: Chess
    applicant Chloe: Art
    """
  expected = """
    Ada asks for Chess, then Gym, then Choir, then Art.
    Round 1: Ada tries Chess (1st choice) and is refused, since it's only for Year 5 and Year 6.
    Round 2: Ada tries Gym (2nd choice) and is refused, since it's only for Year 6.
    Round 3: Ada tries Choir (3rd choice) and is refused, since it has no seats.
    Round 4: Ada tries Art (4th choice) and is refused, since Chloe has its only seat. Art ranks Chloe 1st (Year 5), and doesn't list Ada.
    Ada has no choices left, and gets no place.
    Art ends with Chloe, who is ahead of Ada there.

    """
  expect_output(school, "story school Ada", expected)
}

test "a limit that lists a child is a mistake" with scenarios {
  school =
    "club Chess, 1 seat:\napplicant Ada: Chess\ngroup Year 6: Ada\nlimit Chess: Year 6, Ada\n"
  expect_mistake(school, "result school", `line 4: a limit can't list the applicant "Ada"`)
}

test "a reason gives both places in the draw if the lottery decided" with scenarios {
  school = """
    lottery: spring 2027
    group Year 6: Ben, Dev
    club Chess, 1 seat: Year 6
    club Art, 1 seat:
    club Drama, 2 seats: Femi
    applicant Ben: Chess, Art, Drama
    applicant Femi: Drama
    applicant Elena: Drama
    applicant Chloe: Art
    applicant Dev: Chess
    applicant Ada: Chess
    """
  expected = """
    Ben asks for Chess, then Art, then Drama.
    Round 1: Ben tries Chess (1st choice) and is refused, since Dev has its only seat. Chess ranks both 1st (Year 6), and the lottery drew Dev 2nd and Ben 4th.
    Round 2: Ben tries Art (2nd choice) and is refused, since Chloe has its only seat. Art lists neither of them, and the lottery drew Chloe 3rd and Ben 4th.
    Round 3: Ben tries Drama (3rd choice). It has no free seat left, but Ben takes the seat from Elena. Drama lists neither of them, and the lottery drew Ben 4th and Elena 5th.
    Ben gets Drama (3rd choice).
    Chess ends with Dev, who is ahead of Ben there.
    Art ends with Chloe, who is ahead of Ben there.

    """
  expect_output(school, "story school Ben", expected)
}

test "groups, limits and the lottery decide an outcome together" with scenarios {
  school = """
    title: Spring clubs
    club Robotics, 2 seats: Returning, Year 6
    club Art, 2 seats:
    club Football, 3 seats:
    applicant Femi: Robotics, Art
    applicant Elena: Art, Football
    applicant Ben: Robotics, Art, Football
    applicant Chloe: Robotics, Football, Art
    applicant Dev: Robotics, Art
    applicant Ada: Football, Robotics, Art
    limit football: year  6
    limit Robotics: Year 5, Year 6
    group Returning: Femi, Ada
    group Year 6: Ben, Dev
    group Year 5: Femi, Chloe
    group Year 4: Ada, Elena
    lottery: spring 2027
    """
  expected = """
    Spring clubs
    Settled after 4 rounds.

    Robotics (2 of 2 seats): Femi and Dev
    Art (2 of 2 seats): Ada and Chloe
    Football (1 of 3 seats): Ben
    Without a place: Elena

    Femi: Robotics, 1st choice
    Elena: no place
    Ben: Football, 3rd choice
    Chloe: Art, 3rd choice
    Dev: Robotics, 1st choice
    Ada: Art, 3rd choice

    """
  expect_output(school, "result school", expected)
}

const pictures: List<(Text, Text)> = [
  ("matching.svg", "animate school"),
  ("replay-1-ada.svg", "replay school Ada"),
  ("replay-2-ben.svg", "replay school Ben"),
  ("replay-3-cy.svg", "replay school Cy"),
]

test "publish saves every picture, and a page that links to them" with scenarios {
  with_school(small, () => {
    expect run_command("publish school site") == CommandResult {}
    page = read_file("site/index.html") else ""
    for (name, command) in pictures {
      expect page.contains("href=\"./{name}\"")
      expect read_file("site/{name}") == run_command(command).stdout
    }

    expect page.contains("<b>Ada</b>: Band, 2nd choice")
    expect page.contains("is refused, since Ben has its only seat.")
  })
}

// These are as they're printed, each with its mark.
const sara = "سارة\u{200e}"
const maryam = "مريم\u{200e}"
const chess = "שחמט\u{200e}"

// Without the left-to-right marks, a browser draws "refuses Sara: Maryam has" with the two names
// swapped, and puts the 2 of "2nd" before the name.
test "right-to-left names keep their places in a sentence" with scenarios {
  with_school("club Art, 1 seat: مريم, سارة\napplicant سارة: Art\napplicant مريم: Art", () => {
    expect run_command("animate school").stdout.contains("refuses {sara}: {maryam}")
    expect run_command("replay school سارة").stdout.contains("ranks {sara} 2nd")
    expect run_command("publish school site") == CommandResult {}
    expect (read_file("site/index.html") else "").contains("and {sara} 2nd")
    expect run_command("story school سارة").stdout.contains("and {sara} 2nd")
  })
}

test "a printed story marks each right-to-left name" with scenarios {
  school = """
    club Art, 1 seats: مريم, سارة
    club Gym, 0 seats:
    applicant سارة: Art
    applicant مريم: Gym, Art
    """
  expected = """
    {sara} asks for Art.
    Round 1: {sara} tries Art (1st choice). It has a free seat, and holds it for {sara}.
    Round 2: Art has no free seat left for {maryam}, and bumps {sara}. {maryam} takes the seat. Art ranks {maryam} 1st and {sara} 2nd.
    {sara} has no choices left, and gets no place.
    Art ends with {maryam}, who is ahead of {sara} there.

    """
  expect_output(school, "story school {sara}", expected)
  expect_mistake(school, "story school שחמט", `there is no applicant named "שחמט"`)
}

test "a result has one mark after each such name, even if it was pasted with one" with scenarios {
  school = """
    club {chess}, 2 seats: {maryam}, سارة
    applicant Ben: שחמט
    applicant {sara}: {chess}
    applicant مريم: שחמט
    """
  expected = """
    Who gets which spot
    Settled after 1 round.

    {chess} (2 of 2 seats): {maryam} and {sara}
    Without a place: Ben

    Ben: no place
    {sara}: {chess}, 1st choice
    {maryam}: {chess}, 1st choice

    """
  expect_output(school, "result school", expected)
}

test "lottery prints the seed and the draw, with names as they're shown elsewhere" with scenarios {
  school = """
    applicant ADA   Lee:
    applicant Zoë:
    applicant Mat\u{ad}eo:
    Lottery:   Spring   2027: dice 4152\u{20}
    applicant {maryam}:
    applicant Ben:
    """
  expected = """
    Lottery: Spring 2027: dice 4152
    1st: ADA Lee
    2nd: Ben
    3rd: Zoë
    4th: {maryam}
    5th: Mat\u{ad}eo

    """
  expect_output(school, "lottery school", expected)
}

test "lottery needs a lottery, but no applicants" with scenarios {
  school = "club Chess, 1 seat: Year 6\ngroup Year 6: Ada\napplicant Ada: Chess\n"
  expect_mistake(school, "lottery school", "this file has no lottery")
  expect_output("lottery: 7", "lottery school", "Lottery: 7\n")
}

const website = """
  names: short
  title: Spring Term Clubs
  group Year 6: Ada Lee, Ben Okafor
  club Chess Club, 1 seats: Ben Okafor, Ada Lee
  club Creative Writing, 2 seats: Year 6
  applicant Ada Lee: Chess Club, Creative Writing
  applicant Ben Okafor: Chess Club
  applicant Elena de la Cruz: Creative Writing
  applicant Mary-Jo Öz-Smith: Creative Writing, Chess Club
  applicant Femi:
  """

test "with short names, a result has first names and initials, and whole clubs" with scenarios {
  expected = """
    Spring Term Clubs
    Settled after 3 rounds.

    Chess Club (1 of 1 seat): Ben O
    Creative Writing (2 of 2 seats): Elena C and Ada L
    Without a place: Mary-Jo Ö and Femi

    Ada L: Creative Writing, 2nd choice
    Ben O: Chess Club, 1st choice
    Elena C: Creative Writing, 1st choice
    Mary-Jo Ö: no place
    Femi: no place

    """
  expect_output(website, "result school", expected)
}

test "a story has short names, and takes either form" with scenarios {
  ada = """
    Ada L asks for Chess Club, then Creative Writing.
    Round 1: Ada L tries Chess Club (1st choice) and is refused, since Ben O has its only seat. Chess Club ranks Ben O 1st and Ada L 2nd.
    Round 2: Ada L tries Creative Writing (2nd choice). It has no free seat left, but Ada L takes the seat from Mary-Jo Ö. Creative Writing ranks Ada L 1st (Year 6), and doesn't list Mary-Jo Ö.
    Ada L gets Creative Writing (2nd choice).
    Chess Club ends with Ben O, who is ahead of Ada L there.

    """
  mary_jo = """
    Mary-Jo Ö asks for Creative Writing, then Chess Club.
    Round 1: Mary-Jo Ö tries Creative Writing (1st choice). It has a free seat, and holds it for Mary-Jo Ö.
    Round 2: Creative Writing has no free seat left for Ada L, and bumps Mary-Jo Ö, the lowest of those it held. Ada L takes the seat. Creative Writing ranks Ada L 1st (Year 6), and doesn't list Mary-Jo Ö.
    Round 3: Mary-Jo Ö tries Chess Club (2nd choice) and is refused, since Ben O has its only seat. Chess Club ranks Ben O 1st, and doesn't list Mary-Jo Ö.
    Mary-Jo Ö has no choices left, and gets no place.
    Creative Writing ends with Elena C and Ada L, both ahead of Mary-Jo Ö there.
    Chess Club ends with Ben O, who is ahead of Mary-Jo Ö there.

    """
  (name, expected) =
    each(("Ada Lee", ada), ("Ada L", ada), ("mary-jo ö", mary_jo), ("Mary-Jo Öz-Smith", mary_jo))
  expect_output(website, "story school '{name}'", expected)
}

test "without the names line, a short name finds nobody" with scenarios {
  expect_mistake(
    "applicant Ada Lee:",
    "story school 'Ada L'",
    `there is no applicant named "Ada L"`,
  )
}

test "the draw shows short names, but goes by the full ones" with scenarios {
  school = """
    lottery: spring 2027
    applicant Ada Lee:
    applicant Ben Okafor:
    applicant chloe nguyen:
    applicant مريم حداد:
    applicant Dev \u{200b}Patel:
    Names:   SHORT\u{20}
    """
  expected = """
    Lottery: spring 2027
    1st: مريم ح\u{200e}
    2nd: chloe n
    3rd: Ada L
    4th: Ben O
    5th: Dev P

    """
  expect_output(school, "lottery school", expected)
}

test "with short names, the file and its mistakes still have full ones" with scenarios {
  (school, message) = each(
    (
      "club Chess, 1 seat:\napplicant Ada Lee: Chess\nnames: initials\n",
      `line 3: a names line can only be "names: short"`,
    ),
    (
      "names: short\nclub Chess, 1 seat:\napplicant Ada Lee: Chess\nnames: short\n",
      "line 4: there is already a names line",
    ),
    (
      "names: short\nclub Chess, 1 seat: Ben Okafor\napplicant Ada Lee: Chess\n",
      `line 2: there is no applicant named "Ben Okafor"`,
    ),
    (
      "names: short\nclub Chess, 1 seat: Ada L\napplicant Ada Lee: Chess\n",
      `line 2: there is no applicant named "Ada L"`,
    ),
  )
  expect_mistake(school, "result school", message)
}

test "two children with one short name are told apart by their positions" with scenarios {
  school = """
    names: short
    club Chess, 1 seat: Ada Lindqvist
    applicant Ada Lee: Chess
    applicant Ben Okafor:
    applicant Ada Lindqvist: Chess
    """
  expected = """
    Ada L #1 asks for Chess.
    Round 1: Ada L #1 tries Chess (1st choice) and is refused, since Ada L #3 has its only seat. Chess ranks Ada L #3 1st, and doesn't list Ada L #1.
    Ada L #1 has no choices left, and gets no place.
    Chess ends with Ada L #3, who is ahead of Ada L #1 there.

    """
  expect_output(school, "story school 'Ada Lee'", expected)
  expect_output(school, "story school 'ada l #1'", expected)
  with_school(school, () => {
    expect run_command("replay school 'Ada L #3'").stdout.contains("Ada L #3 gets Chess")
  })

  message = `"Ada L" is short for Ada Lee and Ada Lindqvist, so give the full name`
  expect_mistake(school, "{each("story", "replay")} school 'Ada L'", message)
}

test "with short names, nothing that's published has a surname" with scenarios {
  school = """
    title: Spring Term Clubs
    lottery: spring 2027
    club Chess Club, 1 seats: Ben Okafor
    club Creative Writing, 1 seats:
    applicant Ada Lindqvist: Chess Club, Creative Writing
    applicant Ben Okafor: Chess Club
    applicant Chloe Nguyen: Creative Writing, Chess Club
    names: short
    """
  saved: List<(Text, Text)> = [
    ("matching.svg", "animate school"),
    ("replay-1-ada-l.svg", "replay school 'Ada Lindqvist'"),
    ("replay-2-ben-o.svg", "replay school 'Ben O'"),
    ("replay-3-chloe-n.svg", "replay school 'chloe n'"),
  ]
  with_school(school, () => {
    expect run_command("publish school site") == CommandResult {}
    page = read_file("site/index.html") else ""
    expect page.contains("Its seed could give away surnames")
    var everything = copy page
    for (name, command) in saved {
      picture = run_command(command).stdout
      expect page.contains("href=\"./{name}\"") and read_file("site/{name}") == picture
      everything += picture
    }

    for surname in ["lindqvist", "okafor", "nguyen"] {
      expect not everything.lower_ascii().contains(surname)
    }
  })
}

test "with short names, the page has the draw but not the seed" with scenarios {
  school = """
    names: short
    title: Spring clubs
    lottery: 46215 33164 52612 14453
    club Chess, 1 seat:
    club Art, 1 seat:
    applicant Ada Lindqvist: Chess, Art
    applicant Ben Okafor: Chess, Art
    applicant Chloe Nguyen: Art
    """
  note = """
    <h2>Lottery</h2>
    <p>One draw breaks the ties at every club. Its seed could give away surnames, so ask the school if you'd like to check it.</p>
    """
  with_school(school, () => {
    expect run_command("publish school site") == CommandResult {}
    page = read_file("site/index.html") else ""
    expect not page.contains("46215")
    (_, some(section)) = page.cut_text(note) else panic("the page has the note")
    printed = run_command("lottery school").stdout.lines()
    expect printed.size == 4 and printed[0] == "Lottery: 46215 33164 52612 14453"
    expect section.contains(printed[1..].map(line => "<li>{line}</li>\n").join(""))
  })
}

test "publish leaves a folder that's in use as it was" with scenarios {
  with_school(small, () => {
    write_file("empty", "")
    expect run_command("publish school site").exit_code == 0
    before = read_file("site/matching.svg")
    expect run_command("publish empty site")
      == CommandResult { exit_code: 3, stderr: "spots: \"site\": the folder isn't empty\n" }
    expect read_file("site/matching.svg") == before
  })
}

test "two runs into one folder don't mix their files" with scenarios {
  with_school(small, () => {
    write_file("empty", "")
    check_concurrent("publish school site", "publish empty site")
  })
}

// What the organizer does to the folder while a run is paused.
type Meddling =
  | delete
  | delete_and_publish
  | move_and_publish
  | empty
  | remove_one
  | copy_over
  | add_another

fn files_in(folder: Path) -> Map<Text, Text> {
  entries = io.list_names(folder) catch io.Error { reason: :missing, .. } { [] }
  Map.of(entries, name => (name, io.read_text("{folder}/{name}")))
}

// The other run's files have the same names and sizes, and differ only in their title.
fn meddle(meddling: Meddling) {
  if not io.exists("site") { return }
  match meddling {
    :delete | :delete_and_publish => io.remove_tree("site")
    :move_and_publish => io.rename("site", "moved")
    :empty => for name in io.list_names("site") { io.remove("site/{name}") }
    :remove_one => io.remove("site/replay-1-ada.svg")
    :copy_over => io.copy_file("theirs/replay-1-ada.svg", "site/replay-1-ada.svg")
    :add_another => io.copy_file("theirs/replay-1-ada.svg", "site/replay-4-ada.svg")
  }

  if meddling is :delete_and_publish | :move_and_publish {
    expect run_command("publish other site") == CommandResult {}
  }
}

const most_file_operations = 130

test "whatever is done to its folder, and when, publish makes a whole site or no page"
    with scenarios {
  with_school(small, () => {
    write_file("other", small.replace("Spring", "Summer"))
    expect run_command("publish school ours").exit_code == 0
    expect run_command("publish other theirs").exit_code == 0
    (ours, theirs) = (files_in("ours"), files_in("theirs"))
    (meddling, operation) = (each(Meddling.all), each(1..=most_file_operations))
    (first, seen) = sim.pause_at_file_operation(
      operation,
      1m,
      () => run_command("publish school site"),
      _ => {
        before = files_in("site")
        meddle(meddling)
        (before, files_in("site"))
      },
    )

    if operation == most_file_operations { expect seen is none }  // So none was left out.
    (before, meddled) = seen else return
    after = files_in("site")
    if meddled == theirs { expect after == theirs }
    if first.exit_code == 0 {
      // Nothing can be done about what happens to a site once it's finished.
      expect after == ours or before == ours
    } else {
      expect first.exit_code == 3 and (after == theirs or not after.has("index.html"))
    }
  })
}

test "whatever fails, a folder that has the page has every picture" with scenarios {
  with_school(small, () => {
    exit_code = simulate(() => run_command("publish school site").exit_code)
    has_page = read_file("site/index.html") is not none
    expect has_page or exit_code != 0
    for (name, _) in pictures {
      if has_page {
        expect (read_file("site/{name}") else "").ends_with("</svg>\n")
      }
    }
  })
}

test "each kind of failure has its exit code" with scenarios {
  expect_mistake("\napplicant Ada: Go", "result school", `line 2: there is no club named "Go"`)
  with_school(small, () => {
    expect run_command("result x")
      == CommandResult { exit_code: 2, stderr: "spots: \"x\": no such file or folder\n" }
    expect run_command("").exit_code == 2
    expect run_command("--help").stdout.contains("usage")
  })
}

test "a reader that goes away ends the tool with 141" with scenarios {
  with_school(small, () => {
    process = start_command("result school")
    process.close_output()
    expect process.wait_for_exit(1m) == 141
  })
}
