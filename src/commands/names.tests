// When two names are the same, and how one is shown.
import server/scenarios { CommandResult, read_file, run_command }
import ../main { expect_mistake, expect_output, with_school }

test "an invisible character doesn't make a new name" with scenarios {
  (lines, message) = each(
    (
      "club Art, 1 seat:\napplicant Ada: Chess\napplicant Ada\u{200b}: Art",
      "line 4: the applicant \"Ada\u{200b}\" is already on line 3",
    ),
    ("applicant Ada: Chess, Chess\u{200d}", "line 2: \"Chess\u{200d}\" is in this list twice"),
    ("applicant \u{200b} \u{2060}: Chess", "line 2: a name is missing"),
  )
  expect_mistake("club Chess, 1 seat:\n{lines}\n", "result school", message)
}

test "a name is found whatever is hidden in it, and is shown as it was defined" with scenarios {
  school = """
    club Chess, 1 seat: ada \u{200b} lee\u{2060}, Zoë
    club Art, 2 seats:
    applicant Zoe: Che\u{ad}ss, Art
    applicant Zoë: Chess, \u{feff}Art
    applicant Ada Lee\u{200f}: Chess
    applicant Mat\u{ad}eo: Art
    """
  expected = """
    Who gets which spot
    Settled after 2 rounds.

    Chess (1 of 1 seat): Ada Lee
    Art (2 of 2 seats): Zoë and Zoe
    Without a place: Mat\u{ad}eo

    Zoe: Art, 2nd choice
    Zoë: Art, 2nd choice
    Ada Lee: Chess, 1st choice
    Mat\u{ad}eo: no place

    """
  with_school(school, () => {
    expect run_command("result school") == CommandResult { stdout: expected }
    expect run_command("story school mateo").stdout.starts_with("Mat\u{ad}eo asks for Art.")
    expect run_command("story school '\u{202a}ada \u{200b} lee\u{202c}'").stdout
      .starts_with("Ada Lee asks for Chess.")
  })
}

test "a curly apostrophe doesn't make a new name" with scenarios {
  school = """
    club Chess, 1 seat:
    club Art, 1 seat:
    applicant Sam O'Neil: Chess
    applicant Sam O’Neil: Art
    """
  expect_mistake(school, "result school", `line 4: the applicant "Sam O’Neil" is already on line 3`)
}

test "a name is found with any apostrophe, and is shown as it was defined" with scenarios {
  school = """
    group St Anne’s: Ali 'Umar
    club Kids’ Choir, 1 seat: Sam O'Neil, St Anne's
    club Art, 1 seat:
    applicant Ali ‘Umar: Kids' Choir, Art
    applicant Sam O’Neil: Kids' Choir
    """
  expected = """
    Ali ‘Umar asks for Kids’ Choir, then Art.
    Round 1: Ali ‘Umar tries Kids’ Choir (1st choice) and is refused, since Sam O’Neil has its only seat. Kids’ Choir ranks Sam O’Neil 1st and Ali ‘Umar 2nd (St Anne’s).
    Round 2: Ali ‘Umar tries Art (2nd choice). It has a free seat, and holds it for Ali ‘Umar.
    Ali ‘Umar gets Art (2nd choice).
    Kids’ Choir ends with Sam O’Neil, who is ahead of Ali ‘Umar there.

    """
  expect_output(school, "story school 'ali ’umar'", expected)
}

// These are as they're printed, each with its mark.
const sara = "سارة\u{200e}"
const maryam = "مريم\u{200e}"
const chess = "שחמט\u{200e}"

// Without the left-to-right marks, a browser draws "refuses Sara: Maryam has" with the two names
// swapped, and puts the 2 of "2nd" before the name.
test "right-to-left names keep their places in a sentence" with scenarios {
  with_school("club Art, 1 seat: مريم, سارة\napplicant سارة: Art\napplicant مريم: Art", () => {
    expect run_command("animate school").stdout.contains("refuses {sara}: {maryam}")
    expect run_command("replay school سارة").stdout.contains("ranks {sara} 2nd")
    expect run_command("publish school site") == CommandResult {}
    expect (read_file("site/index.html") else "").contains("and {sara} 2nd")
    expect run_command("story school سارة").stdout.contains("and {sara} 2nd")
  })
}

test "a printed story marks each right-to-left name" with scenarios {
  school = """
    club Art, 1 seats: مريم, سارة
    club Gym, 0 seats:
    applicant سارة: Art
    applicant مريم: Gym, Art
    """
  expected = """
    {sara} asks for Art.
    Round 1: {sara} tries Art (1st choice). It has a free seat, and holds it for {sara}.
    Round 2: Art has no free seat left for {maryam}, and bumps {sara}. {maryam} takes the seat. Art ranks {maryam} 1st and {sara} 2nd.
    {sara} has no choices left, and gets no place.
    Art ends with {maryam}, who is ahead of {sara} there.

    """
  expect_output(school, "story school {sara}", expected)
  expect_mistake(school, "story school שחמט", `there is no applicant named "שחמט"`)
}

test "a result has one mark after each such name, even if it was pasted with one" with scenarios {
  school = """
    club {chess}, 2 seats: {maryam}, سارة
    applicant Ben: שחמט
    applicant {sara}: {chess}
    applicant مريم: שחמט
    """
  expected = """
    Who gets which spot
    Settled after 1 round.

    {chess} (2 of 2 seats): {maryam} and {sara}
    Without a place: Ben

    Ben: no place
    {sara}: {chess}, 1st choice
    {maryam}: {chess}, 1st choice

    """
  expect_output(school, "result school", expected)
}
