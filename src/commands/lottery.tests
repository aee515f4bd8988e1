// The draw, as `lottery` prints it and as the page explains it.
import server/scenarios { CommandResult, read_file, run_command }
import ../main { expect_mistake, expect_output, with_school }

test "lottery prints the seed and the draw, with names as they're shown elsewhere" with scenarios {
  school = """
    applicant ADA   Lee:
    applicant Zoë:
    applicant Mat\u{ad}eo:
    Lottery:   Spring   2027: dice 4152\u{20}
    applicant مريم\u{200e}:
    applicant Ben:
    """
  expected = """
    Lottery: Spring 2027: dice 4152
    1st: ADA Lee
    2nd: Ben
    3rd: Zoë
    4th: مريم\u{200e}
    5th: Mat\u{ad}eo

    """
  expect_output(school, "lottery school", expected)
}

test "lottery needs a lottery, but no applicants" with scenarios {
  school = "club Chess, 1 seat: Year 6\ngroup Year 6: Ada\napplicant Ada: Chess\n"
  expect_mistake(school, "lottery school", "this file has no lottery")
  expect_output("lottery: 7", "lottery school", "Lottery: 7\n")
}

const many_languages = """
  lottery: spring 2027
  applicant Sam O’Neil:
  applicant Νίκος:
  applicant Ben:
  applicant Jonas Weiß:
  applicant İpek:
  applicant Işık:
  applicant Ada Lee:
  """

test "a ticket is made with a straight apostrophe" with scenarios {
  expected = """
    Lottery: spring 2027
    1st: Işık
    2nd: Ben
    3rd: Sam O’Neil
    4th: Νίκος
    5th: Jonas Weiß
    6th: Ada Lee
    7th: İpek

    """
  expect_output(many_languages, "lottery school", expected)
}

test "a page that gives the seed says how to write Weiß, Νίκος, Işık and İpek" with scenarios {
  with_school(many_languages, () => {
    expect run_command("publish school site") == CommandResult {}
    page = read_file("site/index.html") else ""
    expect page.contains("<h2>Lottery: spring 2027</h2>") and page.contains("<li>4th: Νίκος</li>")
    expect page.contains("ß as ss, ς as σ, I as i, and İ as i followed by U+0307")
  })
}
