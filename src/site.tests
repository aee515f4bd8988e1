import ./lottery
import ./matching
import ./roster { Roster }
import ./samples

// The text inside each of these elements, in order.
fn contents(page: Str, tag: Str) -> List<Text> {
  page.split_text("<{tag}>")
    .list()[1..]
    .map(part => part.cut_text("</{tag}>").0.replace("&#39;", "'"))
}

test "the note on tickets is only there if names are in full" {
  wants_short_names = each(false, true)
  roster = Roster {
    title: "",
    applicants: [],
    clubs: [],
    lottery: lottery.draw("7", []),
    wants_short_names,
  }

  school = roster.for_display()
  expect index(school, matching.run(school)).contains("A child's ticket is") != wants_short_names
}

test "the page has the outcome, the draw, and each applicant's own place, replay and story" (
  seed: u32,
) {
  school = samples.busy_school(seed)
  run = matching.run(school)
  page = index(school, run)
  report = summary.report(school, run).lines()
  expect "{contents(page, "h2")[0]}." == report[1]
  (headings, items) = (contents(page, "h2"), contents(page, "li"))
  expect items[..school.clubs.size + 1].join("\n") == report[3..4 + school.clubs.size].join("\n")
  draw = (headings[2..] + items[school.clubs.size + 1..]).map(line => "{line}\n").join("")
  expect draw == (school.lottery.map(drawn => summary.lottery_report(school, drawn)) else "")
  sections = contents(page, "details")
  expect sections.size == school.applicants.size
  for who, section in sections {
    [heading] = contents(section, "summary") else panic("a section has one heading")
    expect heading.replace("<b>", "").replace("</b>", "") == report[5 + school.clubs.size + who]
    paragraphs = contents(section, "p")
    expect paragraphs[0] == "<a href=\"./replay-{who + 1}-a{who}.svg\">Watch A{who}'s replay</a>"
    expect paragraphs[1..].join("\n") + "\n" == story.tell(school, run, who).text()
  }
}
