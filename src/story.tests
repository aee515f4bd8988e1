import ./matching
import ./samples { Sketch }
import ./school_file

fn story_of(file: Str, hero: Size) -> Text {
  school = school_file.parse(file).for_display()
  tell(school, matching.run(school), hero).text()
}

const crowded_band = """
  club Art, 1 seat: Ben, Ada
  club Band, 2 seats: Ada
  club Chess, 0 seats:
  applicant Ada: Art, Band
  applicant Ben: Art
  applicant Cy: Band
  applicant Di: Band, Chess
  applicant Ed: Band
  applicant Flo:
  """

test "a refusal, and then a seat that's taken from someone" {
  expect story_of(crowded_band, 0).lines() == [
    "Ada asks for Art, then Band.",
    "Round 1: Ada tries Art (1st choice) and is refused, since Ben has its only seat. Art ranks Ben 1st and Ada 2nd.",
    "Round 2: Ada tries Band (2nd choice). It has no free seat left, but Ada takes the seat from Di. Band ranks Ada 1st, and doesn't list Di.",
    "Ada gets Band (2nd choice).",
    "Art ends with Ben, who is ahead of Ada there.",
  ]
}

test "a bump, and then a club with no seats" {
  expect story_of(crowded_band, 3).lines() == [
    "Di asks for Band, then Chess.",
    "Round 1: Di tries Band (1st choice). It has a free seat, and holds it for Di.",
    "Round 2: Band has no free seat left for Ada, and bumps Di, the lowest of those it held. Ada takes the seat. Band ranks Ada 1st, and doesn't list Di.",
    "Round 3: Di tries Chess (2nd choice) and is refused, since it has no seats.",
    "Di has no choices left, and gets no place.",
    "Band ends with Cy and Ada, both ahead of Di there.",
  ]
}

test "a bump in the round in which a better newcomer takes the last free seat" {
  file = """
    club Art, 0 seats:
    club Chess, 2 seats: Kai, Elena, Mateo
    applicant Mateo: Chess
    applicant Elena: Art, Chess
    applicant Kai: Art, Chess
    """
  expect story_of(file, 0).lines()[2]
    == "Round 2: Chess has no free seat left for Elena, and bumps Mateo, the lowest of those it held. Elena takes the seat. Chess ranks Elena 2nd and Mateo 3rd."
  expect story_of(file, 1).lines()[2]
    == "Round 2: Elena tries Chess (2nd choice). It has no free seat left, but Elena takes the seat from Mateo. Chess ranks Elena 2nd and Mateo 3rd."
}

test "a refusal that sign-up order decides" {
  expect story_of(crowded_band, 4).lines()[1]
    == "Round 1: Ed tries Band (1st choice) and is refused, since Di has the last of its 2 seats. Band lists neither of them, and Di signed up first."
}

expect story_of(crowded_band, 5) == "Flo doesn't ask for any club.\nFlo gets no place.\n"

test "a large club's members are counted" {
  var crowd = "club Art, 7 seats:\n"
  for number in 0..8 { crowd += "applicant P{number}: Art\n" }
  expect story_of(crowd, 7).ends_with("Art ends with 7 others, all ahead of P7 there.\n")
}

fn check_against_textbook(school: School) {
  run = matching.run(school)
  rounds = samples.model_rounds(school)
  for hero, applicant in school.applicants {
    var missed = List<Size>()
    story = tell(school, run, hero)
    for Chapter { event, text } in story.chapters {
      before = rounds[event.round - 1][event.club]
      after = rounds[event.round][event.club]
      expect text.contains("C{event.club}")
      club = school.clubs[event.club]
      if not samples.model_order(school, club).has(hero) {
        groups = club.limit.map(group => "G{group}")
        expect text.ends_with("is refused, since it's only for {words.series(groups)}.")
        expect not story.ending.any(line => line.starts_with("{club.name} "))
        missed.push(event.club)
      } else if text.contains("and bumps A{hero}") {
        expect before.has(hero) and not after.has(hero)
        expect after.any(
          taker => not before.has(taker) and text.contains("A{taker} takes the seat.")
        )
        missed.push(event.club)
      } else if text.contains("is refused") {
        expect not before.has(hero) and not after.has(hero)
        expect text.contains(
          if after.last() is some(last) { "since A{last} has" } else { "no seats" }
        )
        missed.push(event.club)
      } else {
        expect not before.has(hero) and after.has(hero)
        expect text.contains("a free seat")
          or before.any(loser => not after.has(loser) and text.contains("seat from A{loser}."))
      }
    }

    won = applicant.choices.find_where(club => rounds[rounds.size - 1][club].has(hero))
    expect missed == applicant.choices[..won else applicant.choices.size]
  }
}

test "each club that was missed is explained, by naming someone who had the seat" (sketch: Sketch) {
  check_against_textbook(sketch.school())
}

test "a busy school's stories agree with a textbook run" (seed: u32) {
  check_against_textbook(samples.busy_school(seed))
}

// Everyone in a round arrives at once, so a replay only shows a bench as they find it and as they
// leave it. Whatever a chapter says about room has to be so in one of those.
test "what a chapter says about a club's room is what the replay shows" (seed: u32) {
  school = samples.busy_school(seed)
  run = matching.run(school)
  rounds = samples.model_rounds(school)
  for hero in 0..school.applicants.size {
    for Chapter { event, text } in tell(school, run, hero).chapters {
      capacity = school.clubs[event.club].capacity
      starts_full = rounds[event.round - 1][event.club].size == capacity
      ends_full = rounds[event.round][event.club].size == capacity
      phrases: [(Str, Bool)] = [
        ("full", starts_full),
        ("a free seat", not starts_full),
        ("no free seat left", ends_full),
        ("the last of its", ends_full),
        ("its only seat", ends_full and capacity == 1),
        ("no seats", capacity == 0),
        ("only for", not samples.model_order(school, school.clubs[event.club]).has(hero)),
      ]
      expect phrases.any(((phrase, _)) => text.contains(phrase))
      for (phrase, is_so) in phrases { expect is_so or not text.contains(phrase) }
    }
  }
}

test "a story's text has the choices, each chapter with its round, and the ending" (seed: u32) {
  school = samples.busy_school(seed)
  run = matching.run(school)
  for hero, applicant in school.applicants {
    story = tell(school, run, hero)
    opening = "A{hero} asks for {applicant.choices.map(club => "C{club}").join(", then ")}."
    chapters = story.chapters.map(chapter => "Round {chapter.event.round}: {chapter.text}")
    expect story.text() == ([opening] + chapters + story.ending).join("\n") + "\n"
  }
}
