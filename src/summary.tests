import ./matching
import ./samples

test "the report has the outcome of a textbook run" (seed: u32) {
  school = samples.busy_school(seed)
  rounds = samples.model_rounds(school)
  benches = rounds[rounds.size - 1]
  lines = report(school, matching.run(school)).lines().map(line => "{line}")
  [heading, by_club, by_applicant] =
    lines.split_where(line => line.is_empty()) else panic("a report has three parts")
  expect heading == ["Sample", "Settled after {(rounds.size - 1).with_noun("round", "rounds")}."]
  expect by_club.size == benches.size + 1 and by_applicant.size == school.applicants.size
  for at, club in school.clubs {
    (label, names) = by_club[at].cut(':')
    expect label == "C{at} ({benches[at].size} of {club.capacity.with_noun("seat", "seats")})"
    expect applicants_in(names else "") == benches[at].sorted()
  }

  var unplaced = List<Int>()
  for who, applicant in school.applicants {
    if applicant.choices.find_where(club => benches[club].has(who)) is some(choice) {
      nth = ["1st", "2nd", "3rd", "4th", "5th", "6th"][choice]
      expect by_applicant[who] == "A{who}: C{applicant.choices[choice]}, {nth} choice"
    } else {
      expect by_applicant[who] == "A{who}: no place"
      unplaced.push(who)
    }
  }

  expect applicants_in(by_club[benches.size].trim_prefix("Without a place:")) == unplaced
}

// The numbers in a series of names such as "A7, A2 and A5", in order.
fn applicants_in(series: Str) -> List<Int> {
  if series == " nobody" { return [] }
  names = series.replace(" and", ",")
  names.split(',').map(name => name.trim_prefix(" A").to_int() else panic("not a name")).sorted()
}
