// The outcome of a run, in words.
import ./lottery { Lottery }
import ./matching { Run }
import ./promises
import ./school { School }
import ./wording
import ./words

pub fn headline(run: Run) -> Text {
  last = run.events.last() else return "Nobody asked for a club"
  "Settled after {last.round.with_noun("round", "rounds")}"
}

pub fn club_line(school: School, run: Run, club: Size) -> Text {
  bench = run.benches[club]
  seats = school.clubs[club].capacity.with_noun("seat", "seats")
  "{school.clubs[club].name} ({bench.size.with_commas()} of {seats}): {school.names_of(bench)}"
}

pub fn unplaced_line(school: School, run: Run) -> Text {
  proved require promises.is_true_run(school, run)
  claim result == wording.true_unplaced_line(school, run)

  var unplaced = List<Size>()
  for applicant in 0..school.applicants.size {
    invariant unplaced == wording.unplaced_below(run, applicant)

    if run.choice_won(school, applicant) is none { unplaced.push(applicant) }
  }

  "Without a place: {school.names_of(unplaced)}"
}

pub fn place_of(school: School, run: Run, applicant: Size) -> Text {
  proved require promises.is_true_run(school, run)
  claim wording.is_true_place(school, run, applicant, result)

  choice = run.choice_won(school, applicant) else return "no place"
  club = school.applicants[applicant].choices[choice]
  "{school.clubs[club].name}, {words.ordinal(choice)} choice"
}

pub fn report(school: School, run: Run) -> Text {
  proved require promises.is_true_run(school, run)

  var text = "{school.title}\n{headline(run)}.\n\n"
  for club in 0..school.clubs.size { text += "{club_line(school, run, club)}\n" }
  text += "{unplaced_line(school, run)}\n\n"
  for at, applicant in school.applicants {
    text += "{applicant.name}: {place_of(school, run, at)}\n"
  }

  text
}

// The draw, from the first child to the last.
pub fn draw_lines(school: School, drawn: Lottery) -> List<Text> {
  claim result.size == drawn.order.size
  claim every position, applicant in drawn.order {
    result[position] == "{wording.nth(position)}: {school.applicants[applicant].name}"
  }

  List.filled_by(drawn.order.size, position => {
    "{words.ordinal(position)}: {school.applicants[drawn.order[position]].name}"
  })
}

pub fn lottery_report(school: School, drawn: Lottery) -> Text {
  var text = "Lottery: {drawn.seed}\n"
  for line in draw_lines(school, drawn) { text += "{line}\n" }
  text
}
