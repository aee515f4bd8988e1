import ./matching
import ./school_file

fn school_of(file: Str) -> School { school_file.parse(file).for_display() }

fn replay_of(name: Str) -> Text {
  school = school_of("club Art, 1 seat: Ben, {name}\napplicant {name}: Art\napplicant Ben:")
  run = matching.run(school)
  replay(school, run, labels_of(school, run), 0)
}

test "a replay's sign keeps the rank, however long the name is" {
  expect replay_of("Ada").contains(">1st choice, which ranks Ada 2nd<")
  expect replay_of("Maria Fernanda Lopez")
    .contains(">1st choice, which ranks Maria Fernanda … 2nd<")
  expect replay_of("W".repeat(300)).contains(">1st choice, which ranks … 2nd<")
}

test "a sign names groups, and a replay's keeps the rank however long the group's name is" {
  (group, detail) = each(
    ("Year 6", "ranks Ada 2nd (Year 6)<"),
    ("Year 6 {"W".repeat(300)}", "ranks Ada 2nd (Year 6 WWWWWWWWW…<"),
  )
  school = school_of(
    "club Art, 1 seat: Ben, {group}\ngroup {group}: Ada\napplicant Ada: Art\napplicant Ben:"
  )
  run = matching.run(school)
  labels = labels_of(school, run)
  expect overview(school, run, labels).contains(">Priority: Ben, Year 6")
  expect replay(school, run, labels, 0).contains(">1st choice, which {detail}")
}

test "a sign shows a limit, and a replay's says that it's closed, however long the names are" {
  long = "W".repeat(300)
  (name, group, limit, detail) = each(
    ("Ada", "Year 6", "Year 5 and Year 6", "is closed to Ada"),
    ("Ada {long}", long, "Year 5 and …", "is closed to Ada …"),
  )
  school = school_of("""
    club Art, 1 seat: {name}
    limit Art: Year 5, {group}
    group Year 5: Ben
    group {group}:
    applicant {name}: Art
    applicant Ben: Art
    """)
  run = matching.run(school)
  labels = labels_of(school, run)
  (closed, open) = (replay(school, run, labels, 0), replay(school, run, labels, 1))
  expect [overview(school, run, labels), closed, open].all(
    svg => svg.contains(">Only for {limit}<")
  )
  expect closed.contains(">1st choice, which {detail}<")
  expect open.contains(">1st choice, which doesn&#39;t list Ben<")
}

test "a sign with no priorities says what breaks its ties" {
  (line, detail) = each(("", "sign-up order"), ("lottery: spring 2027", "lottery"))
  school = school_of("club Art, 1 seat:\n{line}")
  run = matching.run(school)
  expect overview(school, run, labels_of(school, run)).contains(">Priority: {detail}<")
}

// Choir makes every sign of the film wide, but Ada's replay doesn't have Choir.
test "a replay's sign is widened only if it needs that to show the film's label" {
  (club, width) = each(
    ("Art", 256),
    ("Junior Football on Mondays only", 320),
    ("Creative Writing and Drama for Years 7 and 8", 384),
  )
  school = school_of("club Choir, 9 seats:\nclub {club}, 1 seat:\napplicant Ada: {club}")
  run = matching.run(school)
  labels = labels_of(school, run)
  sign = ">{labels.signs[1][0]}</text>"
  expect overview(school, run, labels).contains(sign)
  picture = replay(school, run, labels, 0)
  expect picture.contains(sign) and picture.contains("width='{width}' height='44'")
}
