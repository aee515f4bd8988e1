import ./matching
import ./school_file

fn replay_of(name: Str) -> Text {
  school = school_file.parse("club Art, 1 seat: Ben, {name}\napplicant {name}: Art\napplicant Ben:")
  replay(school, matching.run(school), 0)
}

test "a replay's sign keeps the rank, however long the name is" {
  expect replay_of("Ada").contains(">1st choice, which ranks Ada 2nd<")
  expect replay_of("Maria Fernanda Lopez")
    .contains(">1st choice, which ranks Maria Fernanda … 2nd<")
  expect replay_of("W".repeat(300)).contains(">1st choice, which ranks … 2nd<")
}
