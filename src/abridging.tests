fn abridged(group: [Text], most_chars: Int) -> List<Text> {
  spelled = group.map(name => letters_of(name))
  telling = differences(spelled)
  List.filled_by(group.size, at => {
    keeping(spelled[at], telling[at], text => text.char_count() <= most_chars) else "none"
  })
}

test "the word that differs is kept, with as much of the start as fits" {
  expect abridged(["Ann Montgomery-Smith", "Ann Montgomery-Jones of York"], 14)
    == ["Ann Mon… Smith", "Ann Mo… Jones…"]
  expect abridged(["Ann Montgomery Lee", "ann montgomery \u{200b} lee Jr"], 10)
    == ["Ann M… Lee", "ann mo… Jr"]
}

test "a name keeps a word for each of the ways in which it differs" {
  group: List<Text> = ["Drama Mon for Juniors", "Drama Mon for Seniors", "Drama Tue for Juniors"]
  expect abridged(group, 16) == ["Dr… Mon… Juniors", "Dr… Mon… Seniors", "Drama Tue…"]
}

test "a word that's too long is kept around its difference, if even that fits" {
  group: List<Text> = ["abcdefghij1klmnopq", "abcdefghij2klmnopq"]
  expect abridged(group, 14) == ["ab… ghij1klmn…", "ab… ghij2klmn…"]
  expect abridged(group, 5) == ["…j1k…", "…j2k…"]
  expect abridged(group, 2) == ["none", "none"]
}
