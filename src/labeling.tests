import ./art
import ./signage

fn tags(full_names: [Text]) -> List<Text> {
  labels = label_all(full_names, List.filled(full_names.size, art.tag_space))
  labels.map(lines => lines.join(" / "))
}

fn signs(clubs: [(Text, Size)], plot_cells: Int = 4) -> List<Text> {
  spaces = clubs.map(((_, seats)) => signage.label_space(plot_cells, seats))
  label_all(clubs.map(((name, _)) => name), spaces).map(lines => lines[0])
}

test "tags that would be alike keep what tells them apart, and others stay as they are" {
  expect tags([
    "Isabella Fernandez Garcia",
    "Ada",
    "Isabella Fernandez Lopez",
    "Muhammad Abdullah Khan",
  ]) == ["Isabella / Fern… Garcia", "Ada", "Isabella / Fern… Lopez", "Muhammad / Abdullah K…"]
}

test "signs that are only cut in different places are told apart too" {
  expect signs([
    ("Creative Writing and Drama (Monday)", 1),
    ("Creative Writing and Drama (Tuesday)", 12),
  ]) == ["Creative Writing a… (Monday)", "Creative Writing… (Tuesday)"]
}

// The small f is narrower, so the narrower sign would cut the two names in different places.
test "that's so even if their case differs" {
  rest = "Garcia {"龙".repeat(19)}虎"
  clubs: List<(Text, Size)> = [("AFernandez {rest} 2", 5), ("Afernandez {rest} 1", 1)]
  found = signs(clubs, plot_cells: 5)
  expect found[0].ends_with("… 2") and found[1].ends_with("… 1")
}

test "a new label that's like another one shows that difference too" {
  clubs: List<Text> = ["Drama (Monday)", "Drama (Tuesday)", "Poetry (Monday)", "Poetry (Tuesday)"]
  expect signs(clubs.map(club => ("Creative Writing and {club}", 1))) == [
    "Creative Writ… Drama (Monday)",
    "Creative Wri… Drama (Tuesday)",
    "Creative Writ… Poetry (Monday)",
    "Creative Wri… Poetry (Tuesday)",
  ]
}

// Each name differs from all the later ones in its own word, so the last ones differ in many.
fn crowd() -> List<Text> {
  List.filled_by(12, at => "Isabella Fernandez {"Maria ".repeat(at)}Wanda")
}

test "a tag ends with its position if its differences can't fit" {
  found = tags(crowd())
  expect found[0] == "Isabella / Fer… Wanda" and found[1] == "Isabella… / Maria Wanda"
  expect found[8] == "Isabella / Fernand… #9" and found[11] == "Isabella / Fernan… #12"
}

test "a name that looks like a numbered tag keeps its own" {
  found = tags(crowd() + ["Isabella Fernan… #12"])
  expect found[11] == "Isabella / Ferna… : #12" and found[12] == "Isabella / Fernan… #12"
}

test "names that differ only in what a picture can't hold are numbered" {
  expect tags(["A\u{fffe}", "A\u{ffff}"]) == ["A\u{fffe} #1", "A\u{ffff} #2"]
}
