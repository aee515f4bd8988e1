import codec
import random

fn ticket(name: Str) -> Text { codec.hex(lot("spring 2027", name).0) }

test "a ticket is the SHA-256 of the seed, a colon and the name as it's compared" {
  // This is what sha256sum prints for "spring 2027:ada lee".
  expected = "a7edf682df2957cf2509a02cac2cb074c4c6ff8453c4a6403981bd461ac84c4d"
  expect ticket(each("ada lee", "ADA  Lee", "A\u{ad}da \u{200b} Lee\u{200e}")) == expected
  expect ticket("Zoe\u{308}") == ticket("ZOË") and ticket("Zoë") != ticket("Zoe")
  expect ticket("Strauß") == ticket("strauss")
}

fn drawn_names(seed: Str, entrants: [Text]) -> List<Text> {
  draw(seed, entrants).order.map(applicant => entrants[applicant])
}

test "whoever else enters, and in whatever order, children keep their order" (seed: u32) {
  var rng = random.new(seed)
  everyone = List.filled_by(rng.below(40), at => "Child {at}")
  var others = everyone.filter(_ => rng.below(4) > 0)
  rng.shuffle(edit others)
  drawn = drawn_names("{seed}", everyone)
  expect drawn.sorted() == everyone.sorted()
  expect drawn_names("{seed}", others) == drawn.filter(name => others.has(name))
}
