// Small pieces of English.
import ./wording

// Names a position that's counted from 0, so 0 is "1st".
pub fn ordinal(position: Int) -> Text {
  claim if position >= 0 { result == wording.nth(position) }

  number = position + 1
  suffix = match number % 10 {
    _ if 11 <= number % 100 <= 13 => "th"
    1 => "st"
    2 => "nd"
    3 => "rd"
    else => "th"
  }

  "{number}{suffix}"
}

// Joins names as a sentence would.
pub fn series(names: [Text]) -> Text {
  claim result == wording.in_series(names)

  last = names.last() else return "nobody"
  if names.size == 1 { last } else { "{names[..names.size - 1].join(", ")} and {last}" }
}

expect [0, 1, 2, 3, 10, 11, 12, 20, 110].map(ordinal).join(" ")
  == "1st 2nd 3rd 4th 11th 12th 13th 21st 111th"

expect series([]) == "nobody" and series(["A"]) == "A" and series(["A", "B", "C"]) == "A, B and C"
