// Shortens a name while keeping the parts that tell it from other names.
import unicode
import ./names

// A name's visible characters. Each word but the first has a space at the front of its first one.
pub type Letters = List<Text>

// How many letters to keep on each side of a difference, if its whole word doesn't fit.
const reaches: List<Int> = [4, 2, 1]

pub fn letters_of(name: Str) -> Letters {
  var letters = List<Text>()
  for word in unicode.words(name) {
    var space = if letters.is_empty() { "" } else { " " }
    for grapheme in unicode.graphemes(word) {
      if not names.is_blank(grapheme) { letters.push(replace(edit space, "") + grapheme) }
    }
  }

  letters
}

// For each name, the letters at which it first differs from each of the others. A name that's the
// start of another differs by ending, so that counts as its last letter.
pub fn differences(group: [Letters]) -> List<List<Size>> {
  var found = List.filled(group.size, List<Size>())
  var pending: List<(List<Size>, Size)> = [(List.filled_by(group.size, member => member), 0)]
  while pending.pop() is some((members, at)) {
    parts = members.group_by(member => {
      group[member].get(at).map(letter => (letter.starts_with(" "), names.key(letter)))
    })

    if parts.size > 1 {
      for member in members { found[member].push(min(at, group[member].size - 1)) }
    }

    for letter, part in parts {
      if letter is not none and part.size > 1 { pending.push((part, at + 1)) }
    }
  }

  found
}

// Keeps the words that have the `telling` letters, or else as much of them as fits, and then as
// much of the name's start as fits.
pub fn keeping(letters: Letters, telling: [Size], fits: fn(Str) -> Bool) -> Text? {
  for reach in [letters.size] + reaches {
    kept = near(letters, telling, reach)
    first = kept.find(true) else panic("there's a telling letter")
    text = start_before(letters[..first], with_gaps(letters[first..], kept[first..]), fits)
    if text is not none { return text }
  }

  none
}

fn starts_word(letters: Letters, at: Size) -> Bool {
  at == 0 or letters[at].starts_with(" ") or letters[at - 1].ends_with("-")
}

// Which letters are within reach of a telling one, in the same word.
fn near(letters: Letters, telling: [Size], reach: Int) -> List<Bool> {
  var kept = List.filled(letters.size, false)
  for at in telling {
    var start = at, end = at + 1
    while at - start < reach and not starts_word(letters, start) { start -= 1 }
    while end - at <= reach and end < letters.size and not starts_word(letters, end) { end += 1 }
    for inside in start..end { kept[inside] = true }
  }

  kept
}

// The first letter is one of those that are kept.
fn with_gaps(letters: [Text], kept: [Bool]) -> Text {
  var text = ""
  for at, letter in letters {
    if at == 0 or kept[at - 1] {
      text += if kept[at] { letter } else { "…" }
    } else if kept[at] {
      text += " {letter.trim_start()}"
    }
  }

  text
}

// Puts as much of the start as fits before the ending, or returns none if the ending doesn't fit.
pub fn start_before(start: [Text], ending: Str, fits: fn(Str) -> Bool) -> Text? {
  whole = start.join("") + ending
  if fits(whole) { return whole }
  if start.is_empty() { return none }
  rest = ending.trim_start()
  var best: Text? = if fits("…{rest}") { "…{rest}" } else { none }
  for count in 1..start.size {
    text = "{start[..count].join("")}… {rest}"
    if not fits(text) { break }
    best = text
  }

  best
}
