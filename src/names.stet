// When two names are the same.
import unicode

// Two names are the same if their keys are. Accents count, but case, spacing, the shape of an
// apostrophe and the invisible characters don't. Those go first, since one can keep two spaces, or
// a letter and its accent, apart.
pub fn key(name: Str) -> Text {
  straight = visible(name).replace("‘", "'").replace("’", "'")
  unicode.name_key(unicode.words(straight).join(" "))
}

pub fn visible(text: Str) -> Text {
  var kept = ""
  for char in text.chars {
    if not unicode.is_default_ignorable(char) { kept.push_char(char) }
  }

  kept
}

// Whether the name has nothing that counts.
pub fn is_blank(name: Str) -> Bool {
  name.char_list().all(char => char.is_space() or unicode.is_default_ignorable(char))
}

expect key(" ADA \u{200b} Lee\u{200e}") == key("ada lee") and key("Zoe\u{34f}\u{308}") == key("Zoë")
expect key("Zoe") != key("Zoë") and key("İpek") != key("ipek") and key("Ada Lee") != key("Adalee")
expect key("‘O’Neil") == "'o'neil" and key("O’Neil") != key("ONeil")
