// Keeps names in Arabic, Hebrew and the like from changing places in an English sentence. A browser
// draws backwards whatever lies between two right-to-left letters, or between one and a number, so
// "refuses A: B has" would read as "refuses B :A has".

const left_to_right_mark = "\u{200e}"  // It's invisible, and counts as an English letter.

// These are the ranges that Unicode keeps for such scripts.
fn is_right_to_left(char: Char) -> Bool {
  Int(char) is 0x590..=0x8ff | 0xfb1d..=0xfdff | 0xfe70..=0xfefe | 0x10800..=0x10fff
    | 0x1e800..=0x1efff
}

// Ends the text so that what follows it is drawn to its right.
pub fn closed(text: Str) -> Text {
  claim result == text or result == text + "\u{200e}"

  if text.char_list().any(is_right_to_left) { text + left_to_right_mark } else { text }
}

// Takes out that mark, and the two right-to-left ones that other programs add in the same way.
pub fn without_marks(text: Str) -> Text {
  text.replace(left_to_right_mark, "").replace("\u{200f}", "").replace("\u{61c}", "")
}

expect closed("Zoë 李") == "Zoë 李" and closed("דן 2") == "דן 2\u{200e}"
