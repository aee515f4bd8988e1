// How much room text takes in Arial. arial.txt has the common Latin, Greek and Cyrillic letters and
// the punctuation, and any other character is estimated.
import unicode

pub const units_per_em = 2048

data Widths { regular: Int, bold: Int }

const table_text: Str = embed "arial.txt"
const known: List<Widths?> = read_table(table_text)  // by each character's code

fn read_table(text: Str) -> List<Widths?> {
  var found = List<Widths?>()
  for line in text.lines() {
    fields = line.cut('#').0.words().list()
    code = fields.first() else continue
    found.grow_to(code.parse_digits(16) else panic("a line starts with a code"), none)
    for pair in fields[1..] {
      [some(regular), some(bold)] =
        pair.split('/').map(number => number.to_int()) else panic("a character has two widths")
      found.push(Widths { regular, bold })
    }
  }

  found
}

fn look_up(char: Char) -> Widths? { known.get(Int(char)) else none }

fn estimate(char: Char) -> Widths {
  match unicode.char_width(char) {
    0 => Widths { regular: 0, bold: 0 }
    1 => Widths { regular: 1352, bold: 1460 }
    else => Widths { regular: 2253, bold: 2433 }
  }
}

fn is_latin_greek_or_cyrillic(char: Char) -> Bool {
  unicode.script(char) is :latin | :greek | :cyrillic
}

fn Widths.of(self, is_bold: Bool) -> Int {
  if is_bold { @bold } else { @regular }
}

fn char_width(char: Char, is_bold: Bool) -> Int {
  if look_up(char) is some(widths) { return widths.of(is_bold) }
  if unicode.char_width(char) != 1 or not is_latin_greek_or_cyrillic(char) {
    return estimate(char).of(is_bold)
  }

  // A letter such as ễ or Ǆ is about as wide as its parts.
  unicode.nfkd("{char}").char_list().sum(part => (look_up(part) else estimate(part)).of(is_bold))
}

pub fn width(text: Str, is_bold: Bool) -> Int {
  var units = 0
  for char in text.chars { units += char_width(char, is_bold) }
  units
}

// Whether a Latin, Greek or Cyrillic letter, or an accent on one, isn't in the table. A font may
// draw that wider than `width` says, or leave it to another font.
pub fn has_rare_letter(text: Str) -> Bool {
  not text.is_ascii() and unicode.graphemes(text).any(grapheme => {
    chars = grapheme.char_list()
    chars.any(char => look_up(char) is none) and chars.any(is_latin_greek_or_cyrillic)
  })
}

test "a width is Arial's own, or that of a letter's parts, or an estimate" {
  expect width("Wa", false) == 1933 + 1139 and width("Ш", false) == 1877
  expect width("Ш", true) == 2058 and width("Ω…", false) == 1531 + 2048
  expect width("ễǄ", true) == width("eDZ", true) and width("e\u{308}\u{200e}", false) == 1139
  expect width("Ә", false) == width("م", false) and width("李", false) > units_per_em
  expect has_rare_letter(each("Nguyễn", "Әлия", "Zoe\u{308}"))
  expect not has_rare_letter(each("Zoë O’Neil", "ФЁДОР", "Νίκος", "Ada مَريم 李"))
}
