// What children are called if the file says "names: short".
import unicode
import ./names

// The first word, and the initial of the last.
pub fn shorten(name: Str) -> Text {
  [first, .., last] = unicode.words(name).filter(word => not names.is_blank(word)) else return name
  "{first} {initial(last)}"
}

// The invisible characters go first, since one can keep a letter and its accent apart.
fn initial(word: Str) -> Text {
  visible = names.visible(word)
  unicode.graphemes(visible).first_where(grapheme => grapheme.char_list().any(unicode.is_letter))
    else unicode.first_graphemes(visible, 1)
}
