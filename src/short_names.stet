// What children are called if the file says "names: short".
import unicode
import ./names

// Whom a name stands for. `other` is a group, or more than one child.
type Meaning = child(Size) | other

// Each child's short name. One that could be taken for another child or for a group is followed by
// the child's position, as in "Ada L #3", which gives away no more of a surname.
pub fn distinct(full_names: [Text], groups: [Text]) -> List<Text> {
  var shown = full_names.map(name => shorten(name)), meanings = Map<Text, Meaning>()
  for group in groups { meanings[names.key(group)] = :other }
  for at, name in full_names {
    for key in [names.key(name), names.key(shown[at])] {
      if meanings.get_or_insert(key, :child(at)) != :child(at) { meanings[key] = :other }
    }
  }

  for at in 0..shown.size {
    // Someone's real name may look just like a numbered one, and then the number is repeated.
    while meanings.get_or_insert(names.key(shown[at]), :child(at)) != :child(at) {
      shown[at] += " #{at + 1}"
    }
  }

  shown
}

// The first word, and the initial of the last.
pub fn shorten(name: Str) -> Text {
  [first, .., last] = unicode.words(name).filter(word => not names.is_blank(word)) else return name
  "{first} {initial(last)}"
}

// The invisible characters go first, since one can keep a letter and its accent apart.
fn initial(word: Str) -> Text {
  visible = names.visible(word)
  unicode.graphemes(visible).first_where(grapheme => grapheme.char_list().any(unicode.is_letter))
    else unicode.first_graphemes(visible, 1)
}
