// What children are called if the file says "names: short".
import unicode
import ./names

// Whom a name stands for. `other` is a group, or more than one child.
type Meaning = child(Size) | other

// No child is shown by a name that another is shown by or has in full, or by a group's.
pub spec fn is_unambiguous(shown: [Text], full_names: [Text], groups: [Text]) -> Bool {
  every at, name in shown {
    is_nobody_elses(name, at, shown)
      and is_nobody_elses(name, at, full_names)
      and is_no_groups(name, groups)
  }
}

spec fn is_nobody_elses(name: Str, child: Int, children: [Text]) -> Bool {
  every at, other in children { at == child or names.key(other) != names.key(name) }
}

spec fn is_no_groups(name: Str, groups: [Text]) -> Bool {
  every group in groups { names.key(group) != names.key(name) }
}

// Each child's short name. One that could be taken for another child or for a group is followed by
// the child's position, as in "Ada L #3", which gives away no more of a surname.
pub fn distinct(full_names: [Text], groups: [Text]) -> List<Text> {
  claim result.size == full_names.size
  claim is_unambiguous(result, full_names, groups)

  short = full_names.map(name => shorten(name))
  var meanings = meanings_of(short, full_names, groups), shown = List<Text>()
  spec before = meanings
  for at in 0..short.size {
    invariant shown.size == at
    invariant every key, meaning in before { meanings.get(key) == meaning }
    invariant every child, name in shown { meanings.get(names.key(name)) == :child(child) }

    shown.push(reserve(edit meanings, short[at], at))
  }

  shown
}

fn meanings_of(short: [Text], full_names: [Text], groups: [Text]) -> Map<Text, Meaning> {
  claim every group in groups { result.get(names.key(group)) == :other }
  claim every child, name in full_names { is_kept_for(result, names.key(name), child) }

  var meanings = Map<Text, Meaning>()
  for group in groups { meanings[names.key(group)] = :other }
  for at, name in full_names {
    invariant every group in groups { meanings.get(names.key(group)) == :other }
    invariant every child in 0..at { is_kept_for(meanings, names.key(full_names[child]), child) }

    add_meaning(edit meanings, names.key(name), at)
    add_meaning(edit meanings, names.key(short[at]), at)
  }

  meanings
}

// No other child can be given this name.
spec fn is_kept_for(meanings: Map<Text, Meaning>, key: Str, child: Int) -> Bool {
  meanings.get(key) is some(meaning) and if meaning is :child(owner) { owner == child }
}

fn add_meaning(edit meanings: Map<Text, Meaning>, key: Str, child: Size) {
  if meanings.get_or_insert(key, :child(child)) != :child(child) { meanings[key] = :other }
}

// Numbers the name unless it only means this child. Someone's real name may look just like the
// numbered one, and then the number is repeated.
fn reserve(edit meanings: Map<Text, Meaning>, short: Str, child: Size) -> Text {
  claim meanings.get(names.key(result)) == :child(child)
  claim every key, meaning in old meanings { meanings.get(key) == meaning }

  var name: Text = short
  while meanings.get(names.key(name)) is some(meaning) and meaning != :child(child) {
    name += " #{child + 1}"
  }

  meanings[names.key(name)] = :child(child)
  name
}

// The first word, and the initial of the last.
pub fn shorten(name: Str) -> Text {
  [first, .., last] = unicode.words(name).filter(word => not names.is_blank(word)) else return name
  "{first} {initial(last)}"
}

// The invisible characters go first, since one can keep a letter and its accent apart.
fn initial(word: Str) -> Text {
  visible = names.visible(word)
  unicode.graphemes(visible).first_where(grapheme => grapheme.char_list().any(unicode.is_letter))
    else unicode.first_graphemes(visible, 1)
}
