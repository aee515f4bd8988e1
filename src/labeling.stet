// The names on signs and tags, where there isn't always room for all of a name.
import markup
import ./abridging
import ./direction
import ./lettering { Style }
import ./names

pub type Label = List<Text>  // its lines

// The room that a label has.
pub data Space { style: Style, width: Int, has_two_lines: Bool = false }

// As much of the text's start as there's room for.
fn Space.cut(self, text: Str) -> Label {
  if not @has_two_lines { return [@style.cut(text, @width)] }
  lines = @style.wrap(text, @width)
  first = @style.cut(lines[0], @width)
  if lines.size == 1 { [first] } else { [first, @style.cut(lines[1..].join(" "), @width)] }
}

pub fn Space.holds(self, text: Str) -> Bool { @cut(text).join(" ") == text }

// The first line's baseline is at y.
pub fn Space.draw(self, label: Label, x: Int, y: Int) -> Html {
  Html.join(
    List.filled_by(label.size, at => @style.line(label[at], x, y + at * @style.size, @width))
  )
}

// Two labels are alike if they have the same look. SVG can't hold U+FFFE or U+FFFF, so each of them
// is drawn as U+FFFD.
fn look(label: Label) -> Text {
  drawn = label.join(" ").replace("\u{fffe}", "\u{fffd}").replace("\u{ffff}", "\u{fffd}")
  names.key(drawn).replace(" …", "…")
}

// The groups of two or more members that share a look.
fn alike(members: [Size], look_of: fn(Size) -> Text) -> List<List<Size>> {
  members.group_by(look_of).values().filter(group => group.size > 1)
}

// Gives each name a label that fits its own space, and is unlike all the others.
pub fn distinct(full_names: [Text], spaces: [Space]) -> List<Label> {
  require full_names.size == spaces.size

  var labels = List.filled_by(spaces.size, at => spaces[at].cut(full_names[at]))
  groups = unclear_groups(full_names, spaces, labels)

  // These are all fitted to one space, so that two can't differ just by where they're cut.
  narrowest = groups.flat_map(group => group).min_by(at => spaces[at].width) else return labels
  space = spaces[narrowest]
  left_over = tell_apart(edit labels, full_names, groups, space)
  var taken = Set<Text>()
  for at, label in labels {
    if not left_over.has(at) { _ = taken.add(look(label)) }
  }

  for at in left_over {
    labels[at] = space.numbered(full_names[at], " #{at + 1}")

    // Someone's name may look just like that, but no name has a colon.
    if taken.has(look(labels[at])) { labels[at] = space.numbered(full_names[at], " : #{at + 1}") }
    _ = taken.add(look(labels[at]))
  }

  if taken.size != labels.size { panic("two labels are alike") }
  labels
}

// The names whose labels are alike. Those in spaces of two widths also count if even the wider one
// would cut them alike, since "Drama…" and "Dram…" don't say which is which.
fn unclear_groups(full_names: [Text], spaces: [Space], labels: [Label]) -> List<List<Size>> {
  everyone: List<Size> = List.filled_by(labels.size, at => at)
  var groups = alike(everyone, at => look(labels[at]))
  for width, owners in everyone.group_by(at => spaces[at].width) {
    narrower = everyone.filter(at => spaces[at].width < width)
    if narrower.is_empty() { continue }
    for group in alike(owners + narrower, at => look(spaces[owners[0]].cut(full_names[at]))) {
      if group.any(at => spaces[at].width == width) { groups.push(group) }
    }
  }

  groups
}

// Changes the labels in each group to show how they differ. A new label may be like some other one,
// and then it has to show that difference too. Returns the names for which that can't fit.
fn tell_apart(
  edit labels: List<Label>,
  full_names: [Text],
  unclear: [List<Size>],
  space: Space,
) -> Set<Size> {
  var telling = Map.of(unclear.flat_map(group => group), at => (at, Set<Size>()))
  var groups = copy unclear, left_over = Set<Size>()
  everyone: List<Size> = List.filled_by(labels.size, at => at)
  while not groups.is_empty() {
    var has_grown = Set<Size>()
    for group in groups {
      spelled = group.map(at => abridging.letters_of(full_names[at]))
      for member, differences in abridging.differences(spelled) {
        edit letters = telling.get(group[member]) else continue
        for letter in differences {
          if letters.add(letter) { _ = has_grown.add(group[member]) }
        }
      }
    }

    // The loop ends, since a name that has no new difference to show is left over.
    for at in Set.of(groups.flat_map(group => group)) {
      letters = telling.get(at) else continue  // A label that was clear stays as it is.
      if has_grown.has(at) and space.abridged(full_names[at], letters.keys()) is some(label) {
        labels[at] = label
      } else {
        _ = left_over.add(at)
      }
    }

    groups = alike(everyone.filter(at => not left_over.has(at)), at => look(labels[at]))
  }

  left_over
}

fn Space.abridged(self, name: Str, telling: [Size]) -> Label? {
  text = try abridging.keeping(abridging.letters_of(name), telling, draft => @holds(draft))
  @cut(direction.closed(text))
}

fn Space.numbered(self, name: Str, ending: Str) -> Label {
  text = abridging.start_before(abridging.letters_of(name), ending, draft => @holds(draft))
    else panic("a sign or a tag has room for a position")
  (start, some(number)) = text.cut_last('#') else panic("the ending has a number")
  @cut("{direction.closed(start)}#{number}")
}
