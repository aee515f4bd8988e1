// The names on signs and tags, where there isn't always room for all of a name.
import markup
import ./abridging
import ./direction
import ./lettering { Style }
import ./names

pub type Label = List<Text>  // its lines

// The room that a label has.
pub data Space { style: Style, width: Int, has_two_lines: Bool = false }

// As much of the text's start as there's room for.
fn Space.cut(self, text: Str) -> Label {
  if not @has_two_lines { return [@style.cut(text, @width)] }
  lines = @style.wrap(text, @width)
  first = @style.cut(lines[0], @width)
  if lines.size == 1 { [first] } else { [first, @style.cut(lines[1..].join(" "), @width)] }
}

pub fn Space.holds(self, text: Str) -> Bool { @cut(text).join(" ") == text }

// The first line's baseline is at y.
pub fn Space.draw(self, label: Label, x: Int, y: Int) -> Html {
  var lines: Html = ""
  for at, line in label {
    lines.add(@style.line(line, x, y + at * @style.size, @width))
  }

  lines
}

// Two labels are alike if they have the same look. SVG can't hold U+FFFE or U+FFFF, so each of them
// is drawn as U+FFFD.
fn look(label: Label) -> Text {
  drawn = label.join(" ").replace("\u{fffe}", "\u{fffd}").replace("\u{ffff}", "\u{fffd}")
  names.key(drawn).replace(" …", "…")
}

// A name, and its label so far.
data Draft { name: Str, space: Space, label: Label, state: State = :clear }

type State =
  | clear               // Cut short, it's like no other, so its label never changes.
  | unclear(Set<Size>)  // Its label has to keep these letters, which tell it from other names.
  | needs_number        // No label that fits can tell it from the others.

// Gives each name a label that fits its own space, and is unlike all the others.
pub fn label_all(full_names: [Text], spaces: [Space]) -> List<Label> {
  require full_names.size == spaces.size

  var drafts = List.filled_by(spaces.size, at => {
    Draft { name: full_names[at], space: spaces[at], label: spaces[at].cut(full_names[at]) }
  })

  // The unclear names are all fitted to one space, so that two can't differ just by where they're
  // cut.
  groups = unclear_groups(drafts)
  if groups.flat_map(group => group).min_by(at => spaces[at].width) is some(narrowest) {
    tell_apart(edit drafts, groups, spaces[narrowest])
    number_the_rest(edit drafts, spaces[narrowest])
  }

  var labels = List<Label>()
  for draft in take drafts { labels.push(take draft.label) }
  labels
}

// The groups of two or more members that share a look.
fn alike(members: [Size], look_of: fn(Size) -> Text) -> List<List<Size>> {
  var groups = members.group_by(look_of)
  groups.retain((_, group) => group.size > 1)
  groups.values()
}

// The names whose labels are alike, of those that aren't waiting for a number.
fn alike_labels(drafts: [Draft]) -> List<List<Size>> {
  everyone: List<Size> = List.filled_by(drafts.size, at => at)
  alike(everyone.filter(at => drafts[at].state is not :needs_number), at => look(drafts[at].label))
}

// The names that are alike once they're cut short. Those in spaces of two widths also count if even
// the wider one would cut them alike, since "Drama…" and "Dram…" don't say which is which.
fn unclear_groups(drafts: [Draft]) -> List<List<Size>> {
  var groups = alike_labels(drafts)
  everyone: List<Size> = List.filled_by(drafts.size, at => at)
  for width, owners in everyone.group_by(at => drafts[at].space.width) {
    narrower = everyone.filter(at => drafts[at].space.width < width)
    if narrower.is_empty() { continue }
    wider = drafts[owners[0]].space
    for group in alike(owners + narrower, at => look(wider.cut(drafts[at].name))) {
      if group.any(at => drafts[at].space.width == width) { groups.push(group) }
    }
  }

  groups
}

// Changes the labels in each group to show how they differ. A new label may be like some other one,
// and then it has to show that difference too. The loop ends, since a name that has no new
// difference to show drops out.
fn tell_apart(edit drafts: List<Draft>, unclear: [List<Size>], space: Space) {
  for at in unclear.flat_map(group => group) { drafts[at].state = :unclear(Set()) }
  var groups = copy unclear
  while not groups.is_empty() {
    for at, letters in differences(drafts, groups) { drafts[at].show(letters, space) }
    groups = alike_labels(drafts)
  }
}

// For each name in these groups, the letters at which it first differs from the others in them.
fn differences(drafts: [Draft], groups: [List<Size>]) -> Map<Size, List<Size>> {
  var found = Map<Size, List<Size>>()
  for group in groups {
    spelled = group.map(at => abridging.letters_of(drafts[at].name))
    for member, letters in abridging.differences(spelled) {
      found.get_or_insert(group[member], []).extend(letters)
    }
  }

  found
}

// Has an unclear label keep these letters too. If none is new, or they don't fit, it needs a
// number.
fn Draft.show(edit self, letters: [Size], space: Space) {
  :unclear(shown) = @state else return
  telling = shown.union(Set.of(letters))
  if telling.size > shown.size and space.abridged(@name, telling.keys()) is some(label) {
    @label = label
    @state = :unclear(telling)
  } else {
    @state = :needs_number
  }
}

// Ends each label that needs a number with its name's position, and checks that no two are alike.
fn number_the_rest(edit drafts: List<Draft>, space: Space) {
  var taken = Set<Text>()
  for draft in drafts {
    if draft.state is not :needs_number { _ = taken.add(look(draft.label)) }
  }

  for at, edit draft in drafts {
    if draft.state is not :needs_number { continue }
    draft.label = space.numbered(draft.name, " ", at + 1)

    // Someone's name may look just like that, but no name has a colon.
    if taken.has(look(draft.label)) { draft.label = space.numbered(draft.name, " : ", at + 1) }
    _ = taken.add(look(draft.label))
  }

  if taken.size != drafts.size { panic("two labels are alike") }
}

fn Space.abridged(self, name: Str, telling: [Size]) -> Label? {
  text = try abridging.keeping(abridging.letters_of(name), telling, attempt => @holds(attempt))
  @cut(direction.closed(text))
}

// As much of the name's start as fits before the separator and the number.
fn Space.numbered(self, name: Str, separator: Str, number: Int) -> Label {
  letters = abridging.letters_of(name)
  start = abridging.start_before(letters, separator, attempt => @holds("{attempt}#{number}"))
    else panic("a sign or a tag has room for a position")
  @cut("{direction.closed(start)}#{number}")
}
