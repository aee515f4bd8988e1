// The names on signs and tags, where there isn't always room for all of a name.
import ./lettering { Style }

pub type Label = List<Text>  // its lines

// The room that a label has.
pub data Space { style: Style, width: Int, has_two_lines: Bool = false }

// As much of the text's start as there's room for.
pub fn Space.cut(self, text: Str) -> Label {
  if not @has_two_lines { return [@style.cut(text, @width)] }
  lines = @style.wrap(text, @width)
  first = @style.cut(lines[0], @width)
  if lines.size == 1 { [first] } else { [first, @style.cut(lines[1..].join(" "), @width)] }
}

pub fn Space.holds(self, text: Str) -> Bool { @cut(text).join(" ") == text }
