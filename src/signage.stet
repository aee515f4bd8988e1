// The clubs' signs: how large they are, how much room their words have, and how they're drawn.
import markup
import ./direction
import ./labeling { Label, Space }
import ./lettering { Style }
import ./yard { Needs, Plot, Yard, cell_width }

// The first line has the club's label and its seats. A long `detail` is cut short to leave room for
// its `ending`. A `limit` has a line of its own, so that no detail can push it off.
pub data Sign {
  club: Size,
  label: Label,
  seats: Size,
  detail: Text,
  ending: Text = "",
  limit: Text?,
}

const max_cells = 6       // A sign is as wide as its plot, up to this many cells.
const padding = 10        // at its left and its right
const label_gap = 8       // between the label and the seats
const ellipsis_room = 16  // for the " …" after a small line that's cut short

const label_style = Style { size: 17, color: "#fff", is_bold: true }
const seats_style = Style { size: 12, color: "#fff", anchor: :end }
const detail_style = Style { size: 11, color: "#fff" }
const limit_style = Style { size: 11, color: "#fff", is_bold: true }

fn sign_width(plot_cells: Int) -> Int { min(plot_cells, max_cells) * cell_width }

fn line_width(plot_cells: Int) -> Int { sign_width(plot_cells) - 2 * padding }

fn seats_text(seats: Size) -> Text { seats.with_noun("seat", "seats") }

fn seats_width(plot_cells: Int, seats: Size) -> Int {
  seats_style.width_of(seats_text(seats)).ceil().to_int_clamped(0, sign_width(plot_cells) / 2)
}

// A club's label has what its seats leave of the first line.
pub fn label_space(plot_cells: Int, seats: Size) -> Space {
  width = line_width(plot_cells) - label_gap - seats_width(plot_cells, seats)
  Space { style: label_style, width }
}

// How many cells wide a picture's plots have to be, for both their figures and their labels. A
// replay has the film's labels but fewer figures, so there the labels may decide.
pub fn cells_for(needs: [Needs], signs: [Sign]) -> Int {
  var cells = yard.cells_for(needs)
  for sign in signs {
    while not label_space(cells, sign.seats).holds(sign.label.join(" ")) {
      if cells >= max_cells { panic("a club's label fits the film's sign") }
      cells += 1
    }
  }

  cells
}

// As many words as a small line has room for.
fn brief(style: Style, text: Str, width: Int) -> Text {
  lines = style.wrap(text, width - ellipsis_room)
  if lines.size == 1 { lines[0] } else { direction.closed("{lines[0]} …") }
}

pub fn Sign.draw(self, yard: Yard, plot: Plot, color: Literal) -> Html {
  cells = yard.per_row
  (width, room) = (sign_width(cells), line_width(cells))

  // A sign with a limit takes up most of the gaps above and below it.
  (gap, height) = if @limit is none { (12, 44) } else { (3, 56) }
  (left, top) = (yard.middle(plot) - width / 2, plot.top + gap)
  start = left + padding
  label = label_space(cells, @seats).draw(@label, start, top + 19)
  seats = seats_style.line(seats_text(@seats), start + room, top + 18, seats_width(cells, @seats))
  detail = detail_style.line(brief(detail_style, @detail, room) + @ending, start, top + 36, room)
  limit: Html = match @limit {
    some(text) => limit_style.line(brief(limit_style, text, room), start, top + 50, room)
    none => ""
  }

  "<rect x='{left}' y='{top}' width='{width}' height='{height}' rx='8' fill='{color}'/>{label}{seats}{detail}{limit}"
}
