// What the yard and the figures look like. The shapes that repeat are in parts.html.
import markup
import ./choreography { Figure }
import ./direction
import ./labeling { Label, Space }
import ./lettering { Style }
import ./timeline { Timeline }
import ./yard { Plot, Yard, aisle_width, cell_width, min_per_row }

pub const parts: Html = embed "parts.html"
pub const grass = "#bfe0a0"
const sand = "#f6eed8"

const club_colors: List<Literal> = [
  "#2f6fb0", "#a8407f", "#1f7d73", "#b4541e", "#6550b0", "#4d7a22", "#b03a48",
]

const shirts: List<Literal> = [
  "#d6453d", "#2b78c9", "#b86e00", "#8350c4", "#14857b", "#cc4389", "#4a5ab8", "#3d8636", "#56667a",
]

const skins: List<Literal> = ["#f0c29e", "#c68e5e", "#e3ac80", "#9c6a44", "#d39d6c"]

const hair_colors: List<Literal> = [
  "#2a1e17", "#6b3f1f", "#17171c", "#a5521f", "#3d2a1c", "#b58a30", "#2a1e17",
]

const hair_styles = 4

// The words on a club's sign. A long `detail` is cut short to leave room for its `ending`. A
// `limit` has a line of its own, so that no detail can push it off.
pub data Sign { name: Text, note: Text, detail: Text, ending: Text = "", limit: Text? }

const max_sign_cells = 6
const note_style = Style { size: 12, color: "#fff", anchor: :end }
const detail_style = Style { size: 11, color: "#fff" }
const limit_style = Style { size: 11, color: "#fff", is_bold: true }

fn sign_width(plot_cells: Int) -> Int { min(plot_cells, max_sign_cells) * cell_width }

fn note_width(plot_cells: Int, note: Str) -> Int {
  note_style.width_of(note).ceil().to_int_clamped(0, sign_width(plot_cells) / 2)
}

// A club's name has what its note leaves of the sign's first line.
pub fn sign_space(plot_cells: Int, note: Str) -> Space {
  Space {
    style: Style { size: 17, color: "#fff", is_bold: true },
    width: sign_width(plot_cells) - 28 - note_width(plot_cells, note),
  }
}

// The narrowest plot whose sign shows all of this name.
pub fn cells_for_sign(name: Str, note: Str) -> Int {
  for cells in min_per_row..=max_sign_cells {
    if sign_space(cells, note).holds(name) { return cells }
  }

  panic("a club's label fits the film's sign")
}

// An applicant's name takes one line or two below the feet.
pub const tag_space = Space {
  style: Style { size: 12, is_bold: true, anchor: :middle },
  width: cell_width - 4,
  has_two_lines: true,
}

pub fn ground(yard: Yard, lawn_label: Str) -> Html {
  var pieces = List<Html>()
  for aisle in yard.aisles {
    pieces.push(
      "<rect x='{aisle - aisle_width / 2 + 6}' width='{aisle_width - 12}' height='{yard.lawn_top}' fill='{sand}'/>"
    )
  }

  for row in yard.plots.chunks_by(plot => plot.top) {
    pieces.push(
      "<rect y='{row[0].path_top}' width='{yard.width}' height='{row[0].path_height}' fill='{sand}'/>"
    )
  }

  for plot in yard.plots {
    pieces.push("<use href='#flower' x='{plot.left + 10}' y='{plot.path_top - 16}'/>")
    pieces.push(
      "<use href='#flower' x='{plot.left + yard.plot_width() - 8}' y='{plot.path_top - 24}'/>"
    )
  }

  // Trees fill the grid's last row.
  if yard.plots.last() is some(last) {
    for aisle in yard.aisles[..yard.aisles.size - 1] {
      if aisle < last.left { continue }
      middle = aisle + (aisle_width + yard.plot_width()) / 2
      pieces.push("<use href='#trees' x='{middle}' y='{last.path_top - 20}'/>")
    }
  }

  style = Style { size: 13, color: "#3c5f2b", anchor: :middle }
  pieces.push(style.line(lawn_label, yard.width / 2, yard.lawn_top + 21, yard.width - 40))
  Html.join(pieces)
}

// As many words as a small line of the sign has room for.
fn brief(style: Style, text: Str, sign_width: Int) -> Text {
  lines = style.wrap(text, sign_width - 36)
  if lines.size == 1 { lines[0] } else { direction.closed("{lines[0]} …") }
}

pub fn club(yard: Yard, plot: Plot, number: Size, sign: Sign) -> Html {
  color = club_colors[number % club_colors.size]
  width = sign_width(yard.per_row)
  left = yard.middle(plot) - width / 2

  // A sign with a limit takes up most of the gaps above and below it.
  (gap, height) = if sign.limit is none { (12, 44) } else { (3, 56) }
  top = plot.top + gap
  space = sign_space(yard.per_row, sign.note)
  name = space.style.line(sign.name, left + 10, top + 19, space.width)
  note =
    note_style.line(sign.note, left + width - 10, top + 18, note_width(yard.per_row, sign.note))
  words = brief(detail_style, sign.detail, width) + sign.ending
  detail = detail_style.line(words, left + 10, top + 36, width - 20)
  limit: Html = match sign.limit {
    some(text) => limit_style.line(brief(limit_style, text, width), left + 10, top + 50, width - 20)
    none => ""
  }

  seats: List<Html> = List.filled_by(plot.seats, seat => {
    spot = yard.seat(plot, seat)
    "<use href='#seat' x='{spot.x}' y='{spot.y}'/>"
  })

  "<g class='club' color='{color}'><rect x='{left}' y='{top}' width='{width}' height='{height}' rx='8' fill='{color}'/>{name}{note}{detail}{limit}{seats}</g>\n"
}

fn name_tag(label: Label) -> Html {
  Html.join(List.filled_by(label.size, at => {
    tag_space.style.line(label[at], 0, 14 + 12 * at, tag_space.width)
  }))
}

// An applicant looks the same in every film of a run. The shirt shows which choice they're on.
pub fn figure(
  timeline: Timeline,
  applicant: Size,
  name: Str,
  tag: Label,
  moves: Figure,
  is_hero: Bool,
) -> Html {
  spotlight: Html = if is_hero { "<use href='#spotlight'/>" } else { "" }
  skin = skins[applicant % skins.size]
  number_style = Style { size: 13, color: "#fff", is_bold: true, anchor: :middle }
  number = timeline.by_turns(moves.choices, choice => number_style.line("{choice + 1}", 0, -18, 20))
  pose = timeline.by_turns(moves.poses, pose => "<use href='#{pose}'/>")
  body: Html = """
    <g class='figure' color='{skin}'><title>{name}</title>{spotlight}
    <ellipse rx='14' ry='3' opacity='0.15'/>
    <rect x='-10' y='-33' width='20' height='21' rx='6' fill='{shirts[applicant % shirts.size]}'/>
    <circle cy='-44' r='11' fill='{skin}'/>
    <use href='#hair-{applicant % hair_styles}' fill='{hair_colors[applicant % hair_colors.size]}'/>
    <g fill='none' stroke-linecap='round'>{pose}</g>{number}{name_tag(tag)}</g>
    """
  "{timeline.along(moves.path, body)}\n"
}
