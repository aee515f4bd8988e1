// What the yard and the figures look like. The shapes that repeat are in parts.html.
import markup
import ./choreography { Figure }
import ./labeling { Label, Space }
import ./lettering { Style }
import ./signage { Sign }
import ./timeline { Timeline }
import ./yard { Plot, Yard, aisle_width, cell_width }

pub const parts: Html = embed "parts.html"
pub const grass = "#bfe0a0"
const sand = "#f6eed8"

const club_colors: List<Literal> = [
  "#2f6fb0", "#a8407f", "#1f7d73", "#b4541e", "#6550b0", "#4d7a22", "#b03a48",
]

const shirts: List<Literal> = [
  "#d6453d", "#2b78c9", "#b86e00", "#8350c4", "#14857b", "#cc4389", "#4a5ab8", "#3d8636", "#56667a",
]

const skins: List<Literal> = ["#f0c29e", "#c68e5e", "#e3ac80", "#9c6a44", "#d39d6c"]

const hair_colors: List<Literal> = [
  "#2a1e17", "#6b3f1f", "#17171c", "#a5521f", "#3d2a1c", "#b58a30", "#2a1e17",
]

const hair_styles = 4

// An applicant's name takes one line or two below the feet.
pub const tag_space = Space {
  style: Style { size: 12, is_bold: true, anchor: :middle },
  width: cell_width - 4,
  has_two_lines: true,
}

pub fn ground(yard: Yard, lawn_label: Str) -> Html {
  var pieces = List<Html>()
  for aisle in yard.aisles {
    pieces.push(
      "<rect x='{aisle - aisle_width / 2 + 6}' width='{aisle_width - 12}' height='{yard.lawn_top}' fill='{sand}'/>"
    )
  }

  for row in yard.plots.chunks_by(plot => plot.top) {
    pieces.push(
      "<rect y='{row[0].path_top}' width='{yard.width}' height='{row[0].path_height}' fill='{sand}'/>"
    )
  }

  for plot in yard.plots {
    pieces.push("<use href='#flower' x='{plot.left + 10}' y='{plot.path_top - 16}'/>")
    pieces.push(
      "<use href='#flower' x='{plot.left + yard.plot_width() - 8}' y='{plot.path_top - 24}'/>"
    )
  }

  // Trees fill the grid's last row.
  if yard.plots.last() is some(last) {
    for aisle in yard.aisles[..yard.aisles.size - 1] {
      if aisle < last.left { continue }
      middle = aisle + (aisle_width + yard.plot_width()) / 2
      pieces.push("<use href='#trees' x='{middle}' y='{last.path_top - 20}'/>")
    }
  }

  style = Style { size: 13, color: "#3c5f2b", anchor: :middle }
  pieces.push(style.line(lawn_label, yard.width / 2, yard.lawn_top + 21, yard.width - 40))
  Html.join(pieces)
}

pub fn club(yard: Yard, plot: Plot, sign: Sign) -> Html {
  color = club_colors[sign.club % club_colors.size]
  seats: List<Html> = List.filled_by(plot.seats, seat => {
    spot = yard.seat(plot, seat)
    "<use href='#seat' x='{spot.x}' y='{spot.y}'/>"
  })

  "<g class='club' color='{color}'>{sign.draw(yard, plot, color)}{seats}</g>\n"
}

// An applicant looks the same in every film of a run. The shirt shows which choice they're on.
pub fn figure(
  timeline: Timeline,
  applicant: Size,
  name: Str,
  tag: Label,
  moves: Figure,
  is_hero: Bool,
) -> Html {
  spotlight: Html = if is_hero { "<use href='#spotlight'/>" } else { "" }
  skin = skins[applicant % skins.size]
  number_style = Style { size: 13, color: "#fff", is_bold: true, anchor: :middle }
  number = timeline.by_turns(moves.choices, choice => number_style.line("{choice + 1}", 0, -18, 20))
  pose = timeline.by_turns(moves.poses, pose => "<use href='#{pose}'/>")
  body: Html = """
    <g class='figure' color='{skin}'><title>{name}</title>{spotlight}
    <ellipse rx='14' ry='3' opacity='0.15'/>
    <rect x='-10' y='-33' width='20' height='21' rx='6' fill='{shirts[applicant % shirts.size]}'/>
    <circle cy='-44' r='11' fill='{skin}'/>
    <use href='#hair-{applicant % hair_styles}' fill='{hair_colors[applicant % hair_colors.size]}'/>
    <g fill='none' stroke-linecap='round'>{pose}</g>{number}{tag_space.draw(tag, 0, 14)}</g>
    """
  "{timeline.along(moves.path, body)}\n"
}
