// The plan of the schoolyard, in pixels. The clubs' plots stand in a grid. Each has a sign, benches
// and a stretch of path where newcomers wait. Aisles join the paths to the lawn at the bottom.

// A figure stands with its feet at a Point, and fills one cell.
pub const cell_width = 64
pub const cell_height = 92
pub const feet_offset = 62  // from the top of the cell
pub const aisle_width = 40
pub const sign_height = 62
const lawn_sign_height = 30
const min_width = 600
const min_per_row = 4

pub data Point { x: Int, y: Int }

// How many figures a plot has to hold at once.
pub data Needs { seats: Int, standing: Int }

pub data Plot { left: Int, top: Int, seats: Int, path_top: Int, path_height: Int }

pub data Yard {
  width: Int,
  height: Int,
  per_row: Int,  // cells across a plot
  plots: List<Plot>,
  aisles: List<Int>,  // the middle of each
  lawn_top: Int,
  lawn_spots: Int,
}

// The fewest cells across a plot that suit these figures. A large club gets more rows as well.
pub fn cells_for(needs: [Needs]) -> Int {
  most = needs.map(need => max(need.seats, need.standing)).max() else 0
  most.clamp(min_per_row, max(6, (3 * most).isqrt()))
}

pub fn plan(needs: [Needs], lawn_spots: Int, per_row: Int) -> Yard {
  columns = max(needs.size - 1, 0).isqrt() + 1
  pitch = per_row * cell_width + aisle_width
  grid_width = columns * pitch + aisle_width
  width = max(grid_width, max(min_width, lawn_spots.isqrt() * cell_width))
  margin = (width - grid_width) / 2
  var plots = List<Plot>(), top = 0
  for row in needs.chunks(columns) {
    bench_rows = rows_for(row.map(need => need.seats), per_row)
    path_top = top + sign_height + bench_rows * cell_height
    path_height = rows_for(row.map(need => need.standing), per_row) * cell_height
    for column, need in row {
      left = margin + aisle_width + column * pitch
      plots.push(Plot { left, top, seats: need.seats, path_top, path_height })
    }

    top = path_top + path_height
  }

  lawn_rows = rows_for([lawn_spots], width / cell_width)
  Yard {
    width,
    height: top + lawn_sign_height + lawn_rows * cell_height,
    per_row,
    plots,
    aisles: List.filled_by(columns + 1, column => margin + aisle_width / 2 + column * pitch),
    lawn_top: top,
    lawn_spots,
  }
}

// The rows that the largest of these groups takes, which is at least one.
fn rows_for(groups: [Int], per_row: Int) -> Int { max((groups.max() else 0).ceil_div(per_row), 1) }

// Places one of `count` figures in rows that are centered below `top`.
fn in_rows(top: Point, per_row: Int, index: Int, count: Int) -> Point {
  require 0 <= index < count

  row = index / per_row
  in_this_row = min(per_row, count - row * per_row)
  Point {
    x: top.x + (2 * (index % per_row) + 1 - in_this_row) * cell_width / 2,
    y: top.y + row * cell_height + feet_offset,
  }
}

pub fn Yard.plot_width(self) -> Int { @per_row * cell_width }

pub fn Yard.middle(self, plot: Plot) -> Int { plot.left + @plot_width() / 2 }

pub fn Yard.seat(self, plot: Plot, seat: Int) -> Point {
  in_rows(Point { x: @middle(plot), y: plot.top + sign_height }, @per_row, seat, plot.seats)
}

// Where one of `count` newcomers waits for the club's answer.
pub fn Yard.standing_spot(self, plot: Plot, index: Int, count: Int) -> Point {
  in_rows(Point { x: @middle(plot), y: plot.path_top }, @per_row, index, count)
}

pub fn Yard.lawn_spot(self, index: Int) -> Point {
  top = Point { x: @width / 2, y: @lawn_top + lawn_sign_height }
  in_rows(top, @width / cell_width, index, @lawn_spots)
}

// A spot that's just out of the picture, on the first path.
pub fn Yard.gate(self) -> Point {
  Point { x: -cell_width, y: (@plots.first()?.path_top else 0) + feet_offset }
}

// The corners of a walk that keeps to the paths and aisles, with both of its ends.
pub fn Yard.route(self, from: Point, to: Point) -> List<Point> {
  on_one_path = @plots.any(plot => plot.has_on_path(from) and plot.has_on_path(to))
  if on_one_path { return [from, to] }
  x = if from == @gate() or to == @gate() {
    @gate().x  // Visitors change paths out of sight, which keeps the aisles clear.
  } else {
    @aisles.min_by(aisle => (2 * aisle - from.x - to.x).abs()) else panic("a yard has aisles")
  }

  [from, Point { x, y: from.y }, Point { x, y: to.y }, to]
}

fn Plot.has_on_path(self, point: Point) -> Bool { 0 <= point.y - @path_top < @path_height }
