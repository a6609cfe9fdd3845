// Draws the ballpark and everyone in it.
import extra/tui { Color, Frame, Style }
import ./ball { Grip }
import ./controls { badge_style, keys_for }
import ./field { Point, base_point, mound, path_point, wall_distance }
import ./fielders { Arm, Position }
import ./play { Play }
import ./runner { leg }

// The running is what matters, so beyond this many feet from home, distances are drawn shrunken.
const true_scale_radius = 135.0
const outfield_scale = 0.24

// How much of the shrunken park has to fit, in feet.
const drawn_width = 264.0
const drawn_depth = 196.0

const home = Point { x: 0.0, y: 0.0 }
const chalk = Color.numbered(231)

// Converts between feet and cells. A base path climbs `leg_rows` rows, and goes across twice as
// many columns, since a cell is about twice as tall as it's wide.
data Lens { home_column: Int, home_row: Int, leg_rows: Int }

fn Lens.new(columns: Size, rows: Size) -> Lens {
  rows_per_foot = min((F64(rows) - 1.5) / drawn_depth, F64(columns) / 2.0 / drawn_width)
  leg_rows = max(to_cell((rows_per_foot * base_point(1).y).floor()), 1)
  spare_rows = rows - 1 - to_cell(F64(leg_rows) * drawn_depth / base_point(1).y)
  Lens { home_column: columns / 2, home_row: rows - 2 - spare_rows / 2, leg_rows }
}

fn Lens.rows_per_foot(self) -> F64 { F64(@leg_rows) / base_point(1).y }

fn Lens.columns_per_foot(self) -> F64 { 2.0 * @rows_per_foot() }

fn to_cell(value: F64) -> Int { value.round().to_int_clamped(-100_000, 100_000) }

fn Lens.cell(self, point: Point) -> (Int, Int) {
  drawn = rescaled(point, outfield_scale)
  (
    @home_column + to_cell(drawn.x * @columns_per_foot()),
    @home_row - to_cell(drawn.y * @rows_per_foot()),
  )
}

fn Lens.point(self, column: F64, row: F64) -> Point {
  drawn = Point {
    x: (column - F64(@home_column)) / @columns_per_foot(),
    y: (F64(@home_row) - row) / @rows_per_foot(),
  }

  rescaled(drawn, 1.0 / outfield_scale)
}

fn rescaled(point: Point, scale: F64) -> Point {
  distance = point.distance_to(home)
  if distance <= true_scale_radius { return point }
  home.part_way_to(point, (true_scale_radius + (distance - true_scale_radius) * scale) / distance)
}

fn ground_color(point: Point) -> Color {
  distance = point.distance_to(home)

  // These are measured along the first and third base lines.
  (right, left) = ((point.y + point.x) * 0.7071, (point.y - point.x) * 0.7071)
  if distance < 14.0 or point.distance_to(mound) < 8.0 { return :numbered(94) }
  if min(right, left) < -9.0 { return :usual }

  wall = wall_distance(point.angle().clamp(-45.0, 45.0))
  if distance > wall + 22.0 { return :usual }
  if distance > wall { return :numbered(24) }

  is_inside_diamond = min(right, left) > 9.0 and max(right, left) < 81.0
  if not is_inside_diamond and point.distance_to(mound) < 90.0 { return :numbered(94) }
  :numbered(22)
}

// Each cell holds two pixels, one above the other.
fn draw_ground(edit frame: Frame, lens: Lens) {
  for row in 0..frame.rows {
    for column in 0..frame.columns {
      top = ground_color(lens.point(F64(column), F64(row) - 0.25))
      bottom = ground_color(lens.point(F64(column), F64(row) + 0.25))
      if top == bottom {
        frame.put(column, row, " ", Style { background: top })
      } else if top is :usual {
        frame.put(column, row, "▄", Style { color: bottom })
      } else {
        frame.put(column, row, "▀", Style { color: top, background: bottom })
      }
    }
  }
}

// Writes on the ground, and keeps its color.
fn mark(edit frame: Frame, lens: Lens, cell: (Int, Int), text: Str, color: Color) {
  for offset, char in text.char_list() {
    column = cell.0 + offset
    background = ground_color(lens.point(F64(column), F64(cell.1)))
    frame.put(column, cell.1, "{char}", Style {
      color: if background is :usual { :usual } else { color },
      background,
    })
  }
}

// Before the pitch, nothing gives away where the ball will go.
pub fn draw(edit frame: Frame, play: Play) {
  lens = Lens.new(frame.columns, frame.rows)
  draw_ground(edit frame, lens)
  for dot in 0..4 * lens.leg_rows {
    cell = lens.cell(path_point(dot * leg / lens.leg_rows))
    mark(edit frame, lens, cell, if dot % lens.leg_rows == 0 { "◆" } else { "·" }, chalk)
  }

  draw_aim(edit frame, lens, play)
  draw_fielders(edit frame, lens, play)
  if play.tick > 0 { draw_ball(edit frame, lens, play) }

  for who in 0..4 {
    if not play.bases.is_running(who) { continue }
    (column, row) = lens.cell(path_point(play.bases.runner(who).spot))
    frame.put(column, row, "{keys_for(who).send}", badge_style(who))
  }
}

pub table arm_mark(arm: Arm) -> Str {
  :weak    => "-"
  :average => ""
  :strong  => "+"
}

// A label goes beside its fielder, on the outside, so that it doesn't hide a base or a runner. If
// another label is in the way, it moves up.
fn draw_fielders(edit frame: Frame, lens: Lens, play: Play) {
  var taken = Set<(Int, Int)>()
  holder: Position? = if play.ball is :held(grip) { grip.by } else { none }
  for position in Position.all.sorted_by(position => holder != position) {
    label = "{position.label}{arm_mark(play.defense.arm(position))}"
    (column, true_row) = lens.cell(play.defense.point(position))
    start = if column < lens.home_column { column - label.size } else { column + 1 }

    var row = true_row
    while taken.has((start, row)) or taken.has((start + label.size - 1, row)) { row -= 1 }
    for cell in start - 1..=start + label.size { taken.add((cell, row)) }

    if holder == position {
      frame.put(start, row, label, Style { color: chalk, background: :numbered(160), bold: true })
    } else {
      mark(edit frame, lens, (start, row), label, :numbered(252))
    }
  }
}

// Shows where a throw is aimed.
fn draw_aim(edit frame: Frame, lens: Lens, play: Play) {
  to = match play.ball {
    :held(Grip { plan: :wind_up(throw), .. }) => throw.to
    :thrown(toss) => toss.throw.to
    else => return
  }

  from = play.ball_point()
  dots = to_cell(from.distance_to(to) / 9.0)
  for dot in 1..dots {
    mark(
      edit frame,
      lens,
      lens.cell(from.part_way_to(to, F64(dot) / F64(dots))),
      "•",
      :numbered(203),
    )
  }
}

// A ball in the air is drawn above its shadow, and a cross shows where it will land.
fn draw_ball(edit frame: Frame, lens: Lens, play: Play) {
  if play.bases.flight is :in_air {
    mark(edit frame, lens, lens.cell(play.hit.point_at(play.hit.hang)), "×", :numbered(226))
  }

  (column, row) = lens.cell(play.ball_point())
  height = if play.ball is :batted(_) { play.hit.height_at(play.tick) } else { 0.0 }
  lift = min(to_cell(height * lens.rows_per_foot() * 0.4), row)
  mark(edit frame, lens, (column, row), "•", :numbered(16))
  mark(edit frame, lens, (column, row - lift), "●", chalk)
}
