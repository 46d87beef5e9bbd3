// The ground is drawn like cut paper, with a sheet for each mark of height. This works out the
// sheets' outlines, and invents the scenery's ground beyond the playing area.
import ../rules/estuary { Bed }
import ../rules/grid { cell_at, columns, rows }
import ./camera { Camera, Point }

pub const lowest = -9

// The banks stand this far above high water, and the hills this far above the banks.
pub const freeboard = 3
const hill_height = 4

// How many columns and rows of scenery there are on each side.
const margin = 7

pub data Sheet { key height: Int, outline: Text }

// A point of the honeycomb, which may be outside the playing area.
data Node { column: Int, half_rows: Int }

// The six neighbors, clockwise from the one above.
const turns = [(0, -2), (1, -1), (1, 1), (0, 2), (-1, 1), (-1, -1)]

fn Node.neighbor(self, turn: Int) -> Node {
  (across, down) = turns[turn.floor_mod(6)]
  Node { column: @column + across, half_rows: @half_rows + down }
}

pub fn sheets(bed: Bed, high_water: Int, camera: Camera) -> List<Sheet> {
  bank = high_water + freeboard
  var ground = Map<Node, F64>()
  for column in -margin..columns + margin {
    for row in -margin..rows + margin {
      node = Node { column, half_rows: 2 * row + column.floor_mod(2) }
      ground[node] = ground_height(bed, F64(bank), column, row)
    }
  }

  var found = List<Sheet>()
  for height in lowest + 1..=bank + hill_height {
    found.push(Sheet { height, outline: outline(ground, F64(height) - 0.5, camera) })
  }

  found
}

fn ground_height(bed: Bed, bank: F64, column: Int, row: Int) -> F64 {
  nearest_row = row.clamp(0, rows - 1)
  beyond = F64((row - nearest_row).abs())
  wobble = (F64(column) * 1.3 + F64(row) * 0.9).sin() + (F64(column) * 0.7 - F64(row) * 1.7).sin()

  if column >= columns - 1 {
    inland = F64(column - columns + 1)
    return bank + inland * 1.5 + wobble * min(inland, 2.0) * 0.3
  }

  if column <= 0 {
    from_middle = F64(row) / 3.0 - 1.0
    offshore = max(0.0, F64(-column) * (0.8 + 0.6 * from_middle * from_middle) - 0.8).hypot(beyond)
    return max(bank - offshore * (bank / 1.3 + wobble * 0.6), wobble - offshore * 0.9)
  }

  // Beyond the ends of the rows, the water deepens, so that no sand there looks like a foothold.
  edge = F64(bed[cell_at(column, nearest_row).index()])
  if beyond == 0.0 { edge } else { min(edge, 0.0) - beyond * 0.9 + wobble * 0.4 }
}

// SVG path data for every loop that goes round ground higher than `level`.
fn outline(ground: Map<Node, F64>, level: F64, camera: Camera) -> Text {
  var traced = Set<(Node, Int)>(), path = ""
  for start, height in ground {
    if height <= level { continue }
    for first_turn in 0..6 {
      if is_above(ground, start.neighbor(first_turn), level) { continue }

      // Follow the edge, with the high ground on the right, until it comes back to where it began.
      var node = start, turn = first_turn, points = List<Point>()
      while not traced.has((node, turn)) {
        traced.add((node, turn))
        points.push(crossing_point(ground, node, node.neighbor(turn), level, camera))
        ahead = node.neighbor(turn + 1)
        if is_above(ground, ahead, level) {
          node = ahead
          turn = (turn + 5) % 6
        } else {
          turn = (turn + 1) % 6
        }
      }

      path.add(smooth_loop(points))
    }
  }

  path
}

fn is_above(ground: Map<Node, F64>, node: Node, level: F64) -> Bool {
  ground.get(node) is some(height) and height > level
}

// Where the slope from a high node to a low one passes `level`.
fn crossing_point(
  ground: Map<Node, F64>,
  high: Node,
  low: Node,
  level: F64,
  camera: Camera,
) -> Point {
  top = ground.get(high) else never

  // Where the scenery ends, a sheet is stretched far out of sight.
  bottom = ground.get(low) else return place(high, camera).toward(place(low, camera), 60.0)

  // The slope is kept away from both ends, so that each space has a patch of its own height.
  part = 0.24 + 0.54 * (top - level) / (top - bottom)
  place(high, camera).toward(place(low, camera), part)
}

// The banks are nudged out of line, so that they don't look ruled.
fn place(node: Node, camera: Camera) -> Point {
  down = F64(node.half_rows) / 2.0
  sway = if 0 < node.column < columns - 1 { 0.0 } else { 0.2 * (down * 1.25 + 4.0).sin() }
  camera.place(F64(node.column) + sway, down)
}

fn smooth_loop(points: [Point]) -> Text {
  last = points.last() else return ""
  var path = "M{last.toward(points[0], 0.5).svg()}"
  for at, point in points {
    path.add("Q{point.svg()} {point.toward(points[(at + 1) % points.size], 0.5).svg()}")
  }

  path + "Z"
}
