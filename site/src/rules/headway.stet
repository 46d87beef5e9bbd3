// Advice for a walker who has no route yet.
import ./estuary { Estuary }
import ./grid { Cell, all_cells, distance }

// The spaces where a new foothold would take a walker farther across than they can get now.
pub fn next_steps(estuary: Estuary, stride: Int) -> List<Cell> {
  reached = within_reach(estuary, stride)
  farthest = reached.map(cell => cell.column).max() else 0
  all_cells().filter(cell => cell.column > farthest and is_a_step_from(reached, cell, stride))
}

fn within_reach(estuary: Estuary, stride: Int) -> List<Cell> {
  footholds = estuary.footholds()
  var reached = footholds.filter(cell => cell.is_sandbank())
  loop {
    more = footholds.filter(cell => is_a_step_from(reached, cell, stride))
    if more.size == reached.size { return reached }
    reached = more
  }
}

fn is_a_step_from(cells: [Cell], target: Cell, stride: Int) -> Bool {
  cells.any(cell => distance(cell, target) <= stride)
}
