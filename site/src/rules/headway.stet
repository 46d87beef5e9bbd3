// Advice for a walker who has no route yet.
import ./estuary { Estuary }
import ./grid { Cell, all_cells, distance }

// The spaces where a new foothold would take a walker farther across than they could get without
// it. Throwing it raises the tide, so nothing that's only one mark up can be counted on.
pub fn next_steps(estuary: Estuary, stride: Int) -> List<Cell> {
  lasting = all_cells().filter(cell => cell.is_bank() or estuary.clearance(cell) > 1)
  reached = within_reach(lasting, stride)
  farthest = reached.map(cell => cell.column).max() else panic("the sandbank is always in reach")
  all_cells().filter(cell => cell.column > farthest and is_a_step_from(reached, cell, stride))
}

fn within_reach(footholds: [Cell], stride: Int) -> List<Cell> {
  var reached = footholds.filter(cell => cell.is_sandbank())
  loop {
    more = footholds.filter(cell => is_a_step_from(reached, cell, stride))
    if more.size == reached.size { return reached }
    reached = more
  }
}

fn is_a_step_from(cells: [Cell], target: Cell, stride: Int) -> Bool {
  cells.any(cell => distance(cell, target) <= stride)
}
