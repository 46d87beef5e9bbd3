// How one walker finds a way across. A crossing goes in beats, and on each beat a walker takes one
// step or stands still. So a route is a list of cells, which says where they are on each beat.
import ./estuary { Estuary }
import ./grid { Cell, distance, rows }

pub type Route = List<Cell>

// Any list of cells at all, however long, for claims that compare a route with every other.
pub spec data Attempt { cells: [Cell] }

// Whether someone on one of the routes in `taken` has this foothold on this beat. The banks have
// room for everyone.
fn is_held(cell: Cell, beat: Int, taken: [Route]) -> Bool {
  not cell.is_bank() and taken.any(route => route.get(beat) == cell)
}

// A walk sets out from the sandbank, and keeps the rules for as far as it goes.
pub spec fn is_walk(cells: [Cell], estuary: Estuary, stride: Int, taken: [Route]) -> Bool {
  cells.size > 0 and cells[0].is_sandbank() and every beat in 1..cells.size {
    distance(cells[beat - 1], cells[beat]) <= stride
      and estuary.is_dry(cells[beat])
      and (cells[beat].is_bank()
        or every route in taken { beat >= route.size or route[beat] != cells[beat] })
  }
}

pub spec fn is_route(cells: [Cell], estuary: Estuary, stride: Int, taken: [Route]) -> Bool {
  is_walk(cells, estuary, stride, taken) and cells[cells.size - 1].is_shore()
}

// The easiest walk that has been found to `end`. Effort only chooses among equally quick walks.
data Walk { cells: Route, end: Cell, effort: Int }

// Finds a route that reaches the shore as early as any can, while keeping out of the way of those
// that are `taken`. It's none only if there's no route at all.
pub fn quickest(estuary: Estuary, stride: Int, taken: [Route]) -> Route? {
  proved require stride >= 0
  claim if result is some(route) { is_route(route, estuary, stride, taken) }
  claim every other: Attempt {
    if is_route(other.cells, estuary, stride, taken) {
      result is some(route) and route.size <= other.cells.size
    }
  }

  claim terminates

  footholds = estuary.footholds()
  spec last_beat = taken.map(route => route.size).max() else 0
  var walks = footholds.filter(cell => cell.is_sandbank()).map(set_out)
  var beat = 0
  loop {
    // Either the others get nearer the shore, or the walks get somewhere new.
    decreases (max(0, last_beat - beat), footholds.count(cell => not reaches(walks, cell)))
    invariant every walk in walks { footholds.has(walk.end) }
    invariant every walk in walks {
      is_walk(walk.cells, estuary, stride, taken)
        and walk.cells.size == beat + 1
        and walk.cells[beat] == walk.end
    }

    // Wherever any route could be on this beat, one of the walks has got there too.
    invariant every other: Attempt {
      if is_route(other.cells, estuary, stride, taken) {
        beat < other.cells.size and reaches(walks, other.cells[beat])
      }
    }

    arrived = walks.filter(walk => walk.end.is_shore())
    if arrived.min_by(walk => walk.effort) is some(walk) { return walk.cells }

    free = footholds.filter(cell => not is_held(cell, beat + 1, taken))
    longer = step_on(walks, free, stride)

    // Once the others are ashore, a beat that gets nowhere new means that no later one will.
    if taken.all(route => route.size <= beat + 1) and longer.all(walk => reaches(walks, walk.end)) {
      prove every cell: Cell {
        if estuary.is_dry(cell) { free.has(cell) }
      }

      prove every other: Attempt {
        if is_route(other.cells, estuary, stride, taken) {
          reaches(walks, other.cells[other.cells.size - 1])
        }
      } by {
        never_escapes(other.cells, other.cells.size - 1, beat, walks, estuary, stride, taken)
      }

      return none
    }

    prove if beat >= last_beat {
      footholds.count(cell => not reaches(longer, cell))
        < footholds.count(cell => not reaches(walks, cell))
    } by {
      gets_somewhere_new(footholds, walks, longer)
    }

    walks = longer
    beat += 1
  }
}

// If no step leads beyond where the walks have got to, a route that's among them stays there.
proof fn never_escapes(
  route: [Cell],
  later: Int,
  beat: Int,
  walks: [Walk],
  estuary: Estuary,
  stride: Int,
  taken: [Route],
) {
  require 0 <= beat <= later < route.size
  require is_walk(route, estuary, stride, taken) and reaches(walks, route[beat])
  require every cell: Cell {
    every walk in walks {
      if estuary.is_dry(cell) and distance(walk.end, cell) <= stride { reaches(walks, cell) }
    }
  }

  claim reaches(walks, route[later])

  if later > beat {
    never_escapes(route, later - 1, beat, walks, estuary, stride, taken)
  }
}

proof fn gets_somewhere_new(cells: [Cell], walks: [Walk], longer: [Walk]) {
  require every walk in walks { reaches(longer, walk.end) }

  spec left = cells.count(cell => not reaches(longer, cell))
  claim left <= cells.count(cell => not reaches(walks, cell))
  claim if any cell in cells { reaches(longer, cell) and not reaches(walks, cell) } {
    left < cells.count(cell => not reaches(walks, cell))
  }

  if cells.size > 0 { gets_somewhere_new(cells[..cells.size - 1], walks, longer) }
}

fn reaches(walks: [Walk], cell: Cell) -> Bool { walks.any(walk => walk.end == cell) }

fn set_out(cell: Cell) -> Walk {
  Walk { cells: [cell], end: cell, effort: (cell.row - rows / 2).abs() }
}

// Carries the walks on by a beat, to each free foothold that one of them can step to.
fn step_on(walks: [Walk], free: [Cell], stride: Int) -> List<Walk> {
  claim every next in result {
    free.has(next.end) and any walk in walks {
      distance(walk.end, next.end) <= stride and next.cells == walk.cells + [next.end]
    }
  }

  claim every cell in free {
    every walk in walks {
      if distance(walk.end, cell) <= stride { reaches(result, cell) }
    }
  }

  var longer = List<Walk>()
  for cell in free {
    var best: Walk? = none
    for walk in walks {
      if distance(walk.end, cell) > stride { continue }
      effort = walk.effort + effort_of_step(walk.end, cell)
      if best is some(easiest) and easiest.effort <= effort { continue }
      best = Walk { cells: walk.cells + [cell], end: cell, effort }
    }

    if best is some(easiest) { longer.push(easiest) }
  }

  longer
}

// People like steps that are few, even and straight, and would rather wait on the bank than a
// stone.
fn effort_of_step(from: Cell, to: Cell) -> Int {
  if from == to {
    return if to.is_bank() { 0 } else { 1 }
  }

  spaces = distance(from, to)
  20 + 4 * spaces * spaces + (to.half_rows() - from.half_rows()).abs()
}
