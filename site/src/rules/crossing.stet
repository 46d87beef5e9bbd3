// How the family shares the stones when the crossing is called.
import ./estuary { Estuary }
import ./family { Walker }
import ./grid { Cell, distance }
import ./routes { Attempt, Route, is_route, quickest }

// Who is going, in the order that they chose, and the route that each of them took.
pub type Crossing { pub readonly walkers: List<Walker>, pub readonly routes: List<Route> }
  claim @walkers.size == @routes.size

// Everyone goes from the sandbank to the shore, within their stride, and never steps underwater.
pub spec fn Crossing.is_safe_in(self, estuary: Estuary) -> Bool {
  every i, route in @routes {
    route.size > 0
      and route[0].is_sandbank()
      and route[route.size - 1].is_shore()
      and every beat in 1..route.size {
        distance(route[beat - 1], route[beat]) <= @walkers[i].stride
          and (route[beat].is_bank() or estuary.top(route[beat]) > estuary.tide)
      }
  }
}

// A stone holds one walker at a time.
pub spec fn Crossing.shares_no_stone(self) -> Bool {
  every i, route in @routes {
    every j in 0..i {
      every beat, cell in route { cell.is_bank() or @routes[j].get(beat) != cell }
    }
  }
}

// Shorter legs choose first, and each walker takes the quickest route that those have left.
pub spec fn Crossing.is_fair_in(self, estuary: Estuary) -> Bool {
  every i, walker in @walkers {
    is_quickest(@routes[i], estuary, walker.stride, @routes[..i])
      and every j in 0..i { @walkers[j].stride < walker.stride }
  }
}

pub spec fn can_cross(walker: Walker, estuary: Estuary) -> Bool {
  opaque

  not has_no_route(estuary, walker.stride, [])
}

pub fn plan(estuary: Estuary, waiting: [Walker]) -> Crossing {
  claim result.is_safe_in(estuary)
  claim result.shares_no_stone()
  claim result.is_fair_in(estuary)
  claim terminates

  // Only those who are waiting go, and nobody who could have crossed alone is left behind.
  claim every walker in result.walkers { waiting.has(walker) and can_cross(walker, estuary) }
  claim every walker in waiting { result.walkers.has(walker) or not can_cross(walker, estuary) }

  var walkers = List<Walker>(), routes = List<Route>()
  for at, walker in Walker.all {
    invariant walkers.size == routes.size
    invariant every i, gone in walkers { is_quickest(routes[i], estuary, gone.stride, routes[..i]) }

    invariant every i, gone in walkers {
      Int(gone) < at and every j in 0..i { walkers[j].stride < gone.stride }
    }

    invariant every earlier in Walker.all[..at] {
      if waiting.has(earlier) { walkers.has(earlier) or not can_cross(earlier, estuary) }
    }

    if not waiting.has(walker) { continue }
    if quickest(estuary, walker.stride, routes) is some(route) {
      prove is_route(Attempt { cells: route }.cells, estuary, walker.stride, [])
      walkers.push(walker)
      routes.push(route)
    } else {
      prove has_no_route(estuary, walker.stride, []) by {
        crowds_only_delay(estuary, walker.stride, routes)
      }
    }
  }

  Crossing { walkers, routes }
}

spec fn is_quickest(route: [Cell], estuary: Estuary, stride: Int, taken: [Route]) -> Bool {
  is_route(route, estuary, stride, taken) and every other: Attempt {
    if is_route(other.cells, estuary, stride, taken) { route.size <= other.cells.size }
  }
}

spec fn has_no_route(estuary: Estuary, stride: Int, taken: [Route]) -> Bool {
  every other: Attempt { not is_route(other.cells, estuary, stride, taken) }
}

proof fn crowds_only_delay(estuary: Estuary, stride: Int, taken: [Route]) {
  require stride >= 0 and has_no_route(estuary, stride, taken)
  claim has_no_route(estuary, stride, [])

  spec longest = taken.map(route => route.size).max() else 0
  prove every other: Attempt { not is_route(other.cells, estuary, stride, []) } by {
    waiting_clears_the_way(other.cells, longest, estuary, stride, taken)
  }
}

// A walker who could cross alone can always wait on the sandbank until the others are ashore.
proof fn waiting_clears_the_way(
  route: [Cell],
  wait: Size,
  estuary: Estuary,
  stride: Int,
  taken: [Route],
) {
  require stride >= 0 and every other in taken { other.size <= wait }
  claim if is_route(route, estuary, stride, []) { not has_no_route(estuary, stride, taken) }

  if is_route(route, estuary, stride, []) {
    spec late = Attempt {
      cells: range_list(0, wait + route.size).map(beat => route[max(0, beat - wait)]),
    }

    prove is_route(late.cells, estuary, stride, taken)
  }
}

pub fn Crossing.route_of(self, walker: Walker) -> Route? {
  claim (result is none) == not @walkers.has(walker)
  claim if result is some(route) {
    any i, other in @walkers { other == walker and @routes[i] == route }
  }

  @routes[try @walkers.find(walker)]
}

// How many beats it takes until the last walker is ashore.
pub fn Crossing.beats(self) -> Int { @routes.map(route => route.size - 1).max() else 0 }
