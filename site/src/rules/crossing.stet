// How the family shares the stones when the crossing is called.
import ./estuary { Estuary }
import ./family { Walker }
import ./grid { Cell, distance }
import ./routes { Attempt, Route, is_route, quickest }

// Who is going, in the order that they chose, and the route that each of them took.
pub type Crossing { pub readonly walkers: List<Walker>, pub readonly routes: List<Route> }
  claim @walkers.size == @routes.size

pub fn plan(estuary: Estuary, waiting: [Walker]) -> Crossing {
  // Everyone goes from the sandbank to the shore, within their stride, and never steps underwater.
  claim every i, route in result.routes {
    route.size > 0
      and route[0].is_sandbank()
      and route[route.size - 1].is_shore()
      and every beat in 1..route.size {
        distance(route[beat - 1], route[beat]) <= result.walkers[i].stride
          and (route[beat].is_bank() or estuary.top(route[beat]) > estuary.tide)
      }
  }

  // A stone holds one walker at a time.
  claim every i, route in result.routes {
    every j in 0..i {
      every beat, cell in route { cell.is_bank() or result.routes[j].get(beat) != cell }
    }
  }

  // Shorter legs choose first, and each walker takes the quickest route that those have left.
  claim every i, walker in result.walkers {
    every j in 0..i { result.walkers[j].stride < walker.stride }
  }

  claim every i in 0..result.routes.size {
    is_quickest(result.routes[i], estuary, result.walkers[i].stride, result.routes[..i])
  }

  // Only those who are waiting go, and nobody who could have crossed alone is left behind.
  claim every walker in result.walkers { waiting.has(walker) }
  claim every walker in waiting {
    result.walkers.has(walker) or has_no_route(estuary, walker.stride, [])
  }

  var walkers = List<Walker>(), routes = List<Route>()
  for walker in Walker.all {
    invariant walkers.size == routes.size

    if not waiting.has(walker) { continue }
    if quickest(estuary, walker.stride, routes) is some(route) {
      walkers.push(walker)
      routes.push(route)
    } else {
      prove has_no_route(estuary, walker.stride, []) by {
        crowds_only_delay(estuary, walker.stride, routes)
      }
    }
  }

  Crossing { walkers, routes }
}

spec fn is_quickest(route: [Cell], estuary: Estuary, stride: Int, taken: [Route]) -> Bool {
  is_route(route, estuary, stride, taken) and every other: Attempt {
    if is_route(other.cells, estuary, stride, taken) { route.size <= other.cells.size }
  }
}

spec fn has_no_route(estuary: Estuary, stride: Int, taken: [Route]) -> Bool {
  every other: Attempt { not is_route(other.cells, estuary, stride, taken) }
}

proof fn crowds_only_delay(estuary: Estuary, stride: Int, taken: [Route]) {
  require stride >= 0 and has_no_route(estuary, stride, taken)
  claim has_no_route(estuary, stride, [])

  spec longest = taken.map(route => route.size).max() else 0
  prove every other: Attempt { not is_route(other.cells, estuary, stride, []) } by {
    waiting_clears_the_way(other.cells, longest, estuary, stride, taken)
  }
}

// A walker who could cross alone can always wait on the sandbank until the others are ashore.
proof fn waiting_clears_the_way(
  route: [Cell],
  wait: Size,
  estuary: Estuary,
  stride: Int,
  taken: [Route],
) {
  require stride >= 0 and every other in taken { other.size <= wait }
  claim if is_route(route, estuary, stride, []) { not has_no_route(estuary, stride, taken) }

  if is_route(route, estuary, stride, []) {
    spec late = Attempt {
      cells: range_list(0, wait + route.size).map(beat => route[max(0, beat - wait)]),
    }

    prove is_route(late.cells, estuary, stride, taken)
  }
}

pub fn Crossing.route_of(self, walker: Walker) -> Route? { @routes[try @walkers.find(walker)] }

// How many beats it takes until the last walker is ashore.
pub fn Crossing.beats(self) -> Int { @routes.map(route => route.size - 1).max() else 0 }
