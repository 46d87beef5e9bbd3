// The routes that people would take, and where a stone would help someone who has none.
import ../rules/crossing { Crossing }
import ../rules/estuary { Estuary }
import ../rules/family { Walker }
import ../rules/grid { Cell }
import ../rules/headway
import ../rules/throwing { Hand }
import ./camera { Camera }

pub view Trails(crossing: Crossing, estuary: Estuary, camera: Camera) {
  for at, walker in crossing.walkers key walker {
    path = hops(crossing.routes[at], walker, estuary, camera)
    <g class="trail {walker.name}">
      <path class="casing" d={path}/>
      <path class="line" d={path}/>
    </g>
  }
}

// A curve for each step. Longer legs get a deeper curve, so that a shared step shows everyone's.
fn hops(route: [Cell], walker: Walker, estuary: Estuary, camera: Camera) -> Text {
  var path = ""
  for beat in 1..route.size {
    if route[beat - 1] == route[beat] { continue }
    from = camera.surface(estuary, route[beat - 1])
    to = camera.surface(estuary, route[beat])
    var bend = from.toward(to, 0.5)
    depth = F64(walker.stride) * 15.0 - 8.0
    if camera == :wide { bend.y -= depth } else { bend.x += depth }
    path.add("M{from.svg()}Q{bend.svg()} {to.svg()}")
  }

  path
}

pub view NextSteps(walker: Walker, hand: Hand?, estuary: Estuary, camera: Camera) {
  live solid: List<Cell> = if hand is some(held) { headway.dry_rests(estuary, held) } else { [] }

  for cell in headway.next_steps(estuary, walker.stride) key cell.index() {
    <ellipse
      class="next-step {walker.name}"
      class.dashed={not @solid.has(cell)}
      data-ring="{cell.column},{cell.row}"
      rx="27"
      ry="17"
      transform="translate({camera.middle(cell).svg()})"
    />
  }
}

// It stands clear of any stone in its space, and flies in the gap between the numbers.
pub view Flag(cell: Cell, camera: Camera) {
  <g
    class="flag"
    data-flag="{cell.column},{cell.row}"
    transform="translate({camera.middle(cell).svg()})"
  >
    <ellipse class="footing" rx="37" ry="22"/>
    <path class="pole" d="M33 10V-28"/>
    <path class="pennant" d="M33-28l{if camera == :wide { 23 } else { 33 }} 13L33-2Z"/>
  </g>
}
