// What's drawn while a throw is being aimed.
import ../rules/estuary { Estuary }
import ../rules/forecast { Forecast }
import ../rules/grid { Cell, all_cells, distance }
import ../rules/rocks { Rock }
import ../rules/throwing { Bank }
import ./camera { Camera, Point }
import ./places
import ./stones { Lump }
import ./terrain { signed }

// A pale patch on each space where this rock can come down.
pub view Reach(bank: Bank, rock: Rock, camera: Camera) {
  for cell in all_cells() key cell.index() {
    if cell.is_bank() or distance(bank.mark(), cell) > rock.reach { continue }
    <ellipse class="in-reach" rx="27" ry="17" transform="translate({camera.middle(cell).svg()})"/>
  }
}

// The curve of a rock through the air.
pub data Arc { from: Point, bend: Point, to: Point }

pub fn Arc.of(forecast: Forecast, estuary: Estuary, camera: Camera) -> Arc {
  from = places.throwing_spot(forecast.throw.from, camera).raised(55.0)
  to = camera.surface(estuary, forecast.flight.lands)

  // A flat rock is skimmed low, and the others are lobbed.
  loft = if forecast.throw.rock.skid > 0 { 0.12 } else { 0.42 }
  Arc { from, bend: from.toward(to, 0.5).raised(30.0 + from.gap(to) * loft), to }
}

// The space that's aimed at, when there's no preview.
pub view Sight(cell: Cell, camera: Camera) {
  <ellipse class="sight" rx="37" ry="22" transform="translate({camera.middle(cell).svg()})"/>
}

// The rock's path, and a ghost of it where it will stop.
pub view Preview(forecast: Forecast, estuary: Estuary, camera: Camera) {
  arc = Arc.of(forecast, estuary, camera)
  rests = camera.middle(forecast.flight.rests)
  above = max(0, forecast.clearance)
  showing = above.clamp(1, forecast.throw.rock.height)
  per_mark = camera.per_mark(above)

  <path class="arc" d="M{arc.from.svg()}Q{arc.bend.svg()} {arc.to.svg()}"/>
  if forecast.skids() { <path class="skid" d="M{arc.to.svg()}L{rests.svg()}"/> }
  if forecast.flight.rests != forecast.throw.aim {
    <ellipse
      class="sight"
      rx="27"
      ry="17"
      transform="translate({camera.middle(forecast.throw.aim).svg()})"
    />
  }
  <g class="ghost-rock" class.too-low={above == 0} transform="translate({rests.svg()})">
    <ellipse class="sight" rx="37" ry="22"/>
    <g class="body" transform="translate(0 {F64(min(0, showing - above)) * per_mark})">
      <Lump rock={forecast.throw.rock} marks={showing} per_mark={per_mark}/>
    </g>
    <g transform="translate(0 {F64(-above) * per_mark})">
      <rect x="-20" y="-12" width="40" height="24" rx="12"/>
      <text>{signed(forecast.clearance)}</text>
    </g>
  </g>
}
