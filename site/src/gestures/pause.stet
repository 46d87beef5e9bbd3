// The pause after a right-click or a hold. The top that was picked may have gone from under the
// pointer, but the pointer goes on meaning that space, and doesn't aim afresh over the news.
import ./pointers { Spot, is_touching, point_of }
import ../play
import ../rules/grid { Cell }
import ../scene/camera { Camera }

var spot: Spot? = none

pub fn begin(at: Spot) { @spot = at }

// It's none once the pointer strays, or hovers over another space's stone or height.
pub fn kept_space(event: PointerEvent, camera: Camera) -> Cell? {
  paused = try @spot
  is_hovering_elsewhere = not is_touching(event)
    and camera.drawn_at(play.game.estuary, point_of(event, camera)) is some(cell)
    and cell != paused.cell
  if paused.is_kept_by(event) and not is_hovering_elsewhere { paused.cell } else { none }
}

pub fn end_for(event: PointerEvent) {
  if @spot?.pointer == event.id { @spot = none }
}

pub fn cancel() { @spot = none }
