import ../rules/level { Move }
import ../rules/levels

test "on every beat of a crossing, each walker is drawn on the foothold that their route says" {
  (level, camera) = (each(levels.all), each(Camera.all))
  var game = level.start()
  for move in level.solution + [Move.call] {
    match move {
      :throw(throw) => _ = game.throw(throw)
      :call => watch_crossing(edit game, camera)
    }
  }

  expect game.outcome() == :safe
}

fn watch_crossing(edit after: Game, camera: Camera) {
  before = copy after
  crossing = after.call_crossing()
  scene = Scene { before, after, event: :crossing(crossing) }
  expect not crossing.walkers.is_empty()
  for i, walker in crossing.walkers {
    for beat, cell in crossing.routes[i] {
      if cell.is_bank() { continue }
      pose = scene.pose(walker, (F64(beat) + stroll - 0.1) * beat_time, camera)
      expect pose.at.gap(camera.surface(before.estuary, cell)) < 0.01 and pose.hop < 0.01
    }

    expect scene.pose(walker, 0.0, camera).at == places.standing(before, walker, camera).at
    expect scene.pose(walker, scene.duration(), camera).at
        .gap(places.standing(after, walker, camera).at)
      < 0.01
  }
}
