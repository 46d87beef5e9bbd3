import ../rules/levels

test "on every beat of a crossing, each walker is drawn on the foothold that their route says" (
  camera: Camera,
) {
  var before = levels.all[0].start()
  for move in levels.all[0].solution {
    if move is :throw(throw) { _ = before.throw(throw) }
  }

  var after = copy before
  crossing = after.call_crossing()
  scene = Scene { before, after, event: :crossing(crossing) }
  expect crossing.walkers.size == 4
  for i, walker in crossing.walkers {
    for beat, cell in crossing.routes[i] {
      if cell.is_bank() { continue }
      pose = scene.pose(walker, (F64(beat) + stroll - 0.1) * beat_time, camera)
      expect pose.at.gap(camera.surface(before.estuary, cell)) < 0.01 and pose.hop < 0.01
    }

    expect scene.pose(walker, 0.0, camera).at == places.standing(before, walker, camera).at
    expect scene.pose(walker, scene.duration(), camera).at
        .gap(places.standing(after, walker, camera).at)
      < 0.01
  }
}
