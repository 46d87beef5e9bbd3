// The picture of the estuary.
import ./rules/levels
import ./scene/camera { Camera }
import ./scene/stones { Stack, stone_cells }
import ./scene/terrain { Soundings, Terrain }

var camera = camera_for_window()

fn camera_for_window() -> Camera {
  (width, height) = Window.size()
  Camera.for_window(width, height)
}

task follow_window {
  loop {
    await Window.wait_for(["resize"])
    @camera = camera_for_window()
  }
}

pub view Stage() {
  live game = levels.all[6].start()

  <svg viewBox="0 0 {@camera.width} {@camera.height}" role="img" aria-label="The estuary">
    <Terrain
      bed={@game.estuary.bed}
      high_water={@game.high_water}
      tide={@game.estuary.tide}
      camera={@camera}
    />
    for cell in stone_cells(@game.estuary, @camera) key cell.index() {
      <Stack estuary={@game.estuary} cell={cell} camera={@camera}/>
    }
    <Soundings estuary={@game.estuary} camera={@camera}/>
  </svg>
}
