// The layers of the picture, from the sea bed up.
import ./aim
import ./hint
import ./news
import ./picks
import ./play
import ./playback
import ./rules/throwing { Bank }
import ./scene/actors { Family, Heap }
import ./scene/aiming { Preview, Reach, Sight }
import ./scene/camera { Camera }
import ./scene/effects { Ripples, Thrown }
import ./scene/scenery { Ferry, Gulls, Scenery, TidePost }
import ./scene/stones { Stack, stone_cells }
import ./scene/terrain { Soundings, Terrain }
import ./scene/trails { Flag, NextSteps, Trails }

live estuary = play.game.estuary

pub view Picture(camera: Camera) {
  <Backdrop camera={camera}/>
  if play.outcome == :undecided and not play.is_busy { <Advice camera={camera}/> }
  <Trails crossing={play.prospect} estuary={@estuary} camera={camera}/>
  if hint.flagged is some(cell) { <Flag cell={cell} camera={camera}/> }
  <Footholds camera={camera}/>
  for bank in Bank.all { <Heap game={play.game} bank={bank} camera={camera}/> }
  <Action camera={camera}/>
  if play.outcome == :stranded { <Ferry camera={camera}/> }
  <Gulls camera={camera}/>
  if aim.bare_space is some(cell) {
    <Sight cell={cell} camera={camera}/>
  } else if aim.outlook is some(forecast) {
    // Where a stone has just been taken back, a ghost would look as if it hadn't gone.
    if news.is_about_stone {
      <Sight cell={forecast.throw.aim} camera={camera}/>
    } else {
      <Preview forecast={forecast} estuary={@estuary} camera={camera}/>
    }
  }
}

view Backdrop(camera: Camera) {
  live high_water = play.game.high_water

  <Terrain bed={@estuary.bed} high_water={@high_water} tide={@estuary.tide} camera={camera}/>
  <Scenery camera={camera}/>
  if camera == :wide {
    <TidePost marks_left={@high_water - @estuary.tide} at={camera.place(1.2, -0.55)}/>
  }
}

view Advice(camera: Camera) {
  if picks.in_hand is some(hand) {
    <Reach bank={hand.bank} rock={hand.rock} camera={camera}/>
  }
  if picks.followed is some(walker) {
    <NextSteps walker={walker} hand={picks.in_hand} estuary={@estuary} camera={camera}/>
  }
}

// The numbers on the water go over sunken stones, but behind those that stand out of it.
view Footholds(camera: Camera) {
  live cells = stone_cells(@estuary, camera)

  for cell in @cells if not @estuary.is_dry(cell) key cell.index() {
    <Stack estuary={@estuary} cell={cell} camera={camera}/>
  }
  <Soundings estuary={@estuary} camera={camera}/>
  for cell in @cells if @estuary.is_dry(cell) key cell.index() {
    <Stack estuary={@estuary} cell={cell} camera={camera}/>
  }
}

// Only this part is drawn again for each frame.
view Action(camera: Camera) {
  if playback.splash is some(splash) {
    <Ripples key={splash.number} at={camera.middle(splash.cell)}/>
  }
  if play.scene is some(scene) {
    <Family actors={actors.in_scene(scene, playback.seconds, camera)}/>
    if scene.missile(playback.seconds, camera) is some(missile) { <Thrown missile={missile}/> }
  } else {
    <g class.cheering={play.outcome == :safe}>
      <Family actors={actors.at_rest(play.game, camera)}/>
    </g>
  }
}
