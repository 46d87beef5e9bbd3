// The page: a heading, the estuary, a line of news and the controls.
import icons { Icon }
import router
import site
import widgets/shortcuts
import ./atlas { Atlas }
import ./ending { Ending }
import ./help { Help }
import ./hint
import ./journey
import ./keys
import ./news { News }
import ./piles { Piles }
import ./play
import ./presses
import ./roster { Roster }
import ./shelf
import ./sound
import ./stage { Stage }

// The built site works from any folder. The solver's 128-bit sets are far too slow as JavaScript.
const config = site.Config { base: "./", wasm: ["site/src/rules/solver"] }

// Nothing is saved but a game in progress, the result of a game, and the switch for the sound.
claim never uses Storage.set except [shelf.keep, shelf.amend, journey.record, sound.toggle]

// Only a call earns a result, and not a game that comes back.
claim never uses journey.record except [play.call_crossing]

task follow_address {
  restart on router.url

  wanted = journey.place_in_address()
  play.open(wanted)

  // A bare address would lead somewhere else after a win, so Back needs the full one.
  router.replace(wanted.link())
}

view Page() {
  var listener = shortcuts.Listener()

  <main
    class="game light"
    on.pointerup={presses.note_lift(event)}
    on.keydown={
      if @listener.press(event, keys.commands) is some(key) { keys.obey(key, event.repeat) }
    }
  >
    <title>"{play.level.title} · Stones Before the Tide"</title>
    <Heading/>
    <div class="stage" on.contextmenu={event.prevent_default()}><Stage/><Ending/></div>
    <div class="bulletin">
      <News/>
      // Once the game is over, its card has this button.
      if hint.offers_go_back and play.outcome == :undecided {
        <button on.click={hint.go_back()}>"Go back"</button>
      }
    </div>
    <div class="dock">
      <Roster/>
      <Piles/>
      <Orders/>
    </div>
  </main>
}

view Heading() {
  var is_choosing = false
  var is_learning = false

  fn close_dialog() {
    presses.ignore_repeats()
    @is_choosing = false
    @is_learning = false
  }

  <header class="heading">
    <hgroup>
      <p>"Stones Before the Tide"</p>
      <h1>{play.level.title}</h1>
    </hgroup>
    <p class="tip">{play.level.tip}</p>
    <TideGauge
      tide={play.game.estuary.tide}
      high_water={play.game.high_water}
      par={play.level.par()}
    />
    <nav>
      <button on.click={@is_choosing = true}>
        <Icon name={icons.map}/><span>"Estuaries"</span>
      </button>
      <button class="icon" aria-label="How to play" on.click={@is_learning = true}>
        <Icon name={icons.circle_question_mark}/>
      </button>
      <button class="icon" aria-label="Sound" aria-pressed={sound.is_on} on.click={sound.toggle()}>
        <Icon name={if sound.is_on { icons.volume_2 } else { icons.volume_x }}/>
      </button>
    </nav>
  </header>
  if @is_choosing { <Atlas on.close={close_dialog()}/> }
  if @is_learning { <Help on.close={close_dialog()}/> }
}

view TideGauge(tide: Int, high_water: Int, par: Int) {
  <div class="gauge">
    <p><strong>"Tide {tide}"</strong>" · par {par}"</p>
    <div aria-hidden="true">
      for mark in 1..=high_water {
        <i class.covered={mark <= tide} class.par={mark == par}></i>
      }
    </div>
  </div>
}

view Orders() {
  <div class="orders">
    <button class="primary call" disabled={not play.can_call} on.click={play.call_crossing()}>
      <Icon name={icons.footprints}/>"Call the crossing"
    </button>
    <button disabled={not play.can_undo} on.click={play.undo()}>
      <Icon name={icons.undo_2}/><span>"Undo"</span>
    </button>
    <button
      disabled={not play.can_restart}
      on.click={
        if play.outcome != :undecided { presses.ignore_repeats() }
        play.start_over()
      }
    >
      <Icon name={icons.rotate_ccw}/><span>"Restart"</span>
    </button>
    <button
      class="hint"
      class.offer={hint.offers_move}
      aria-pressed={if not hint.offers_move { hint.is_on }}
      disabled={not hint.can_ask}
      on.click={
        presses.ignore_repeats()
        hint.press()
      }
    >
      if hint.offers_move { "Show a move" } else { <Icon name={icons.flag}/><span>"Hint"</span> }
    </button>
  </div>
}
