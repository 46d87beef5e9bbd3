// The card that's laid over the picture when a game is decided.
import router
import ./journey
import ./play
import ./presses
import ./rules/records
import ./stars { Stars }
import ./words
import ./hint

pub view Ending() {
  match play.outcome {
    :safe => <Safe throws={play.game.estuary.tide} par={play.level.par()}/>
    :stranded => <Stranded/>
    :undecided => {}
  }
}

// It takes the focus, so a Space that's still down from the last move mustn't press its button.
view Card(children: view()) {
  <section
    class="ending"
    aria-label="The result"
    on.keydown={if event.repeat and event.key == " " { event.prevent_default() }}
  >
    children()
  </section>
}

// Each of a card's buttons closes it, and uncovers the water.
view Choice(on.choose, children: view(), ...button) {
  <button
    ...
    on.click={
      presses.ignore_repeats()
      on.choose()
    }
  >
    children()
  </button>
}

view Safe(throws: Int, par: Int) {
  is_helped = play.current.is_helped
  best = journey.best(play.place)

  <Card>
    <div class="award">
      <Stars earned={if is_helped { records.stars_with_help } else { records.stars(throws, par) }}/>
    </div>
    <h2>"Home and dry!"</h2>
    if is_helped {
      <p>{words.score_with_help(throws, best)}</p>
    } else {
      <p>{words.score(throws, par, best else throws)}</p>
    }
    <footer>
      <Choice on.choose={play.start_over()}>"Play again"</Choice>
      <Choice
        class="primary"
        autofocus
        on.choose={router.push(journey.place_after(play.place).link())}
      >
        "Next estuary"
      </Choice>
    </footer>
  </Card>
}

view Stranded() {
  <Card>
    <h2>"Cut off by the tide"</h2>
    <p>
      "There's no rock left that anyone can throw, so "
      "{words.names(play.game.walkers_on(:sandbank))} will have to wait for the ferry."
    </p>
    <footer>
      <Choice on.choose={play.undo()}>"Undo last move"</Choice>
      <Choice on.choose={hint.go_back()}>"Go back"</Choice>
      <Choice class="primary" autofocus on.choose={play.start_over()}>"Try again"</Choice>
    </footer>
  </Card>
}
