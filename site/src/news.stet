// The line of news under the picture, and which message has it.
import ./aim
import ./hint
import ./play
import ./rules/throwing { Throw }
import ./words

// The first of these messages that applies has the line.
pub view News() {
  <p class="news" role="status">
    if not @is_about_stone and aim.bare_space is some(cell) {
      <span class="sr-only">"Space {words.space(cell)}. "</span>
    }
    if holding(@about_stone) is some(sentence) {
      <span>{sentence}</span>
    } else if holding(@from_hint) is some(sentence) {
      <span>{sentence}</span>
      if hint.flagged is not none and hint.flagged == aim.space {
        <strong class="touch-only" class.touched={aim.is_by_touch}>" Tap it to throw."</strong>
      }
    } else if play.scene is some(scene) {
      match scene.event {
        :throw(_) => <span>"Heave!"</span>
        :crossing(crossing) => <span>{words.during_crossing(crossing.walkers)}</span>
      }
    } else if aim.outlook is some(forecast) {
      <span class="sr-only">"Space {words.space(forecast.throw.aim)}. "</span>
      <span>{words.before_throw(forecast)}</span>
      <strong class="touch-only" class.touched={aim.is_by_touch}>" Tap it again to throw."</strong>
    } else if @last_report is some(sentence) {
      <span>{sentence}</span>
    } else if not play.current.turns.is_empty() {
      <span>"Carrying on where you left off."</span>
    } else {
      <span>
        "Pick a rock, and aim it at the water. Each number is a height against the tide, and a ring marks a next step."
      </span>
    }
  </p>
}

// An answer to the player, which holds the line until the aim moves. It hides the preview of the
// throw that it was given `over`, and gives way to that of any other.
data Notice { sentence: Text, over: Throw? }

var about_stone: Notice? = none
var from_hint: Notice? = none

fn holding(notice: Notice?) -> Text? {
  given = try notice
  has_aim_moved = aim.outlook is some(forecast) and forecast.throw != given.over
  if has_aim_moved { none } else { given.sentence }
}

pub live is_about_stone = holding(@about_stone) is not none

// What happened last. It's none in a game that's just been opened or restarted.
var last_report: Text? = none

pub fn report(take sentence: Text?) {
  @last_report = sentence
  move_on()
}

// A stone is taken back with the aim on it, so a mere report would be hidden by the preview there.
pub fn tell_of_stone(sentence: Str) {
  @last_report = sentence
  @about_stone = Notice { sentence, over: aim.outlook?.throw }
}

// The sentence is none once the hint is hidden.
pub fn tell_hint(take sentence: Text?, over: Throw?) {
  @from_hint = sentence.map(said => Notice { sentence: said, over })
  move_on()
}

// A stone's notice is over for good at the next message, new aim or pick of a rock. The hint's
// lasts as long as the hint does, so it has the line again if the aim goes or comes back.
pub fn move_on() { @about_stone = none }
