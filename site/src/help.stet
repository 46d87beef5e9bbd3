// The rules, in a dialog.
import icons { Icon }
import widgets/dialog { Dialog }
import widgets/shortcuts
import ./keys
import ./rules/rocks { Rock }
import ./scene/stones { Lump }

table character(rock: Rock) -> Str {
  :boulder => "It's heavy, and takes a grown-up to lift."
  :cobble  => "It flies the farthest, and stays where it lands."
  :slab    => "It skids up to three more, unless it lands on a stone or runs into one."
}

pub view Help(on.close) {
  <Dialog class="help" aria-label="How to play" on.close={on.close()}>
    <header>
      <h2>"How to play"</h2>
      <button class="ghost icon" aria-label="Close" on.click={on.close()}>
        <Icon name={icons.x}/>
      </button>
    </header>
    <p>"Get the whole family from the sandbank to the shore, in as few throws as you can."</p>
    <ol>
      <li>
        <b>"Read the water. "</b>
        "Each number is a height in marks, above or below the tide. Only a plus is dry."
      </li>
      <li>
        <b>"Throw a rock. "</b>
        "It adds its height to the space where it stops, even on top of another. "
        "Then the tide rises one mark, and every number drops by one."
      </li>
      <li>
        <b>"Mind their strides. "</b>
        "Pip can step two spaces, and Uncle five. The rings show where a stone would take someone farther, allowing for the mark that it adds to the tide. "
        "A ring is faint and dashed if the rock in hand can't rest there and stand dry."
      </li>
      <li>
        <b>"Call the crossing. "</b>
        "Everyone who has a route takes it, one to a stone, and the shortest legs choose first. "
        "The rest wait, and you can go on throwing."
      </li>
      <li>
        <b>"Take back one stone. "</b>
        "Right-click it, hold a finger or a pen still on it for a second, or aim at it and press Delete or Backspace. "
        "The top stone goes back to its pile, the tide falls a mark, and that throw no longer counts. "
        "It has to be one that you threw, and it stays if a later skid or crossing depended on it."
      </li>
      <li>
        <b>"Ask for a hint. "</b>
        "Hint says how few throws can still win. If none can, Go back undoes just enough moves. Both are free. "
        "Press it again to be shown a move, with a flag on the space to aim at. "
        "A win with that help earns one star and is never a best. Restart to try without it."
      </li>
    </ol>
    <ul class="kinds">
      for rock in Rock.all {
        <li>
          <svg viewBox="-34 -48 68 68" aria-hidden="true">
            <Lump rock={rock} marks={rock.height}/>
          </svg>
          <b>{rock.title}</b>
          "{rock.height} marks high, and falls short beyond {rock.reach} spaces. {character(rock)}"
        </li>
      }
    </ul>
    <details>
      <summary>"Playing with the keyboard"</summary>
      <p>"Aim with the arrow keys, and then throw with Enter or Space."</p>
      <shortcuts.Sheet commands={keys.commands}/>
    </details>
  </Dialog>
}
