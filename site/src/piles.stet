// The rocks that are left, as buttons to pick one by.
import ./picks
import ./play
import ./rules/rocks { Rock }
import ./rules/throwing { Bank, Hand }
import ./scene/stones { Lump }
import ./words

pub view Piles() {
  <div class="piles">
    <Pile bank={:sandbank} title="On the sandbank" rocks={play.level.sandbank_pile}/>
    if not play.level.shore_pile.is_empty() {
      <Pile bank={:shore} title="On the shore" rocks={play.level.shore_pile}/>
    }
  </div>
}

// `rocks` is the pile as it began, so that a button stays in its place when its rocks run out.
view Pile(bank: Bank, title: Str, rocks: [Rock]) {
  <section class="pile" aria-label={title}>
    <h2>{title}</h2>
    <div>
      for rock in Rock.all if rocks.has(rock) { <RockButton hand={Hand { bank, rock }}/> }
    </div>
  </section>
}

view RockButton(hand: Hand) {
  rock = hand.rock
  left = play.game.pile(hand.bank).count(other => other == rock)
  obstacle = play.game.obstacle(hand.bank, rock)

  <button
    class="plain rock"
    data-rock="{hand.bank.name} {rock.name}"
    aria-pressed={picks.in_hand == hand}
    disabled={obstacle is not none}
    on.click={picks.pick_rock(hand)}
  >
    <svg viewBox="-34 -48 68 68" aria-hidden="true"><Lump rock={rock} marks={rock.height}/></svg>
    <b class="left">"×{left}"</b>
    <strong>{rock.title}</strong>
    <small>"{rock.height} high"</small>
    if obstacle is some(refusal) {
      <small class="detail">{words.excuse(refusal)}</small>
    } else {
      <small class="detail">
        "flies {rock.reach}" if rock.skid > 0 { ", skids {rock.skid}" }
      </small>
    }
  </button>
}
