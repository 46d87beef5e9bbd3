// What the player has picked: a rock to throw, and a walker whose rings show.
import ./news
import ./play
import ./rules/family { Walker }
import ./rules/throwing { Hand, all_hands }

// The rock that was picked stays in hand for as long as there's one like it to throw.
var picked: Hand? = none
live hands = all_hands.filter(hand => play.game.obstacle(hand.bank, hand.rock) is none)

pub live in_hand: Hand? = if @picked is some(hand) and @hands.has(hand) {
  hand
} else {
  @hands.first()
}

pub fn pick_rock(hand: Hand) {
  @picked = hand
  news.move_on()
}

pub fn pick_next_rock() {
  hand = @in_hand else return
  at = @hands.find(hand) else panic("the rock in hand is one that can be thrown")
  pick_rock(@hands[(at + 1) % @hands.size])
}

// The picture shows where a stone would help one of those who have no route.
var chosen: Walker? = none
live stuck = play.game.walkers_on(:sandbank).filter(walker => not play.prospect.walkers.has(walker))

pub live followed: Walker? = if @chosen is some(walker) and @stuck.has(walker) {
  walker
} else {
  @stuck.first()
}

pub fn pick_walker(walker: Walker) { @chosen = walker }

pub fn clear() {
  @picked = none
  @chosen = none
}
