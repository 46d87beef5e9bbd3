// The family, with how each one is placed. Picking someone shows where they need a stone.
import ./picks
import ./play
import ./rules/family { Walker }
import ./scene/people { Portrait }

pub view Roster() {
  <section class="roster" aria-label="The family">
    <h2>"The family, in order of choosing"</h2>
    <div>
      for walker in Walker.all { <Member walker={walker}/> }
    </div>
  </section>
}

view Member(walker: Walker) {
  is_ashore = play.game.bank_of(walker) == :shore
  has_route = play.prospect.walkers.has(walker)

  <button
    class="plain member {walker.name}"
    aria-pressed={picks.followed == walker}
    disabled={is_ashore or has_route}
    on.click={picks.pick_walker(walker)}
  >
    <Portrait walker={walker}/>
    <span class="who">
      <strong>{walker.title}</strong>" "<small><span>"stride "</span>{walker.stride}</small>
    </span>
    <span class="state" class.ready={has_route} class.ashore={is_ashore}>
      if is_ashore { "Ashore" } else if has_route { "Can cross" } else { "No route" }
    </span>
  </button>
}
