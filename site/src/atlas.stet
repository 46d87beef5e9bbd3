// The list of estuaries to choose from.
import icons { Icon }
import widgets/dialog { Dialog }
import ./journey
import ./play
import ./rules/levels
import ./rules/place { Place }
import ./rules/records
import ./scene/camera { Camera }
import ./scene/terrain { Terrain }
import ./stars { Stars }

pub view Atlas(on.close) {
  var today = journey.todays_place()
  var surprise = journey.random_place()

  <Dialog class="atlas" aria-label="Estuaries" on.close={on.close()}>
    <header>
      <h2>"Estuaries"</h2>
      <button class="ghost icon" aria-label="Close" on.click={on.close()}>
        <Icon name={icons.x}/>
      </button>
    </header>
    <ol>
      for number in 1..=levels.all.size {
        <li>
          <Entry
            place={:charted(number)}
            label="{number}. {levels.all[number - 1].title}"
            on.choose={on.close()}
          />
        </li>
      }
      <li><Entry place={@today} label="Today's tide" on.choose={on.close()}/></li>
      <li><Entry place={@surprise} label="Somewhere wild" on.choose={on.close()}/></li>
    </ol>
  </Dialog>
}

view Entry(place: Place, label: Str, on.choose) {
  live level = place.level()

  <a href={place.link()} aria-current={if place == play.place { "page" }} on.click={on.choose()}>
    <svg viewBox="0 0 {Camera.wide.width} {Camera.wide.height}" aria-hidden="true">
      <Terrain
        bed={@level.estuary.bed}
        high_water={@level.start().high_water}
        tide={0}
        camera={:wide}
      />
    </svg>
    <strong>{label}</strong>
    <small>
      if journey.best(place) is some(throws) {
        <span>"Best {throws} · par {@level.par()}"</span>
        <Stars earned={records.stars(throws, @level.par())}/>
      } else if journey.has_crossed(place) {
        <span>"With help · par {@level.par()}"</span>
        <Stars earned={records.stars_with_help}/>
      } else {
        <span>"Par {@level.par()}"</span>
      }
    </small>
  </a>
}
