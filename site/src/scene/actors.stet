// The family and their rocks.
import ../rules/family { Walker }
import ../rules/game { Game }
import ../rules/throwing { Bank }
import ./camera { Camera }
import ./motion { Scene }
import ./people { Figure, Pose }
import ./places
import ./stones { Lump }

pub data Actor { key walker: Walker, pose: Pose }

pub fn at_rest(game: Game, camera: Camera) -> List<Actor> {
  arms = if game.walkers_on(:sandbank).is_empty() { 145.0 } else { 12.0 }
  Walker.all.map(walker => Actor {
    walker,
    pose: Pose { ..places.standing(game, walker, camera), arms },
  })
}

pub fn in_scene(scene: Scene, seconds: F64, camera: Camera) -> List<Actor> {
  Walker.all.map(walker => Actor { walker, pose: scene.pose(walker, seconds, camera) })
}

pub view Family(actors: [Actor]) {
  for actor in actors.sorted_by(actor => actor.pose.at.y.ordered_bits()) {
    <Figure walker={actor.walker} pose={actor.pose}/>
  }
}

// The rocks that are still on a bank, in rows of three.
pub view Heap(game: Game, bank: Bank, camera: Camera) {
  middle = places.on_bank(bank, 0.95, if camera == :tall { 2.3 } else { 3.2 }, camera)

  <g class="heap {bank.name}" transform="translate({middle.svg()}) scale(0.46)">
    for at, rock in game.pile(bank) key at {
      <g transform="translate({(at % 3) * 44 - 56 + at / 3 * 22} {at / 3 * 26 + at % 2 * 7})">
        <Lump rock={rock} marks={rock.height}/>
      </g>
    }
  </g>
}
