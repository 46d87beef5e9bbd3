// Where people and piles are on the banks, while nobody is crossing.
import ../rules/family { Walker }
import ../rules/game { Game }
import ../rules/grid { columns }
import ../rules/throwing { Bank }
import ./camera { Camera, Point }
import ./people { Pose }

// `inland` is in columns from the bank's edge.
pub fn on_bank(bank: Bank, inland: F64, down: F64, camera: Camera) -> Point {
  if bank == :shore { return camera.place(F64(columns - 1) + inland, down) }

  // In the tall picture, people stand back so that their heads don't hide the water.
  camera.place(if camera == :tall { -0.5 - inland * 0.7 } else { -inland }, down)
}

pub fn throwing_spot(bank: Bank, camera: Camera) -> Point { on_bank(bank, 0.25, 3.0, camera) }

table waiting_spot(walker: Walker) -> (F64, F64) {
  :pip  => (0.3, 4.2)
  :gran => (0.55, 1.3)
  else  => (0.55, 5.6)
}

pub fn standing(game: Game, walker: Walker, camera: Camera) -> Pose {
  bank = game.bank_of(walker)
  (inland, down) = waiting_spot(walker)
  at = if game.thrower(bank) == walker {
    throwing_spot(bank, camera)
  } else {
    on_bank(bank, inland, down, camera)
  }

  Pose { at, faces_left: bank == :shore }
}
