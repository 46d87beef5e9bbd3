// Which estuary is open, which is kept in the address, and how the player has done at each.
import router
import storage
import ./rules/level { Level }
import ./rules/levels
import ./rules/records { Records }

// The charted estuaries are numbered from 1.
pub type Place = charted(Int)

pub fn Place.level(self) -> Level {
  match self {
    :charted(number) => levels.all[number - 1]
  }
}

pub fn Place.link(self) -> Href {
  match self {
    :charted(number) => "?estuary={number}"
  }
}

pub fn Place.next(self) -> Place? {
  match self {
    :charted(number) => if number < levels.all.size { :charted(number + 1) } else { none }
  }
}

fn Place.key(self) -> Text {
  match self {
    :charted(number) => "estuary={number}"
  }
}

live saved = storage.slot("stones-before-the-tide", Records {})

pub fn best(place: Place) -> Int? { @saved.value.best.get(place.key()) }

pub fn record(place: Place, throws: Int) {
  name = place.key()
  @saved.change(it => it.add(name, throws))
}

// An address that names no estuary leads to the first one that hasn't been crossed.
pub fn place_in_address() -> Place {
  if router.query("estuary")?.to_int() is some(number) and 1 <= number <= levels.all.size {
    return :charted(number)
  }

  for number in 1..=levels.all.size {
    if best(:charted(number)) is none { return :charted(number) }
  }

  :charted(1)
}
