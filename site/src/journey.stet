// Which estuary is open, which is kept in the address, and how the player has done at each.
import locale
import router
import storage
import ./rules/levels
import ./rules/place { Place }
import ./rules/records { Records }
import ./rules/session { Win }

// Everyone gets the same wild estuary on the same date.
pub fn todays_place() -> Place {
  date = locale.local_date(Clock.now()) else return random_place()
  :wild(u32(date.year * 10_000 + date.month * 100 + date.day))
}

pub fn random_place() -> Place { :wild(u32(Random.below(1_000_000))) }

pub fn place_after(place: Place) -> Place {
  match place {
    :charted(number) if number < levels.all.size => :charted(number + 1)
    else => random_place()
  }
}

pub const records_key = "stones-before-the-tide"

live saved = storage.slot(records_key, Records {})

pub fn best(place: Place) -> Int? { @saved.value.best.get(place.key()) }
pub fn has_crossed(place: Place) -> Bool { @saved.value.has_crossed(place.key()) }

pub fn record(win: Win) { @saved.change(it => it.add(win)) }

// An address that names no estuary leads to the first one that hasn't been crossed, or to
// today's if they all have.
pub fn place_in_address() -> Place {
  if router.query("wild")?.to_int() is some(number) and u32.of(number) is some(seed) {
    return :wild(seed)
  }

  if router.query("estuary")?.to_int() is some(number) and 1 <= number <= levels.all.size {
    return :charted(number)
  }

  for number in 1..=levels.all.size {
    if not has_crossed(:charted(number)) { return :charted(number) }
  }

  todays_place()
}
