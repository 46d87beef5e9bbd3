// The games in progress, which the browser keeps. Each has a key of its own, so a damaged one or a
// save in another tab can't lose the rest.
import ./journey
import ./rules/keeping { Stamp }
import ./rules/place { Place }
import ./rules/session { Session }

const prefix = "stones-before-the-tide-game/"

pub fn resume(place: Place) -> Session {
  claim never uses Storage.set

  keeping.read(place, fetch(place.key()))
}

pub fn keep(session: Session) {
  claim before Storage.set(_, key, _) { key != journey.records_key }

  name = session.place.key()
  others = stamps().filter(stamp => stamp.estuary != name)
  if keeping.write(session, keeping.next_serial(others)) is some(text) and store(name, text) {
    for gone in keeping.surplus(others) { _ = store(gone.estuary, none) }
  } else {
    // If there was no room for this game, an earlier state of it mustn't come back in its place.
    _ = store(name, none)
  }
}

// Brings a kept game's help up to date. That isn't playing, so the game stays where it is among the
// others, and doesn't replace one that another tab has played since.
pub fn amend(session: Session) {
  claim before Storage.set(_, key, _) { key != journey.records_key }

  name = session.place.key()
  serial = keeping.serial_of(session, fetch(name)) else return
  if not store(name, keeping.write(session, serial)) { _ = store(name, none) }
}

fn stamps() -> List<Stamp> {
  Storage.keys(:local).filter_map(key => {
    name = try key.strip_prefix(prefix)
    keeping.stamp(name, fetch(name))
  })
}

fn fetch(name: Str) -> Text? { Storage.get(:local, prefix + name) }
fn store(name: Str, text: Str?) -> Bool { Storage.set(:local, prefix + name, text) }
