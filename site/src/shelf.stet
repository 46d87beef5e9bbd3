// The games in progress, which the browser keeps. Each has a key of its own, so a damaged one or a
// save in another tab can't lose the rest.
import ./rules/keeping
import ./rules/place { Place }
import ./rules/session { Session }

const prefix = "stones-before-the-tide-game/"

pub fn resume(place: Place) -> Session { keeping.read(place, fetch(place.key())) }

pub fn keep(session: Session) {
  name = session.place.key()

  // If there's no room for this game, an older one mustn't come back in its place.
  if not store(name, keeping.write(session)) { _ = store(name, none) }
}

fn fetch(name: Str) -> Text? { Storage.get(:local, prefix + name) }
fn store(name: Str, text: Str?) -> Bool { Storage.set(:local, prefix + name, text) }
