// The estuaries that can be opened.
import ./level { Level }
import ./levels
import ./wild

// The charted estuaries are numbered from 1, and a wild one is made up from its number.
pub type Place = charted(Int) | wild(u32)

pub fn Place.level(self) -> Level {
  match self {
    :charted(number) => levels.all[number - 1]
    :wild(seed) => wild.level(seed)
  }
}

pub fn Place.link(self) -> Href {
  match self {
    :charted(number) => "?estuary={number}"
    :wild(seed) => "?wild={seed}"
  }
}

// Its name among the player's records.
pub fn Place.key(self) -> Text {
  match self {
    :charted(number) => "estuary={number}"
    :wild(seed) => "wild={seed}"
  }
}
