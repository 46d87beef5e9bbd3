// The ground and the water, and the number that gives each space's height against the tide.
import ../rules/estuary { Bed, Estuary }
import ../rules/grid { all_cells }
import ./camera { Camera }
import ./contours

pub view Terrain(bed: Bed, high_water: Int, tide: Int, camera: Camera) {
  live sheets = contours.sheets(bed, high_water, camera)
  live bank = high_water + contours.freeboard

  <Paper
    outline="M-4000-4000H5000V5000H-4000Z"
    tint={water(tide - contours.lowest)}
    is_shoreline={false}
  />
  for sheet in @sheets {
    <Paper
      outline={sheet.outline}
      tint={tint_of(sheet.height, tide, @bank)}
      is_shoreline={sheet.height == tide + 1}
    />
  }
}

view Paper(outline: Str, tint: Tint, is_shoreline: Bool) {
  <path
    class="sheet"
    class.shoreline={is_shoreline}
    d={outline}
    fill="hsl({tint.hue} {tint.saturation}% {tint.lightness}%)"
  />
}

data Tint { hue: Int, saturation: Int, lightness: Int }

fn tint_of(height: Int, tide: Int, bank: Int) -> Tint {
  if height <= tide { return water(tide - height) }
  inland = height - bank
  if inland > 1 {
    return Tint { hue: 62 + inland * 9, saturation: 36, lightness: 80 - inland * 6 }
  }

  // Sand is darker where it's damp.
  dryness = min(height - tide, 6)
  Tint { hue: 38 + dryness, saturation: 52 + dryness * 4, lightness: 72 + dryness * 2 }
}

// The first few marks of depth change the color most.
fn water(depth: Int) -> Tint {
  deep = 100 * depth / (depth + 5)
  Tint { hue: 165 + deep * 58 / 100, saturation: 44 + deep / 4, lightness: 72 - deep * 70 / 100 }
}

pub fn signed(marks: Int) -> Text {
  if marks > 0 { "+{marks}" } else if marks < 0 { "−{-marks}" } else { "0" }
}

// A stone that's above the water carries its own number.
pub view Soundings(estuary: Estuary, camera: Camera) {
  for cell in all_cells() key cell.index() {
    if cell.is_bank() or (estuary.has_stone(cell) and estuary.is_dry(cell)) { continue }
    marks = estuary.clearance(cell)
    depth = estuary.tide - estuary.bed[cell.index()]
    <text
      class="sounding"
      class.dry={marks > 0}
      class.shallow={0 <= depth <= 3}
      class.doomed={marks == 1}
      data-space="{cell.column},{cell.row}"
      transform="translate({camera.middle(cell).svg()})"
    >
      {signed(marks)}
    </text>
  }
}
