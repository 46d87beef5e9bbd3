// Rocks, whether they're in a pile, in the air or standing in the water.
import ../rules/estuary { Estuary }
import ../rules/grid { Cell, all_cells }
import ../rules/rocks { Rock }
import ./camera { Camera, mark_height }
import ./terrain { signed }

// The half widths of a rock's foot and of its top, and the outline of its top.
table shape(rock: Rock) -> (F64, F64, Str) {
  :boulder => (29.0, 23.0, "M-23 0Q-22-12-6-14Q16-16 23-1Q22 11 5 13Q-18 14-23 0Z")
  :cobble  => (23.0, 20.0, "M-20 0Q-19-12 0-12Q19-12 20 0Q18 12 0 12Q-19 11-20 0Z")
  :slab    => (30.0, 30.0, "M-30 0L-19-12L13-13L30 0L19 12L-14 13Z")
}

// A rock with the middle of its foot at the origin, and `marks` of its height showing.
pub view Lump(rock: Rock, marks: Int, per_mark: F64 = mark_height) {
  (foot, top, face) = shape(rock)
  rise = F64(marks) * per_mark

  <g class="lump {rock.name}">
    if rock == :slab {
      <path class="side" d="M-30 {-rise}V0L-14 13L19 12L30 0V{-rise}Z"/>
    } else {
      <path
        class="side"
        d="M{-top} {-rise}Q{-foot - 2.0} {-rise * 0.6} {-foot} 0A{foot} {foot * 0.56} 0 0 0 {foot} 0Q{foot + 2.0} {-rise * 0.6} {top} {-rise}Z"
      />
    }
    <path class="top" d={face} transform="translate(0 {-rise})"/>
  </g>
}

// Everything in one space, with as much of each rock as the tide leaves showing.
pub view Stack(estuary: Estuary, cell: Cell, camera: Camera) {
  rocks = estuary.stack(cell)
  clearance = estuary.clearance(cell)

  <g class="stack-of-rocks" transform="translate({camera.middle(cell).svg()})">
    if clearance <= 0 {
      if rocks.last() is some(rock) { <g class="sunken"><Lump rock={rock} marks={1}/></g> }
    } else {
      per_mark = camera.per_mark(clearance)
      <ellipse
        class="foam"
        class.beached={estuary.bed[cell.index()] > estuary.tide}
        cy="2"
        rx="35"
        ry="19"
      />
      for at, rock in rocks key at {
        top = clearance - rocks[at + 1..].sum(above => above.height)
        if top <= 0 { continue }
        showing = min(top, rock.height)
        <g transform="translate(0 {F64(showing - top) * per_mark})">
          <Lump rock={rock} marks={showing} per_mark={per_mark}/>
        </g>
      }
      <text
        class="clearance"
        class.doomed={clearance == 1}
        data-space="{cell.column},{cell.row}"
        y={F64(-clearance) * per_mark}
      >
        {signed(clearance)}
      </text>
    }
  </g>
}

// The spaces that have stones, from the back of the picture to the front.
pub fn stone_cells(estuary: Estuary, camera: Camera) -> List<Cell> {
  all_cells()
    .filter(cell => estuary.has_stone(cell))
    .sorted_by(cell => camera.middle(cell).y.ordered_bits())
}
