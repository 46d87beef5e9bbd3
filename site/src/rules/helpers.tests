import ./chart
import ./estuary { Estuary, Stone }
import ./grid { Cell, cell_at, columns, distance, rows }

// An estuary that's nine marks deep, apart from its middle row, which is given as in a chart.
pub fn with_middle_row(row: Str) -> Estuary {
  deep = "9 9 9 9 9 9 9 9 9 9 9\n".repeat(3)
  chart.read("{deep}{row}\n{deep}") else panic("the row isn't part of a chart")
}

// An estuary that's three marks deep, with a slab standing dry in each of these spaces.
pub fn with_slabs(cells: [Cell]) -> Estuary {
  Estuary.at_low_water(List.filled(91, -3), cells.map(cell => Stone { cell, rock: :slab }))
}

// Measures to every middle in a honeycomb that goes on past the edges, where a column is √3 half
// rows wide.
pub fn nearest_to_line(from: Cell, toward: Cell, spaces: Int) -> Cell? {
  part = F64(spaces) / F64(distance(from, toward))
  x = F64(from.column) + F64(toward.column - from.column) * part
  y = F64(from.half_rows()) + F64(toward.half_rows() - from.half_rows()) * part
  var nearest: Cell? = none, least = 1e9
  for row in -2..rows + 2 {
    for column in -2..columns + 2 {
      gap = ((F64(column) - x) * F64(3).sqrt()).hypot(F64(2 * row + column.floor_mod(2)) - y)
      is_inside = 0 <= row < rows and 0 <= column < columns
      if gap < least - 1e-6 or (gap < least + 1e-6 and nearest is none) {
        least = gap
        nearest = if is_inside { cell_at(column, row) } else { none }
      }
    }
  }

  nearest
}
