import ./chart
import ./estuary { Estuary }

// An estuary that's nine marks deep, apart from its middle row, which is given as in a chart.
pub fn with_middle_row(row: Str) -> Estuary {
  deep = "9 9 9 9 9 9 9 9 9 9 9\n".repeat(3)
  chart.read("{deep}{row}\n{deep}") else panic("the row isn't part of a chart")
}
