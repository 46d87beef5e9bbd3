import ./helpers { with_slabs }

test "among any stones, the approaches that work are true, and miss no space that a throw can reach" (
  cells: [Cell; 12],
  hand: Hand,
) {
  estuary = with_slabs(cells)
  rests = all_cells()
    .map(aim => throwing.fly(estuary, Throw { from: hand.bank, rock: hand.rock, aim })?.rests)

  for cell in all_cells() {
    working = approaches(hand, cell).filter(approach => approach.works_among(Spaces.of(cells)))
    expect working.all(approach => rests[approach.aim.index()] == cell)
    expect working.is_empty() == not rests.has(cell)
  }
}
