import ../rules/helpers { with_middle_row }

test "each shoal has a loop of its own, on the sheets that it reaches" {
  bed = with_middle_row("9 9 9 +2 9 9 9 +1 9 9 9").bed
  loops =
    Map.of(sheets(bed, 4, :wide), sheet => (sheet.height, sheet.outline.split('M').list().size - 1))

  // Two of the loops are the sandbank and the shore.
  expect [loops.get(1), loops.get(2), loops.get(3)] == [4, 3, 2]
}
