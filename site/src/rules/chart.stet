// An estuary can be written as a chart, with a line for each row and a word for each space between
// the banks. "3" is water three marks deep, and "+2" is sand two marks high. A letter after either
// is a rock that already lies there: B for a boulder, C for a cobble and S for a slab.
import ./estuary { Estuary, Height, Stone }
import ./grid { cell_at, cell_count, columns, rows }
import ./rocks { Rock }

pub fn read(chart: Str) -> Estuary? {
  lines = chart.lines()
  if lines.size != rows { return none }

  var bed = List.filled(cell_count, Height(0)), stones = List<Stone>()
  for row, line in lines {
    words = line.words().list()
    if words.size != columns - 2 { return none }
    for at, word in words {
      cell = cell_at(at + 1, row)
      bed[cell.index()] = try read_height(word)
      if rock_for(word[word.size - 1]) is some(rock) { stones.push(Stone { cell, rock }) }
    }
  }

  Estuary.at_low_water(bed, stones)
}

fn read_height(word: Str) -> Height? {
  number = if rock_for(word[word.size - 1]) is none { word } else { word[..word.size - 1] }
  marks = try Height.of(try number.to_int())
  if word.starts_with("+") { marks } else { -marks }
}

expect read_height("-9223372036854775808") is none

table rock_for(letter: u8) -> Rock? {
  'B'  => :boulder
  'C'  => :cobble
  'S'  => :slab
  else => none
}
