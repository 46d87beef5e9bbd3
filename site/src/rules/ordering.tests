import ./grid { Column, Row, cell_at }
import ./level { far, near }
import ./levels
import ./rocks { Rock }
import ./throwing { Bank }

fn put(bank: Bank, rock: Rock, column: Column, row: Row) -> Placing {
  Placing { hand: Hand { bank, rock }, cell: cell_at(column, row) }
}

fn moves_in(number: Int, plan: [Placing]) -> List<Move>? {
  survey = Survey.of(Position.of(levels.all[number - 1].start()))
  moves_for(survey, plan, survey.party)
}

test "a slab comes after the stone that stops it, and before one that's in its way" {
  (slab, stop) = (put(:sandbank, :slab, 4, 3), put(:sandbank, :cobble, 5, 2))
  expect moves_in(3, [slab]) is none
  expect moves_in(3, [slab, stop]) == [near(:cobble, 5, 2), near(:slab, 2, 3)]
  expect moves_in(3, [put(:sandbank, :cobble, 7, 4), put(:sandbank, :slab, 10, 5)])
    == [near(:slab, 7, 4), near(:cobble, 7, 4)]
}

test "the shore's pile needs a call, and the call needs a route" {
  (near_boulder, far_boulder) = (put(:sandbank, :boulder, 4, 2), put(:shore, :boulder, 10, 3))
  expect moves_in(5, [far_boulder]) is none
  expect moves_in(5, [far_boulder, near_boulder])
    == [near(:boulder, 4, 2), :call, far(:boulder, 10, 3)]
}

test "the call comes before the tide takes its route" {
  expect moves_in(9, [put(:sandbank, :boulder, 1, 0), put(:shore, :cobble, 10, 3)])
    == [:call, near(:boulder, 1, 0), far(:cobble, 10, 3)]
}

test "the call waits until Gran can't go, if she's needed for a boulder" {
  (boulder, cobble) = (put(:sandbank, :boulder, 4, 3), put(:shore, :cobble, 10, 3))
  expect moves_in(8, [boulder, boulder, cobble])
    == [near(:boulder, 4, 3), :call, near(:boulder, 4, 3), far(:cobble, 10, 3)]
}
