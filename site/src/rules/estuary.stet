// The ground, the stones on it and the water over it. Every height is in marks above low water.
import ./grid { Cell, all_cells, cell_count, columns }
import ./rocks { Rock }

pub type Height = Int where -9 <= it <= 9
pub type Bed = List<Height> where it.size == cell_count
pub data Stone { cell: Cell, rock: Rock }

// The stones are in the order that they landed, so each lies on the earlier ones in its cell.
pub type Estuary { pub readonly bed: Bed, pub readonly stones: List<Stone>, pub readonly tide: Int }

pub fn Estuary.at_low_water(take bed: Bed, take stones: List<Stone>) -> Estuary {
  Estuary { bed, stones, tide: 0 }
}

// The rocks in a cell, from the bottom up.
pub fn Estuary.stack(self, cell: Cell) -> List<Rock> {
  @stones.filter(stone => stone.cell == cell).map(stone => stone.rock)
}

pub fn Estuary.has_stone(self, cell: Cell) -> Bool {
  claim result == any stone in @stones { stone.cell == cell }

  @stones.any(stone => stone.cell == cell)
}

// The height of whatever someone in this cell would stand on.
pub fn Estuary.top(self, cell: Cell) -> Int {
  claim result == @bed[cell.index()] + @stack(cell).sum(rock => rock.height)

  @bed[cell.index()] + @stones.sum(stone => if stone.cell == cell { stone.rock.height } else { 0 })
}

// How many marks a cell's top is above the water. Below the water, it's negative.
pub fn Estuary.clearance(self, cell: Cell) -> Int {
  // Between the banks, only a plus is dry.
  claim cell.is_bank() or (result > 0) == @is_dry(cell)

  @top(cell) - @tide
}

// A top that's level with the tide is awash, and counts as underwater.
pub fn Estuary.is_dry(self, cell: Cell) -> Bool {
  claim result == (cell.column == 0 or cell.column == columns - 1 or @top(cell) - @tide >= 1)

  cell.is_bank() or @top(cell) > @tide
}

pub fn Estuary.footholds(self) -> List<Cell> {
  claim every cell: Cell { result.has(cell) == @is_dry(cell) }

  all_cells().filter(cell => @is_dry(cell))
}

// This is the only way to change an estuary, so the tide can't rise without a stone, or a stone
// land without the tide rising.
pub fn Estuary.receive(edit self, stone: Stone) {
  claim @tide == old @tide + 1
  claim @stones == old @stones + [stone] and @bed == old @bed
  claim @top(stone.cell) == old @top(stone.cell) + stone.rock.height
  claim every cell: Cell {
    if cell != stone.cell { @clearance(cell) == (old self).clearance(cell) - 1 }
  }

  @stones.push(stone)
  @tide += 1
}
