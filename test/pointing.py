#!/usr/bin/env python3
"""Heaps stones at random on the built site, and points all over them and the heights round them.

The browser says what's drawn at each point, so this knows nothing of how the page picks a space.
"""
import random

from game import expect, kept_throw, open_game

# Each size of type, in the wide picture and in the tall one. A square window has the largest in the wide.
WINDOWS = [(1280, 760), (844, 390), (700, 700), (360, 640), (412, 915)]

# Rocks from the sandbank in The Deep Channel, Fool's Sand and Spring Tide. One is always left on a
# bank, so that no result covers the picture.
PILES = {
    4: ["boulder", "cobble", "cobble", "slab"],
    6: ["boulder", "boulder", "cobble", "cobble"],
    9: ["boulder", "boulder", "cobble", "slab"],
}

SURVEY = """async () => {
  const faults = [], picture = document.querySelector('#estuary');
  document.querySelector('#estuary > g').style.pointerEvents = 'auto';
  const name = space => space.replace(/(\\d+),(\\d)/, (_, column, row) => `${column} across, row ${+row + 1}`);
  const heights = [...document.querySelectorAll('[data-space]')].map(text => ({
    text, space: name(text.dataset.space), box: text.getBoundingClientRect(),
  }));
  const holds = (box, x, y) => box.left <= x && x <= box.right && box.top <= y && y <= box.bottom;

  // A stack and the height of a sunken one are both drawn from the middle of their space.
  const place = part => part.closest('.stack-of-rocks, .sounding').getAttribute('transform');
  const spaceOf = stone => heights.find(height => place(height.text) == place(stone)).space;

  let tried = 0;
  async function expectAim(x, y, space, what) {
    picture.dispatchEvent(new PointerEvent('pointermove', {clientX: x, clientY: y, pointerType: 'mouse', bubbles: true}));
    await new Promise(done => scheduler.postTask(done));
    const aim = document.querySelector('.news .sr-only')?.textContent;
    if (aim != `Space ${space}. `) faults.push(`${what} of ${space}, at (${x}, ${y}), aims at: ${aim}`);
    tried += 1;
  }

  for (const stack of document.querySelectorAll('.stack-of-rocks')) {
    const box = stack.getBoundingClientRect(), step = box.width / 16;
    for (let y = box.top; y <= box.bottom; y += step) for (let x = box.left; x <= box.right; x += step) {
      const stone = document.elementsFromPoint(x, y).find(part => part.closest('.stack-of-rocks .lump'));
      if (!stone) continue;
      await expectAim(x, y, spaceOf(stone), 'the stone');
      const hidden = heights.find(height => height.space != spaceOf(stone) && holds(height.box, x, y));
      if (hidden) faults.push(`the stone of ${spaceOf(stone)} is over the height of ${hidden.space}`);
    }
  }

  for (const {space, box} of heights) {
    for (const x of [box.left + 0.5, box.right - 0.5]) for (const y of [box.top + 0.5, box.bottom - 0.5]) {
      await expectAim(x, y, space, 'the height');
    }
  }

  return [faults, tried];
}"""


def heaped(chance):
    """Throws at one space and its neighbors, so that there are stacks in front of stones."""
    number = chance.choice(list(PILES))
    column, row = chance.randint(1, 4), chance.randint(0, 6)
    spaces = [(column, row)] * 3 + [(column, max(0, row - 1)), (column + 1, max(0, row - 1)), (column + 1, row)]
    return number, [kept_throw(rock, chance.choice(spaces)) for rock in PILES[number]]


def games(seed):
    chance = random.Random(seed)
    yield from (heaped(chance) for _ in range(2))

    # A stack of four on dry sand, and one of three that stands before the shore.
    yield 9, [kept_throw(rock, (4, 5)) for rock in PILES[9]]
    yield 9, ["call"] + [kept_throw(rock, (11, 3), "shore") for rock in ["boulder", "cobble", "cobble"]]


with open_game() as game:
    for width, height in WINDOWS:
        game.tab.resize(width, height)
        for number, moves in games(width):
            game.open(f"estuary={number}", moves)
            faults, tried = game.tab.run(f"({SURVEY})()")
            when = f"at {width} by {height}, in estuary {number} after {moves}"
            expect(tried > 4 * 77, True, f"for whether any stone was found {when}")
            expect(faults[:1], [], f"among {len(faults)} faults {when}")
