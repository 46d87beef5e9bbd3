#!/usr/bin/env python3
"""Heaps stones at random on the built site, and points all over them and the heights round them.

The browser says what's drawn at each point, so this knows nothing of how the page picks a space.
"""
import json
import random
import sys

from chromium import open_site

# Each size of type, in the wide picture and in the tall one. A square window has the largest in the wide.
WINDOWS = [(1280, 760), (844, 390), (700, 700), (360, 640), (412, 915)]

# Rocks from the sandbank in The Deep Channel, Fool's Sand and Spring Tide. One is always left on a
# bank, so that no result covers the picture.
PILES = {
    4: ["boulder", "cobble", "cobble", "slab"],
    6: ["boulder", "boulder", "cobble", "cobble"],
    9: ["boulder", "boulder", "cobble", "slab"],
}

SURVEY = """async () => {
  const faults = [], picture = document.querySelector('#estuary');
  document.querySelector('#estuary > g').style.pointerEvents = 'auto';
  const name = space => space.replace(/(\\d+),(\\d)/, (_, column, row) => `${column} across, row ${+row + 1}`);
  const heights = [...document.querySelectorAll('[data-space]')].map(text => ({
    text, space: name(text.dataset.space), box: text.getBoundingClientRect(),
  }));
  const holds = (box, x, y) => box.left <= x && x <= box.right && box.top <= y && y <= box.bottom;

  // A stack and the height of a sunken one are both drawn from the middle of their space.
  const place = part => part.closest('.stack-of-rocks, .sounding').getAttribute('transform');
  const spaceOf = stone => heights.find(height => place(height.text) == place(stone)).space;

  let tried = 0;
  async function expectAim(x, y, space, what) {
    picture.dispatchEvent(new PointerEvent('pointermove', {clientX: x, clientY: y, pointerType: 'mouse', bubbles: true}));
    await new Promise(done => scheduler.postTask(done));
    const aim = document.querySelector('.news .sr-only')?.textContent;
    if (aim != `Space ${space}. `) faults.push(`${what} of ${space}, at (${x}, ${y}), aims at: ${aim}`);
    tried += 1;
  }

  for (const stack of document.querySelectorAll('.stack-of-rocks')) {
    const box = stack.getBoundingClientRect(), step = box.width / 16;
    for (let y = box.top; y <= box.bottom; y += step) for (let x = box.left; x <= box.right; x += step) {
      const stone = document.elementsFromPoint(x, y).find(part => part.closest('.stack-of-rocks .lump'));
      if (!stone) continue;
      await expectAim(x, y, spaceOf(stone), 'the stone');
      const hidden = heights.find(height => height.space != spaceOf(stone) && holds(height.box, x, y));
      if (hidden) faults.push(`the stone of ${spaceOf(stone)} is over the height of ${hidden.space}`);
    }
  }

  for (const {space, box} of heights) {
    for (const x of [box.left + 0.5, box.right - 0.5]) for (const y of [box.top + 0.5, box.bottom - 0.5]) {
      await expectAim(x, y, space, 'the height');
    }
  }

  return [faults, tried];
}"""


def throw(rock, column, row, bank="sandbank"):
    return {"throw": {"from": bank, "rock": rock, "aim": {"column": column, "row": row}}}


def heaped(chance):
    """Throws at one space and its neighbors, so that there are stacks in front of stones."""
    number = chance.choice(list(PILES))
    column, row = chance.randint(1, 4), chance.randint(0, 6)
    spaces = [(column, row)] * 3 + [(column, max(0, row - 1)), (column + 1, max(0, row - 1)), (column + 1, row)]
    return number, [throw(rock, *chance.choice(spaces)) for rock in PILES[number]]


def games(seed):
    chance = random.Random(seed)
    yield from (heaped(chance) for _ in range(2))

    # A stack of four on dry sand, and one of three that stands before the shore.
    yield 9, [throw(rock, 4, 5) for rock in PILES[9]]
    yield 9, ["call"] + [throw(rock, 11, 3, "shore") for rock in ["boulder", "cobble", "cobble"]]


def open_game(number, moves):
    tab.send("Page.navigate", url=f"{address}/icon.svg")
    tab.wait_for("location.pathname == '/icon.svg'")
    kept = json.dumps({"serial": 1, "moves": moves})
    tab.run(f"localStorage.setItem('stones-before-the-tide-game/estuary={number}', '{kept}')")
    tab.send("Page.navigate", url=f"{address}/?estuary={number}")
    tab.wait_for("document.querySelector('[data-space]')")
    throws = sum(move != "call" for move in moves)
    assert tab.run("document.querySelector('.gauge strong').textContent") == f"Tide {throws}", moves


with open_site() as (tab, address):
    for width, height in WINDOWS:
        tab.send("Emulation.setDeviceMetricsOverride", width=width, height=height, deviceScaleFactor=1, mobile=False)
        for number, moves in games(width):
            open_game(number, moves)
            faults, tried = tab.run(f"({SURVEY})()")
            assert tried > 4 * 77, "no stone was found"
            if faults:
                sys.exit(f"{len(faults)} faults at {width} by {height}, in estuary {number} after {moves}: {faults[0]}")
