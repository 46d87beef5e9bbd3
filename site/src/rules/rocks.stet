// The three kinds of rock. A height is in marks of the tide. `reach` is how many spaces one can be
// thrown, and `skid` is how many more it slides along the bottom.
pub table Rock | title: Str | height: Int | reach: Int | skid: Int | is_heavy: Bool {
  boulder      | "Boulder"  | 12          | 4          | 0         | true
  cobble       | "Cobble"   | 9           | 8          | 0         | false
  slab         | "Slab"     | 6           | 7          | 3         | false
}

// Heavy rocks fall short of all the others.
claim every heavy: Rock {
  every other: Rock {
    if heavy.is_heavy and not other.is_heavy { heavy.reach < other.reach }
  }
}
