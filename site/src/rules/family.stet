// The walkers, from the shortest legs to the longest. A stride is in spaces.
pub table Walker | title: Str | stride: Int | is_grown: Bool {
  pip            | "Pip"      | 2           | false
  gran           | "Gran"     | 3           | true
  mom            | "Mom"      | 4           | true
  uncle          | "Uncle"    | 5           | true
}
