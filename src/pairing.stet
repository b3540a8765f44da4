// Pairs the items of two lists in several passes, from the strictest key to the loosest.

// `found` has, for each item of `after`, the position of its partner in `before`. Each item that
// has none yet gets the first free one with the same key.
pub fn pair_leftovers<T: Key + Copy>(before: [T], after: [T], edit found: [Size?]) {
  paired = Set.of(found.filter_map(origin => origin))
  var unpaired = Map<T, List<Size>>()
  for at, key in reverse before {
    if not paired.has(at) { unpaired.get_or_insert(key, []).push(at) }
  }

  for at, key in after {
    if found[at] is none and edit unpaired.get(key) is some(positions) {
      found[at] = positions.pop()
    }
  }
}
