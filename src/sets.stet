// What the two searches need of a Set, and the prelude lacks.

// Removes all but the first `size` keys, which undoes the latest additions.
pub fn truncate<K: Key + Copy>(edit set: Set<K>, size: Size) {
  claim set.keys() == (old set).keys().first_items(size)

  while set.size > size { set.swap_remove(set.key_at(set.size - 1)) }
}
