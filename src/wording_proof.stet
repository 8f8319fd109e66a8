// Why a series leaves out none of its items.
part of wording

proof fn series_has_each(items: [Text]) {
  claim every item in items { as_a_series(items).contains(item) }

  prove every at in 0..items.size { as_a_series(items).contains(items[at]) } by {
    others = items[..items.size - 1]
    last = items[items.size - 1]
    if at < others.size {
      join_has_each(others, at)
      still_contains(others.join(", "), " and ".bytes, items[at].bytes)
      still_contains(others.join(", ") + " and ", last.bytes, items[at].bytes)
    } else {
      prove appears_at(as_a_series(items), last.bytes, as_a_series(items).size - last.size)
    }
  }
}

proof fn join_has_each(items: [Text], at: Int) {
  require 0 <= at < items.size
  claim items.join(", ").contains(items[at])

  others = items[..items.size - 1]
  last = items[items.size - 1]
  if at < others.size {
    join_has_each(others, at)
    still_contains(others.join(", "), ", ".bytes, items[at].bytes)
    still_contains(others.join(", ") + ", ", last.bytes, items[at].bytes)
  } else {
    prove appears_at(items.join(", "), last.bytes, items.join(", ").size - last.size)
  }
}

proof fn still_contains(left: [u8], right: [u8], part: [u8]) {
  require left.contains(part) or right.contains(part)
  claim (left + right).contains(part)

  prove every at in 0..=left.size {
    if appears_at(left, part, at) { appears_at(left + right, part, at) }
  }

  prove every at in 0..=right.size {
    if appears_at(right, part, at) { appears_at(left + right, part, left.size + at) }
  }
}
