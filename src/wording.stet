// The words on a signature page, however the page is printed.

// Joins items as in "Lender, Agent and Arranger".
pub fn series(items: [Text]) -> Text {
  last = items.last() else return ""
  others = items[..items.size - 1]
  if others.is_empty() { last } else { "{others.join(", ")} and {last}" }
}

expect series(["A"]) == "A"
  and series(["A", "B"]) == "A and B"
  and series(["A", "B", "C"]) == "A, B and C"
