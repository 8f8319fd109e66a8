import random

test "spaces, tabs, comments, blank lines and Windows line ends are passed over" {
  returns =
    parse("\u{feff}# Monday\r\n  note/a/1 ann\r\n \t\r\nnote/b/2\t bob\t# by courier\nx cy#")
  expect returns.lines == [
    Line { number: 2, reference: "note/a/1", signer: "ann" },
    Line { number: 4, reference: "note/b/2", signer: "bob" },
    Line { number: 5, reference: "x", signer: "cy" },
  ]

  expect returns.has("note/a/1", "ann") and not returns.has("note/a/1", "bob")
  expect parse("").lines.is_empty()
}

test "a line without exactly two words is refused, by its number" {
  line = each("note/a/1", "note/a/1 ann bob", "note/a/1 # ann", "note/a/1\u{a0}ann")
  expect parse("note/a/1 ann\n\n{line}\nbad\n") fails BadLine { number: 3 }
}

test "however its lines end, a list gives every sheet or is refused" (seed: u64) {
  var rng = random.new(seed), text = "", sheets = List<Text>(), is_usual = true
  endings = ["\n", "\r\n", "\r", "\u{b}", "\u{c}", "\u{85}", "\u{2028}", "\u{2029}"]
  for at in 0..rng.below(6) {
    if rng.below(2) == 0 {
      sheets.push("note/a/{at} ann")
      text.add("note/a/{at} ann")
    }

    if rng.below(2) == 0 { text.add(" # by post") }
    ending = rng.below(if rng.below(3) == 0 { endings.size } else { 2 })
    text.add(endings[ending])
    if ending >= 2 { is_usual = false }
  }

  returned = parse(text) catch _ {
    expect not is_usual
    return
  }

  // An odd ending may stick to a word, and `status` then reports that line.
  for sheet in sheets {
    expect returned.lines.any(line => "{line.reference} {line.signer}".contains(sheet))
  }
}
