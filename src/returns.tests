test "spaces, tabs, comments, blank lines and Windows line ends are passed over" {
  returns =
    parse("\u{feff}# Monday\r\n  note/a/1 ann\r\n \t\r\nnote/b/2\t bob\t# by courier\nx cy#")
  expect returns.lines == [
    Line { number: 2, reference: "note/a/1", signer: "ann" },
    Line { number: 4, reference: "note/b/2", signer: "bob" },
    Line { number: 5, reference: "x", signer: "cy" },
  ]

  expect returns.has("note/a/1", "ann") and not returns.has("note/a/1", "bob")
  expect parse("").lines.is_empty()
}

test "a line without exactly two words is refused, by its number" {
  line = each("note/a/1", "note/a/1 ann bob", "note/a/1 # ann", "note/a/1\u{a0}ann")
  expect parse("note/a/1 ann\n\n{line}\nbad\n") fails BadLine { number: 3 }
}
