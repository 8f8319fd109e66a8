import random

pub const small_deal = """
  \{
    "name": "Project Elm",
    "signing_date": "2027-03-01",
    "kinds": ["loan"],
    "people": \{
      "ann": \{"name": "Ann Lee", "away": [\{"from": "2027-04-01", "until": "2027-04-09"}]},
      "bob": \{"name": "Bob Ray"}
    },
    "companies": \{
      "elm": \{
        "name": "Elm LLC",
        "signers": [\{"signer": "ann", "title": "President", "may_sign": ["note"], "up_to": 500.25}],
        "two_signatures": [\{"for": ["loan"], "above": 100}]
      }
    },
    "documents": \{
      "note": \{"title": "Note", "kind": "loan", "parties": [\{"party": "elm", "roles": ["Maker"]}]}
    }
  }
  """

// Returns what's reported of a deal file, or "" if it's accepted.
pub fn mistakes_in(text: Str) -> Text {
  _ = parse(text) catch e { return e.lines.join("\n") }
  ""
}

// The same, after one edit to the small deal.
pub fn mistakes_after(before: Str, after: Str) -> Text {
  mistakes_in(small_deal.replace(before, after))
}

test "a deal is read" {
  parsed = parse(small_deal)
  expect parsed.people.keys() == ["ann", "bob"]
  expect parsed.companies["elm"].signers[0].up_to == 500.25
  expect parsed.documents["note"].value is none
}

test "a misspelled, missing or repeated field is refused with its line" {
  expect mistakes_after("up_to", "upto")
    == "line 12: companies.elm.signers[0].upto: upto isn't allowed here. Did you mean up_to?"
  expect mistakes_after(`"may_sign": ["note"], `, "")
    == "line 12: companies.elm.signers[0].may_sign: is needed"
  expect mistakes_after(`"bob":`, `"ann":`) == "line 7: people.ann: appears twice"
  expect mistakes_after(`["loan"],`, `["loan"]`)
    == "line 5: must be JSON, but has a syntax error at line 5, column 3"
}

test "a value that makes no sense is refused" {
  expect mistakes_after("500.25", "-1")
    == "line 12: companies.elm.signers[0].up_to: can't be negative"
  expect mistakes_after("500.25", "500.255")
    == "line 12: companies.elm.signers[0].up_to: must have at most 2 digits after the point"
  expect mistakes_after("2027-03-01", "2027-02-30")
    == "line 3: signing_date: must be a date, such as 2026-01-02"
  expect mistakes_after(`"bob":`, `"../bob":`)
    == "line 7: people.../bob: its name must be made of lower-case letters, digits, - and _"
  expect mistakes_after(`["Maker"]`, "[]")
    == "line 17: documents.note.parties[0].roles: can't be empty"
  expect mistakes_after("Bob Ray", each(" ", `Bob\nRay`, `\u001b[2J`))
    == "line 7: people.bob.name: must be one line of text, and not blank"
  expect mistakes_after("2027-04-09", "2027-03-31") == "people.ann.away[0]: ends before it begins"
}

// Each amount's place in the small deal, its text there, and what goes before a new one.
const amount_fields: List<(Text, Text, Text)> = [
  ("line 12: companies.elm.signers[0].up_to", "500.25", ""),
  ("line 13: companies.elm.two_signatures[0].above", "100", ""),
  ("line 17: documents.note.value", `"Note"`, `"Note", "value": `),
]

test "any amount is read to the cent, or refused for over two digits after the point" (seed: u64) {
  var rng = random.new(seed), digits = ""
  for _ in 0..rng.below(7) {
    digits.add_int(if rng.below(2) == 0 { 0 } else { rng.below(10) })
  }

  whole = rng.below(1000)
  number = if digits.is_empty() { "{whole}" } else { "{whole}.{digits}" }
  quoted = json.quote(number)
  for written in [number, "{number}e0", quoted, quoted.replace(".", `\u002e`)] {
    for at, (place, before, lead) in amount_fields {
      if digits.size > 2 {
        expect mistakes_after(before, lead + written)
          == "{place}: must have at most 2 digits after the point"
        continue
      }

      deal = parse(small_deal.replace(before, lead + written))
      elm = deal.companies["elm"]
      amounts = [elm.signers[0].up_to, elm.two_signatures[0].above, deal.documents["note"].value]
      expect amounts[at]?.units == "{whole}{digits.pad_end(2, '0')}".to_int()
    }
  }
}

test "a name or a role that shows nothing is blank" {
  invisible = each(`\u200b`, `\ufeff`, `\u00ad \u2060`, `\u3164`)
  expect mistakes_after("Bob Ray", invisible)
    == "line 7: people.bob.name: must be one line of text, and not blank"
  expect mistakes_after("Maker", invisible)
    == "line 17: documents.note.parties[0].roles[0]: must be one line of text, and not blank"
}

test "every id has to refer to something, and all such mistakes are listed" {
  expect mistakes_after(`"signer": "ann"`, `"signer": "anne"`)
    == `companies.elm.signers[0].signer: no person or company has the id "anne"`
  expect mistakes_after(`"party": "elm"`, `"party": "oak"`)
    == `documents.note.parties[0].party: no person or company has the id "oak"`
  expect mistakes_after(`["note"]`, `["notes"]`)
    == `companies.elm.signers[0].may_sign: "notes" isn't a kind, a document or "everything"`
  expect mistakes_after(`"kinds": ["loan"]`, `"kinds": ["loans"]`) == """
    companies.elm.two_signatures[0].for: "loan" isn't a kind, a document or "everything"
    documents.note.kind: "loan" isn't listed in kinds
    """
}

test "two people may be each other's attorneys" {
  parsed = parse(
    small_deal
      .replace(`"Ann Lee"`, `"Ann Lee", "attorney": "bob"`)
      .replace(`"Bob Ray"`, `"Bob Ray", "attorney": "ann"`)
  )
  expect parsed.people["ann"].attorney_id() == "bob" and parsed.people["bob"].attorney_id() == "ann"
}

test "an attorney can only be another person's id" {
  wrong_id = each(`"bob"`, `"elm"`, `"anne"`, "null")
  expect mistakes_after(`"Bob Ray"`, `"Bob Ray", "attorney": ` + wrong_id)
    == "people.bob.attorney: must be another person's id"
}

test "an attorney that isn't an id at all is refused with its place" {
  expect mistakes_after(
    `"Bob Ray"`,
    `"Bob Ray", "attorney": ` + each(`"Ann Lee"`, `""`, `["ann"]`, "1"),
  ).starts_with("line 7: people.bob.attorney: ")
}

test "an id can't mean two things" {
  expect mistakes_after(`"bob":`, `"elm":`) == "companies.elm: a person has this id too"
  expect mistakes_after(`"loan"`, `"note"`) == "documents.note: a kind has this id too"
  expect mistakes_after(each(`"loan"`, `"note"`), `"everything"`)
    == `"everything" can't be the id of a kind or a document`
}

test "a damaged file is read or refused, and never panics" (position: u16, new_byte: u8?) {
  var bytes = copy small_deal.bytes
  at = Int(position) % bytes.size
  if new_byte is some(byte) { bytes[at] = byte } else { bytes.truncate(at) }
  _ = parse(bytes.utf8_lossy()) catch e {
    expect not e.lines.is_empty()
    return
  }
}
