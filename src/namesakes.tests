import json
import random
import ./deal_file { Mistakes, mistakes_after, mistakes_in, parse, small_deal }

test "namesakes each need a description of their own" {
  advice = "these have the same name, so merge them or give each its own description"
  expect mistakes_after(
    "Bob Ray",
    each("Ann Lee", " ANN  LEE", `Ann L\u00adee`, `Ann Lee", "description": "of Ely`),
  ) == "people.ann, people.bob: {advice}"
  expect mistakes_after("Bob Ray", "Elm, L.L.C.") == "people.bob, companies.elm: {advice}"

  two_anns = small_deal
    .replace("Ann Lee", `Ann Lee", "description": "of York`)
    .replace("Bob Ray", `Ann Lee", "description": "of Ely`)
  expect parse(two_anns).people.size == 2
}

test "two copies of one description don't tell namesakes apart" {
  (first, second, places) = each(
    ("Ann Lee", "Bob Ray", "people.ann, people.bob"),
    ("Bob Ray", "Elm LLC", "people.bob, companies.elm"),
  )

  text = small_deal
    .replace(first, `Lee", "description": "of St. Ives`)
    .replace(second, `Lee", "description": "OF ST IVES`)
  expect parse(text) fails Mistakes {
    lines: ["{places}: these have the same name, so merge them or give each its own description"],
  }
}

fn mistakes_for_names(first: Str, second: Str) -> Text {
  text = small_deal
    .replace(`"Ann Lee"`, json.encode(Text(first)))
    .replace(`"Bob Ray"`, json.encode(Text(second)))
  mistakes_in(text)
}

const same_name =
  "people.ann, people.bob: these have the same name, so merge them or give each its own description"

test "a name that's pasted from a contract is the same as one that's typed" {
  expect mistakes_for_names("Pat O'Neil", "Pat O\u{2019}Neil") == same_name
  expect mistakes_for_names("Ann Lee-Ray", "Ann Lee\u{2011}Ray") == same_name
}

test "a name is the same in capitals, and without its accents" {
  (first, second) = each(
    ("Ayşe Yılmaz", "AYŞE YILMAZ"),
    ("Ali Demir", "ALİ DEMİR"),
    ("Νίκος Παππάς", "ΝΙΚΟΣ ΠΑΠΠΑΣ"),
    ("Émile Roy", "Emile Roy"),
  )

  expect mistakes_for_names(first, second) == same_name
  expect parse(small_deal.replace("Ann Lee", first).replace("Elm LLC", second)) fails Mistakes {
    lines: [same_name.replace("people.bob", "companies.elm")],
  }

  described = small_deal
    .replace("Ann Lee", `Lee", "description": "heir of ` + first)
    .replace("Bob Ray", `Lee", "description": "heir of ` + second)
  expect parse(described) fails Mistakes { lines: [same_name] }
}

test "other spellings still make two people" {
  (first, second) =
    each(("Søren", "Soren"), ("Łukasz", "Lukasz"), ("कमल", "कमाल"), ("かき", "かぎ"))
  expect mistakes_for_names(first, second) == ""
}

test "in every alphabet, neither a letter's case nor its accents make another name" {
  var accents = "", alike: List<(Text, Text)> = [("i", "I"), ("i", "İ"), ("i", "ı"), ("İ", "ı")]
  for code in u32(0x300)..=0x36f { accents.push_char(Char.of(code) else panic("it's a mark")) }
  for accent in accents.chars { alike.push(("{accent}", "")) }

  // No letter past these has a case or an accent.
  for code in u32(0)..0x20000 {
    char = Char.of(code) else continue
    if not unicode.is_letter(char) { continue }
    letter = "{char}"
    var bare = ""
    for part in unicode.nfd(letter).chars {
      if not accents.contains("{part}") { bare.push_char(part) }
    }

    for other in [unicode.nfc(bare), unicode.upper(letter), unicode.lower(letter)] {
      if other != letter { alike.push((letter, other)) }
    }
  }

  missed = alike.filter(((one, other)) => mistakes_for_names("A{one}z", "A{other}z") != same_name)
  expect missed.first() is none
}

// What a word processor, a PDF or another keyboard may put in place of a character.
table lookalikes(char: Char) -> List<Text> {
  '\'' => ["\u{2018}", "\u{2019}", "\u{2bb}", "\u{2bc}", "\u{2032}", "\u{b4}", "`", "\u{ff07}"]
  '"'  => ["\u{201c}", "\u{201d}", "\u{201e}", "\u{ab}", "\u{bb}", "\u{ff02}"]
  '-'  => ["\u{2010}", "\u{2011}", "\u{2013}", "\u{2014}", "\u{2212}", "\u{ff0d}", " - "]
  ' '  => ["\u{a0}", "\u{2009}", "\u{3000}", "  ", " \u{200b}"]
  ','  => ["\u{ff0c}", ""]
  '.'  => ["\u{ff0e}", ""]
  'é'  => ["e\u{301}", "É"]
  'N'  => ["\u{ff2e}", "n"]
  '2'  => ["\u{ff12}"]
  else => ["{char}\u{ad}"]
}

fn retyped(name: Str, edit rng: random.Rng) -> Text {
  var text = ""
  for char in name.chars {
    options = lookalikes(char)
    text.add(if rng.below(3) == 0 { options[rng.below(options.size)] } else { "{char}" })
  }

  text
}

test "however a name is typeset, it matches itself and no other name" (seed: u64) {
  var rng = random.new(seed)
  names: List<Text> = [
    `Renée "Ren" O'Neil-Ray, Jr.`,
    `Renée "Ren" O'Neil-Roy, Jr.`,
    "N. Fund 2-2, L.P.",
    "N. Fund 22, L.P.",
  ]

  for first in names {
    for second in names {
      expect mistakes_for_names(retyped(first, edit rng), retyped(second, edit rng))
        == if first == second { same_name } else { "" }
    }
  }
}
