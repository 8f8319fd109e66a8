// Finds the people and companies whose names differ only in how they were typed.
import unicode
import ./deal { Deal, is_invisible }

data Namesake { place: Text, description: Text? }

// Someone who was entered twice could give both of two signatures, or get two blocks on a document.
// So those who really share a name have to be told apart by their descriptions.
pub fn namesake_mistakes(deal: Deal) -> List<Text> {
  // The iota below a Greek letter is an accent, but in capitals it may be a letter of its own.
  as_typed = namesakes_by(deal, phrase => phrase_key(phrase))
  in_capitals = namesakes_by(deal, phrase => phrase_key(unicode.upper(phrase)))
  Set.of(as_typed + in_capitals).keys()
}

fn namesakes_by(deal: Deal, key: fn(Str) -> Text) -> List<Text> {
  var by_name = Map<Text, List<Namesake>>()
  for id, person in deal.people {
    description = person.description.map(text => key(text))
    by_name.get_or_insert(key(person.name), []).push(Namesake { place: "people.{id}", description })
  }

  for id, company in deal.companies {
    description = company.description.map(text => key(text))
    by_name.get_or_insert(key(company.name), [])
      .push(Namesake { place: "companies.{id}", description })
  }

  var mistakes = List<Text>()
  for _, namesakes in by_name {
    descriptions = Set.of(namesakes.filter_map(namesake => namesake.description))
    if namesakes.size > 1 and descriptions.size < namesakes.size {
      places = namesakes.map(namesake => namesake.place).join(", ")
      mistakes.push(
        "{places}: these have the same name, so merge them or give each its own description"
      )
    }
  }

  mistakes
}

// Ignores case, accents, commas, periods and typesetting, so that "Acme, L.L.C." matches "ACME
// LLC", and a name that's pasted from a contract matches the same name typed by hand.
fn phrase_key(phrase: Str) -> Text {
  var key = ""

  // An acute accent often stands in for an apostrophe, and NFKD would put it on a space.
  for char in unicode.nfkd(phrase.replace("´", "'")).chars {
    if is_invisible(char) or char is ',' | '.' | '\u{300}'..='\u{36f}' { continue }
    key.push_char(plain_form(char))
  }

  unicode.name_key(key)
}

// Takes every dash for a hyphen, every quotation mark or apostrophe for a straight one, and the
// dotless i for an i.
fn plain_form(char: Char) -> Char {
  if char is 'ı' { return 'i' }
  category = unicode.category(char)
  if category is :dash_punctuation or char is '−' { return '-' }
  is_quote = category is :initial_punctuation | :final_punctuation
    or char is '"' | '`' | 'ʻ' | 'ʼ' | '′' | '‚' | '„'
  if is_quote { '\'' } else { char }
}
