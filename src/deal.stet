// A deal as the legal team records it. These types are also the format of the deal file.
import format
import json { Json }
import time
import unicode

// Ids become file names, so they can't differ by case alone.
pub type Id = Text where is_id(it), "must be made of lower-case letters, digits, - and _"

// Text that's printed on a page, where a line break could pass for another line of the block.
pub type Phrase = Text where is_phrase(it), "must be one line of text, and not blank"

pub type Amount = Decimal(2) where it >= 0, "can't be negative"

// Lists kinds of documents and ids of single documents, or has the word in `everything`.
pub type Scope = List<Id> where not it.is_empty(), "can't be empty"
pub type Roles = List<Phrase> where not it.is_empty(), "can't be empty"
pub type Parties = List<Party> where not it.is_empty(), "can't be empty"

pub const everything = "everything"

pub data Deal {
  name: Phrase,
  signing_date: time.Date,
  kinds: List<Id>,  // These are declared, so that a misspelled kind can't switch a rule off.
  people: Map<Id, Person>,
  companies: Map<Id, Company> = Map(),
  documents: Map<Id, Document>,
}

pub data Person {
  name: Phrase,
  description: Phrase? = none,
  away: List<Period> = [],
  attorney: Id?? = none,  // A null is read as some(none), so that it can be refused.
}

// The person who signs for this one while they're away.
pub fn Person.attorney_id(self) -> Id? { try @attorney }

// Both ends are included, and a missing end leaves that side open.
pub data Period { from: time.Date? = none, until: time.Date? = none }

pub data Company {
  name: Phrase,
  description: Phrase? = none,
  signers: List<Authority>,  // The preferred signer comes first.
  two_signatures: List<TwoSignatureRule> = [],
}

// A record that a person or another company may sign for a company.
pub data Authority {
  signer: Id,
  title: Phrase,
  may_sign: Scope,
  up_to: Amount? = none,
  term: Period = Period {},
  jointly: Bool = false,  // This signer never signs alone.
}

pub data TwoSignatureRule { scope: Scope, above: Amount? = none }

pub data Document { title: Phrase, kind: Id, value: Amount? = none, parties: Parties }

// A document may list the same party several times, with different roles.
pub data Party { party: Id, roles: Roles }

pub Deal is Json
pub TwoSignatureRule is Json { scope as "for" }

// The usual reader takes 900.000 for nine hundred, though much of Europe writes 900,000 that way.
pub Amount is Json {
  fn put_to(self, edit out: json.Out, _: format.Levels) { out.put_units(@units, 2) }

  fn get_from<I: format.Reader of json.In>(edit input: I, _: format.Levels) -> Amount? {
    // Reading the amount as cents loses its trailing zeros, and reading its text uses it up. So the
    // text is read from a copy, which leaves the amount there for `units` to read and check.
    written = try input.own(reader => {
      var ahead = copy reader
      json.get<json.RawJson>(edit ahead)
    })

    if digits_after_point(written.text()) > 2 {
      _ = try input.skip()  // A complaint is about what was read last.
      return input.read_or_unfit(none, "must have at most 2 digits after the point")
    }

    cents = try input.units(2)
    input.read_or_unfit(if cents >= 0 { Amount.units(cents) } else { none }, "can't be negative")
  }
}

// `written` is a JSON value, which may be in quotes.
fn digits_after_point(written: Str) -> Size {
  number = json.unquote(written) else written
  fraction = number.cut('.').1 else return 0
  fraction.bytes.find_where(byte => not byte.is_digit()) else fraction.size
}

pub spec fn is_known(id: Id, deal: Deal) -> Bool { deal.people.has(id) or deal.companies.has(id) }

pub spec fn is_known_scope(scope: Scope, deal: Deal) -> Bool {
  every word in scope {
    word == everything or deal.kinds.has(word) or deal.documents.has(word)
  }
}

// No id is both a person and a company, and no word in a scope can be read in two ways.
pub spec fn is_unambiguous(deal: Deal) -> Bool {
  (every id, _ in deal.companies { not deal.people.has(id) })
    and (every kind in deal.kinds { not deal.documents.has(kind) })
    and not deal.kinds.has(everything)
    and not deal.documents.has(everything)
}

// An attorney, if there is one, is another person.
pub spec fn Person.is_resolved(self, id: Id, deal: Deal) -> Bool {
  @attorney is none or (@attorney_id() is some(other) and other != id and deal.people.has(other))
}

pub spec fn Company.is_resolved(self, deal: Deal) -> Bool {
  (every record in @signers {
    is_known(record.signer, deal) and is_known_scope(record.may_sign, deal)
  }) and every rule in @two_signatures { is_known_scope(rule.scope, deal) }
}

pub spec fn Document.is_resolved(self, deal: Deal) -> Bool {
  deal.kinds.has(@kind) and every entry in @parties { is_known(entry.party, deal) }
}

pub spec fn is_resolved(deal: Deal) -> Bool {
  (every id, person in deal.people { person.is_resolved(id, deal) })
    and (every _, company in deal.companies { company.is_resolved(deal) })
    and every _, document in deal.documents { document.is_resolved(deal) }
}

// Every id in the deal refers to something, and to one thing only.
pub spec fn is_coherent(deal: Deal) -> Bool { is_resolved(deal) and is_unambiguous(deal) }

// The name of a person or a company.
pub fn Deal.name_of(self, id: Id) -> Str {
  if @people.get(id) is some(person) { person.name } else { @companies[id].name }
}

pub fn Deal.description_of(self, id: Id) -> Phrase? {
  if @people.get(id) is some(person) { person.description } else { @companies[id].description }
}

fn is_id(text: Str) -> Bool {
  not text.is_empty() and text.bytes.all(byte => byte is 'a'..='z' | '0'..='9' | '-' | '_')
}

// Spaces leave no ink, and nor do the soft hyphens and the like that come with pasted text.
pub fn is_invisible(char: Char) -> Bool { char.is_space() or unicode.is_default_ignorable(char) }

fn is_phrase(text: Str) -> Bool {
  text.chars.any(char => not is_invisible(char))
    and not text.chars.any(char => char.is_unsafe_to_print())
}
