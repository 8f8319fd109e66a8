// Reads a deal file, and refuses one whose records don't fit together.
import json
import scan
import ./deal {
  Company, Deal, Document, Id, Period, Person, Scope, everything, is_coherent, is_known,
  is_known_scope, is_unambiguous,
}
import ./namesakes { namesake_mistakes }

// Each mistake is a line for the user, which begins with its place in the file.
pub data Mistakes { lines: List<Text> }

spec fn runs_forward(period: Period) -> Bool {
  not (period.from is some(first) and period.until is some(last) and first > last)
}

spec fn has_forward_absences(person: Person) -> Bool {
  every period in person.away { runs_forward(period) }
}

spec fn has_forward_terms(company: Company) -> Bool {
  every record in company.signers { runs_forward(record.term) }
}

spec fn has_forward_periods(deal: Deal) -> Bool {
  (every _, person in deal.people { has_forward_absences(person) })
    and every _, company in deal.companies { has_forward_terms(company) }
}

pub fn parse(text: Str) -> Deal {
  claim if succeeds { is_coherent(result) and has_forward_periods(result) }

  // The deal is just what the file says, and the check for namesakes is never skipped.
  claim if succeeds {
    json.decode_strict<Deal>(text) returns written
      and identical(result, written)
      and namesake_mistakes(written).is_empty()
  }

  // Nothing else is refused, apart from bad JSON and namesakes.
  claim if json.decode_strict<Deal>(text) returns written {
    if is_coherent(written)
        and has_forward_periods(written)
        and namesake_mistakes(written).is_empty() {
      succeeds
    }
  }

  // A misspelled field is refused, since skipping it could drop a limit on someone's authority.
  parsed = json.decode_strict<Deal>(text) catch e {
    fail Mistakes { lines: [describe_json_error(text, e)] }
  }

  lines = id_mistakes(parsed)
    + namesake_mistakes(parsed)
    + person_mistakes(parsed)
    + company_mistakes(parsed)
    + document_mistakes(parsed)
  if not lines.is_empty() { fail Mistakes { lines } }
  parsed
}

fn describe_json_error(text: Str, e: json.Error) -> Text {
  line = if e.offset is some(at) { "line {scan.position(text, at).line}: " } else { "" }
  path = if e.path.is_empty() { "" } else { "{e.path}: " }

  // Some reasons begin with the line already.
  reason = "{e.reason}"
  "{line}{path}{reason.trim_prefix(line)}"
}

// Finds the ids that could mean two things.
fn id_mistakes(deal: Deal) -> List<Text> {
  claim result.is_empty() == is_unambiguous(deal)

  var mistakes = List<Text>()
  for id, _ in deal.companies {
    if deal.people.has(id) { mistakes.push("companies.{id}: a person has this id too") }
  }

  for kind in deal.kinds {
    if deal.documents.has(kind) { mistakes.push("documents.{kind}: a kind has this id too") }
  }

  if deal.kinds.has(everything) or deal.documents.has(everything) {
    mistakes.push("\"{everything}\" can't be the id of a kind or a document")
  }

  mistakes
}

fn person_mistakes(deal: Deal) -> List<Text> {
  claim result.is_empty() == every id, person in deal.people {
    person.is_resolved(id, deal) and has_forward_absences(person)
  }

  var mistakes = List<Text>()
  for id, person in deal.people { check_person(deal, id, person, edit mistakes) }
  mistakes
}

fn company_mistakes(deal: Deal) -> List<Text> {
  claim result.is_empty() == every _, company in deal.companies {
    company.is_resolved(deal) and has_forward_terms(company)
  }

  var mistakes = List<Text>()
  for id, company in deal.companies {
    check_company(deal, company, "companies.{id}", edit mistakes)
  }

  mistakes
}

fn document_mistakes(deal: Deal) -> List<Text> {
  claim result.is_empty() == every _, document in deal.documents { document.is_resolved(deal) }

  var mistakes = List<Text>()
  for id, document in deal.documents {
    check_document(deal, document, "documents.{id}", edit mistakes)
  }

  mistakes
}

fn check_person(deal: Deal, id: Id, person: Person, edit mistakes: List<Text>) {
  claim mistakes.is_empty()
    == ((old mistakes).is_empty() and person.is_resolved(id, deal) and has_forward_absences(person))

  for at, period in person.away {
    check_period(period, "people.{id}.away[{at}]", edit mistakes)
  }

  attorney = person.attorney else return
  if not (attorney is some(other) and other != id and deal.people.has(other)) {
    mistakes.push("people.{id}.attorney: must be another person's id")
  }
}

fn check_document(deal: Deal, document: Document, place: Str, edit mistakes: List<Text>) {
  claim mistakes.is_empty() == ((old mistakes).is_empty() and document.is_resolved(deal))

  if not deal.kinds.has(document.kind) {
    mistakes.push("{place}.kind: \"{document.kind}\" isn't listed in kinds")
  }

  for at, entry in document.parties {
    check_known(deal, entry.party, "{place}.parties[{at}].party", edit mistakes)
  }
}

fn check_company(deal: Deal, company: Company, place: Str, edit mistakes: List<Text>) {
  claim mistakes.is_empty()
    == ((old mistakes).is_empty() and company.is_resolved(deal) and has_forward_terms(company))

  for at, authority in company.signers {
    check_known(deal, authority.signer, "{place}.signers[{at}].signer", edit mistakes)
    check_scope(deal, authority.may_sign, "{place}.signers[{at}].may_sign", edit mistakes)
    check_period(authority.term, "{place}.signers[{at}].term", edit mistakes)
  }

  for at, rule in company.two_signatures {
    check_scope(deal, rule.scope, "{place}.two_signatures[{at}].for", edit mistakes)
  }
}

fn check_known(deal: Deal, id: Id, place: Str, edit mistakes: List<Text>) {
  claim mistakes.is_empty() == ((old mistakes).is_empty() and is_known(id, deal))

  if not deal.people.has(id) and not deal.companies.has(id) {
    mistakes.push("{place}: no person or company has the id \"{id}\"")
  }
}

fn check_scope(deal: Deal, scope: Scope, place: Str, edit mistakes: List<Text>) {
  claim mistakes.is_empty() == ((old mistakes).is_empty() and is_known_scope(scope, deal))

  for word in scope {
    if word != everything and not deal.kinds.has(word) and not deal.documents.has(word) {
      mistakes.push("{place}: \"{word}\" isn't a kind, a document or \"{everything}\"")
    }
  }
}

fn check_period(period: Period, place: Str, edit mistakes: List<Text>) {
  if period.from is some(first) and period.until is some(last) and last < first {
    mistakes.push("{place}: ends before it begins")
  }
}
