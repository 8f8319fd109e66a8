// Reads a deal file, and refuses one whose records don't fit together.
import json
import scan
import ./deal {
  Company, Deal, Document, Id, Period, Person, Scope, everything, is_coherent, is_known,
  is_known_scope, is_resolved, is_unambiguous,
}
import ./namesakes { namesake_mistakes }

// Each mistake is a line for the user, which begins with its place in the file.
pub data Mistakes { lines: List<Text> }

spec fn runs_forward(period: Period) -> Bool {
  not (period.from is some(first) and period.until is some(last) and first > last)
}

spec fn has_forward_absences(person: Person) -> Bool {
  every period in person.away { runs_forward(period) }
}

spec fn has_forward_terms(company: Company) -> Bool {
  every record in company.signers { runs_forward(record.term) }
}

spec fn has_forward_periods(deal: Deal) -> Bool {
  (every _, person in deal.people { has_forward_absences(person) })
    and every _, company in deal.companies { has_forward_terms(company) }
}

pub fn parse(text: Str) -> Deal {
  claim if succeeds { is_coherent(result) and has_forward_periods(result) }

  // The deal is just what the file says, and the check for namesakes is never skipped.
  claim if succeeds {
    json.decode_strict<Deal>(text) returns written
      and identical(result, written)
      and namesake_mistakes(written).is_empty()
  }

  // Nothing else is refused, apart from bad JSON and namesakes.
  claim if json.decode_strict<Deal>(text) returns written {
    if is_coherent(written)
        and has_forward_periods(written)
        and namesake_mistakes(written).is_empty() {
      succeeds
    }
  }

  // A misspelled field is refused, since skipping it could drop a limit on someone's authority.
  parsed = json.decode_strict<Deal>(text) catch e {
    fail Mistakes { lines: [describe_json_error(text, e)] }
  }

  lines = ambiguity_mistakes(parsed) + namesake_mistakes(parsed) + record_mistakes(parsed)
  if not lines.is_empty() { fail Mistakes { lines } }
  parsed
}

fn describe_json_error(text: Str, e: json.Error) -> Text {
  line = if e.offset is some(at) { "line {scan.position(text, at).line}: " } else { "" }
  path = if e.path.is_empty() { "" } else { "{e.path}: " }

  // Some reasons begin with the line already.
  reason = "{e.reason}"
  "{line}{path}{reason.trim_prefix(line)}"
}

// Finds the ids that could mean two things.
fn ambiguity_mistakes(deal: Deal) -> List<Text> {
  claim result.is_empty() == is_unambiguous(deal)

  var mistakes = List<Text>()
  for id, _ in deal.companies {
    if deal.people.has(id) { mistakes.push("companies.{id}: a person has this id too") }
  }

  for kind in deal.kinds {
    if deal.documents.has(kind) { mistakes.push("documents.{kind}: a kind has this id too") }
  }

  if deal.kinds.has(everything) or deal.documents.has(everything) {
    mistakes.push("\"{everything}\" can't be the id of a kind or a document")
  }

  mistakes
}

// Finds the ids that refer to nothing, and the periods that end before they begin.
fn record_mistakes(deal: Deal) -> List<Text> {
  claim result.is_empty() == (is_resolved(deal) and has_forward_periods(deal))

  var mistakes = List<Text>()
  for id, person in deal.people { mistakes += person_mistakes(deal, id, person) }
  for id, company in deal.companies { mistakes += company_mistakes(deal, id, company) }
  for id, document in deal.documents { mistakes += document_mistakes(deal, id, document) }
  mistakes
}

fn person_mistakes(deal: Deal, id: Id, person: Person) -> List<Text> {
  claim result.is_empty() == (person.is_resolved(id, deal) and has_forward_absences(person))

  var mistakes = List<Text>()
  for at, period in person.away {
    mistakes += period_mistakes(period, "people.{id}.away[{at}]")
  }

  attorney = person.attorney else return mistakes
  if not (attorney is some(other) and other != id and deal.people.has(other)) {
    mistakes.push("people.{id}.attorney: must be another person's id")
  }

  mistakes
}

fn company_mistakes(deal: Deal, id: Id, company: Company) -> List<Text> {
  claim result.is_empty() == (company.is_resolved(deal) and has_forward_terms(company))

  var mistakes = List<Text>()
  for at, authority in company.signers {
    place = "companies.{id}.signers[{at}]"
    mistakes += unknown_id_mistakes(deal, authority.signer, "{place}.signer")
    mistakes += scope_mistakes(deal, authority.may_sign, "{place}.may_sign")
    mistakes += period_mistakes(authority.term, "{place}.term")
  }

  for at, rule in company.two_signatures {
    mistakes += scope_mistakes(deal, rule.scope, "companies.{id}.two_signatures[{at}].for")
  }

  mistakes
}

fn document_mistakes(deal: Deal, id: Id, document: Document) -> List<Text> {
  claim result.is_empty() == document.is_resolved(deal)

  var mistakes = List<Text>()
  if not deal.kinds.has(document.kind) {
    mistakes.push("documents.{id}.kind: \"{document.kind}\" isn't listed in kinds")
  }

  for at, entry in document.parties {
    mistakes += unknown_id_mistakes(deal, entry.party, "documents.{id}.parties[{at}].party")
  }

  mistakes
}

fn unknown_id_mistakes(deal: Deal, id: Id, place: Str) -> List<Text> {
  claim result.is_empty() == is_known(id, deal)

  if deal.people.has(id) or deal.companies.has(id) { return [] }
  ["{place}: no person or company has the id \"{id}\""]
}

fn scope_mistakes(deal: Deal, scope: Scope, place: Str) -> List<Text> {
  claim result.is_empty() == is_known_scope(scope, deal)

  scope
    .filter(
      word => word != everything and not deal.kinds.has(word) and not deal.documents.has(word)
    )
    .map(word => "{place}: \"{word}\" isn't a kind, a document or \"{everything}\"")
}

fn period_mistakes(period: Period, place: Str) -> List<Text> {
  is_backward = period.from is some(first) and period.until is some(last) and last < first
  if is_backward { ["{place}: ends before it begins"] } else { [] }
}
