// A slow model of the rules, written from README.md and NOTES.md. It calls none of the program's
// functions, so that one slip can't change both.
import time
import ./chain { Chain, Link }
import ./deal { Authority, Company, Deal, Id, Period, Scope }

// One document of a deal.
pub data Model { deal: read Deal, document: Id }

// A way to sign, and the people that it takes, in sorted order.
pub data Way { chain: Chain, people: List<Id> }

fn is_within(date: time.Date, period: Period) -> Bool {
  if period.from is some(first) and first > date { return false }
  if period.until is some(last) and last < date { return false }
  true
}

pub fn Model.is_away(self, person: Id) -> Bool {
  @deal.people[person].away.any(period => is_within(@deal.signing_date, period))
}

pub fn Model.is_in_scope(self, scope: Scope) -> Bool {
  scope.any(word => ["everything", @document, @deal.documents[@document].kind].has(word))
}

pub fn Model.is_in_term(self, record: Authority) -> Bool {
  is_within(@deal.signing_date, record.term)
}

pub fn Model.is_within_limit(self, record: Authority) -> Bool {
  limit = record.up_to else return true
  @deal.documents[@document].value is some(value) and value <= limit
}

pub fn Model.is_covered_by(self, record: Authority) -> Bool {
  @is_in_scope(record.may_sign) and @is_in_term(record) and @is_within_limit(record)
}

pub fn Model.needs_two(self, company: Company, record: Authority) -> Bool {
  for rule in company.two_signatures {
    is_small = rule.above is some(threshold)
      and @deal.documents[@document].value is some(value)
      and value <= threshold
    if @is_in_scope(rule.scope) and not is_small { return true }
  }

  record.jointly
}

// Tries every way for `id` to sign without the companies above it, from the most preferred to the
// least. Of the ways that take the same people, it lists only the first.
pub fn Model.ways(self, id: Id, above: [Id] = []) -> List<Way> {
  if above.has(id) { return [] }
  company = @deal.companies.get(id) else {
    return if @is_away(id) { [] } else { [Way { chain: :person(id), people: [id] }] }
  }

  records = company.signers.filter(record => @is_covered_by(record))
  options = records.map(record => @ways(record.signer, above + [id]))
  var ways = List<Way>()
  for later, record in records {
    if not @needs_two(company, record) {
      for way in options[later] {
        keep_if_new(edit ways, :alone(id, Link { authority: record, chain: way.chain }), way.people)
      }
    }

    for earlier in 0..later {
      if records[earlier].signer == record.signer { continue }
      for left in options[earlier] {
        for right in options[later] {
          if left.people.any(person => right.people.has(person)) { continue }
          first = Link { authority: records[earlier], chain: left.chain }
          second = Link { authority: record, chain: right.chain }
          keep_if_new(edit ways, :jointly(id, first, second), (left.people + right.people).sorted())
        }
      }
    }
  }

  ways
}

fn keep_if_new(edit ways: List<Way>, chain: Chain, people: [Id]) {
  if not ways.any(way => way.people == people) { ways.push(Way { chain, people }) }
}
