// The rules for one record: who may sign what, when, and whether alone.
import time
import ./deal { Authority, Company, Document, Id, Period, Person, Scope, everything }

// What is being signed, and when.
pub data Occasion { document_id: Id, document: Document, date: time.Date }

pub type Refusal = out_of_scope | out_of_term | over_limit | value_unknown

pub spec fn is_during(date: time.Date, period: Period) -> Bool {
  not (period.from is some(first) and date < first)
    and not (period.until is some(last) and date > last)
}

pub spec fn is_in_scope(occasion: Occasion, scope: Scope) -> Bool {
  any word in scope {
    word == everything or word == occasion.document.kind or word == occasion.document_id
  }
}

pub spec fn is_authorized(authority: Authority, occasion: Occasion) -> Bool {
  is_in_scope(occasion, authority.may_sign)
    and is_during(occasion.date, authority.term)
    and if authority.up_to is some(limit) {
      occasion.document.value is some(value) and value <= limit
    } else {
      true
    }
}

pub spec fn is_present(person: Person, date: time.Date) -> Bool {
  every period in person.away { not is_during(date, period) }
}

// A rule with a threshold is lifted only by a stated value that's at or below it.
pub spec fn is_enough_alone(company: Company, authority: Authority, occasion: Occasion) -> Bool {
  not authority.jointly and every rule in company.two_signatures {
    not is_in_scope(occasion, rule.scope)
      or (rule.above is some(threshold)
        and occasion.document.value is some(value)
        and value <= threshold)
  }
}

pub spec fn is_true_of(refused: Refusal, authority: Authority, occasion: Occasion) -> Bool {
  match refused {
    :out_of_scope => not is_in_scope(occasion, authority.may_sign)
    :out_of_term => not is_during(occasion.date, authority.term)
    :over_limit =>
      authority.up_to is some(limit) and occasion.document.value is some(value) and limit < value
    :value_unknown => authority.up_to is not none and occasion.document.value is none
  }
}

// Returns why the record doesn't cover the occasion, or none if it does.
pub fn refusal(authority: Authority, occasion: Occasion) -> Refusal? {
  claim (result is none) == is_authorized(authority, occasion)
  claim if result is some(refused) { is_true_of(refused, authority, occasion) }

  if not covers(authority.may_sign, occasion) { return :out_of_scope }
  if not includes(authority.term, occasion.date) { return :out_of_term }
  limit = try authority.up_to
  value = occasion.document.value else return :value_unknown
  if value > limit { :over_limit } else { none }
}

pub fn is_available(person: Person, date: time.Date) -> Bool {
  claim result == is_present(person, date)

  not person.away.any(period => includes(period, date))
}

pub fn needs_second_signature(company: Company, authority: Authority, occasion: Occasion) -> Bool {
  claim result == not is_enough_alone(company, authority, occasion)

  authority.jointly or company.two_signatures.any(rule => {
    if not covers(rule.scope, occasion) { return false }
    threshold = rule.above else return true
    value = occasion.document.value else return true
    value > threshold
  })
}

fn covers(scope: Scope, occasion: Occasion) -> Bool {
  claim result == is_in_scope(occasion, scope)

  scope.has(everything) or scope.has(occasion.document.kind) or scope.has(occasion.document_id)
}

fn includes(period: Period, date: time.Date) -> Bool {
  (period.from else date) <= date <= (period.until else date)
}
