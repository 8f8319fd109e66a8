import random
import ./deal { Company, Period, Person }
import ./model { Model, Returned, model_pages, name_and_description }
import ./pages { all_pages }
import ./samples {
  add_attorneys, as_returns, company_ids, company_with, crowded_deal, deal_with, deal_with_attorney,
  director, march, note, run_by, tangled_deal, two_of, varied_deal, varied_deals,
}

fn why_held(party: Id, companies: [(Id, Company)], occasion: Occasion = note()) -> Text {
  var dead_ends = DeadEnds.new()
  deal = deal_with_attorney(companies)
  explain(Slot { deal, occasion, party, roles: [] }, Returns.new(), edit dead_ends).join("\n")
}

test "a party who is away" {
  expect why_held("zoe", []) == "Zoe is away on the signing date"
}

test "each record says what it lacks" {
  a = company_with([
    Authority { ..director("ann"), may_sign: ["lease"] },
    Authority { ..director("bob"), term: Period { until: march(14) } },
    Authority { ..director("cy"), up_to: 999 },
    director("zoe"),
  ])

  expect why_held("a", [("a", a)]) == """
    Ann, Director of A LLC, has no authority for this document
    Bob, Director of A LLC, has no authority on the signing date
    Cy, Director of A LLC, has a limit below this document's value
    Zoe, Director of A LLC, is away on the signing date
    """
  expect why_held("a", [("a", a)], note(none)).lines()[2]
    == "Cy, Director of A LLC, has a limit, and this document states no value"
}

test "a loop is followed to where it closes" {
  expect why_held("a", [("a", run_by(["b"])), ("b", run_by(["a"]))]) == """
    B LLC, Director of A LLC, has no way to sign
    A LLC, Director of B LLC, is already in this chain, which loops
    """
}

test "a dead end that's reached twice is explained once, and isn't called a loop" {
  expect why_held("a", [("a", run_by(["b", "c"])), ("b", run_by(["c"])), ("c", run_by([]))]) == """
    B LLC, Director of A LLC, has no way to sign
    C LLC, Director of A LLC, has no way to sign
    C LLC, Director of B LLC, has no way to sign
    C LLC has no recorded signer
    """
}

test "two signatures that lead to the same person" {
  expect why_held("a", [("a", two_of(["ann", "b"])), ("b", run_by(["ann"]))]) == """
    Ann, Director of A LLC, can sign, but a second signer is needed, with a different person
    B LLC, Director of A LLC, can sign, but a second signer is needed, with a different person
    """
}

test "when two signers lead to the same person, the hold says why nobody else can step in" {
  b = company_with([
    director("ann"),
    director("zoe"),
    Authority { ..director("bob"), up_to: 999 },
    Authority { ..director("cy"), jointly: true },
  ])

  expect why_held("a", [("a", two_of(["ann", "b"])), ("b", b)]) == """
    Ann, Director of A LLC, can sign, but a second signer is needed, with a different person
    B LLC, Director of A LLC, can sign, but a second signer is needed, with a different person
    Zoe, Director of B LLC, is away on the signing date
    Bob, Director of B LLC, has a limit below this document's value
    Cy, Director of B LLC, can't sign alone
    """
}

test "a company that has one of its two signers isn't said to have nobody" {
  expect why_held("a", [("a", run_by(["b"])), ("b", two_of(["ann", "zoe"]))]) == """
    B LLC, Director of A LLC, has no way to sign
    Ann, Director of B LLC, can sign, but a second signer is needed, with a different person
    Zoe, Director of B LLC, is away on the signing date
    """
}

test "where an attorney would give both signatures, the hold says who's away" {
  expect why_held("a", [("a", two_of(["xan", "cy"]))]) == """
    Xan, Director of A LLC, can sign, but a second signer is needed, with a different person
    Cy, Director of A LLC, can sign, but a second signer is needed, with a different person
    Xan is away on the signing date, and their attorney, Cy, can't give two signatures
    """
  expect why_held("a", [("a", two_of(["b", "yul"])), ("b", run_by(["xan"]))]) == """
    B LLC, Director of A LLC, can sign, but a second signer is needed, with a different person
    Yul, Director of A LLC, can sign, but a second signer is needed, with a different person
    Xan is away on the signing date, and their attorney, Cy, can't give two signatures
    Yul is away on the signing date, and their attorney, Cy, can't give two signatures
    """
}

test "an absence that an attorney covers isn't named where there's just no second signer" {
  expect why_held("a", [("a", two_of(["xan"]))])
    == "Xan, Director of A LLC, can sign, but a second signer is needed, with a different person"
}

test "every hold is traced to a cause" (seed: u64) {
  deal = tangled_deal(seed)
  var dead_ends = DeadEnds.new()
  for party in company_ids {
    if find_chain(deal, note(), party, edit dead_ends) is not none { continue }
    lines =
      explain(Slot { deal, occasion: note(), party, roles: [] }, Returns.new(), edit dead_ends)
    expect lines.any(line => not line.ends_with("has no way to sign"))
  }
}

// Lists everyone whom the records lead to from `id`, starting with `id` itself.
fn reached_from(id: Id, deal: Deal) -> List<Id> {
  var reached: List<Id> = [id], at = 0
  while at < reached.size {
    if deal.companies.get(reached[at]) is some(company) {
      for record in company.signers { reached.push_unique(record.signer) }
    }

    at += 1
  }

  reached
}

// What a hold should say of a person who has no way to sign, or none if they have one.
fn absence(model: Model, id: Id) -> Text? {
  person = try model.deal.people.get(id)
  if not model.is_away(id) { return none }
  some(some(attorney)) = person.attorney else return "is away on the signing date"
  if not model.is_away(attorney) { return none }
  "is away on the signing date, and so is their attorney, {model.deal.people[attorney].name}"
}

// Says whether these words about one of a company's records are true. Each sentence is taken at its
// word, as a reader would take it, and not as the obstacle that it was written for.
fn is_so(words: Str, model: Model, id: Id, record: Authority) -> Bool {
  deal = model.deal
  signer = record.signer
  has_value = deal.documents[model.document].value is not none
  match words {
    "has no authority for this document" => not model.is_in_scope(record.may_sign)
    "has no authority on the signing date" => not model.is_in_term(record)
    "has a limit below this document's value" => has_value and not model.is_within_limit(record)
    "has a limit, and this document states no value" => not has_value and record.up_to is not none
    "is already in this chain, which loops" => reached_from(signer, deal).has(id)
    "can sign, but a second signer is needed, with a different person" => model.is_covered_by(
      record
    )
      and not model.ways(signer, [id]).is_empty()
      and model.needs_two(deal.companies[id], record)
    "can't sign alone" => model.needs_two(deal.companies[id], record)
    "has no way to sign" => deal.companies.has(signer) and model.ways(signer).is_empty()
    else => absence(model, signer) is some(expected) and words == expected
  }
}

test "a hold has one true line for each record in the way, and no other lines" (seed: u64) {
  for deal in varied_deals(seed, 3) {
    for page in all_pages(deal) {
      :held(lines) = page.status else continue
      model = Model { deal, document: page.document }
      if deal.people.get(page.party) is some(person) {
        expect absence(model, page.party) is some(words) and lines == ["{person.name} {words}"]
        continue
      }

      var to_explain: List<Id> = [page.party], done = 0, line_count = 0, signed_for = Set<Id>()
      while done < to_explain.size {
        id = to_explain[done]
        company = deal.companies[id]
        if company.signers.is_empty() {
          expect lines.has("{company.name} has no recorded signer")
          line_count += 1
        }

        usable = company.signers.filter(
          record => model.is_covered_by(record) and not model.ways(record.signer).is_empty()
        )

        // A company that lacks a second signer isn't helped by other ways for its first to sign.
        needs_other_people =
          not model.ways(id).is_empty() or usable.any(record => record.signer != usable[0].signer)
        for record in company.signers {
          name = name_and_description(record.signer, deal)[0]
          said = lines.filter_map(
            line => line.strip_prefix("{name}, {record.title} of {company.name}, ")
          )
          if usable.has(record) and not model.needs_two(company, record) {
            expect said.is_empty()
          } else {
            expect said.size == 1 and is_so(said[0], model, id, record)
            line_count += 1
          }

          if said.has("has no way to sign")
              or (needs_other_people and usable.has(record) and deal.companies.has(record.signer)) {
            to_explain.push_unique(record.signer)
          } else if needs_other_people and usable.has(record) and model.is_away(record.signer) {
            signed_for.add(record.signer)
          }
        }

        done += 1
      }

      for id in signed_for {
        some(some(attorney)) = deal.people[id].attorney else panic("their record is usable")
        expect lines.has(
          "{deal.people[id].name} is away on the signing date, "
            + "and their attorney, {deal.people[attorney].name}, can't give two signatures"
        )
      }

      expect lines.size == line_count + signed_for.size
    }
  }
}

// This doesn't ask how the reasons are found. It mends one thing at a time, as the legal team
// would, and sees whether the page can then be signed.
fn expect_each_cure_is_named(deal: Deal, back: [Returned] = []) {
  for page in all_pages(deal, as_returns(back)) {
    :held(lines) = page.status else continue
    for id, person in deal.people {
      var mended = copy deal
      mended.people[id].away = []
      if Model { deal: mended, document: page.document }.choice(page.party, back) is none {
        continue
      }

      expect lines.any(
        line => (line.starts_with(person.name) and line.contains(" is away "))
          or line.ends_with(", and so is their attorney, {person.name}")
      )
    }

    for id, company in deal.companies {
      for at, record in company.signers {
        var mended = copy deal
        mended.companies[id].signers[at] = director(record.signer)
        if Model { deal: mended, document: page.document }.choice(page.party, back) is none {
          continue
        }

        name = name_and_description(record.signer, deal)[0]
        expect lines.any(line => line.starts_with("{name}, {record.title} of {company.name}, "))
      }
    }
  }
}

test "a hold names any absence or record that alone stands in its way" (seed: u64) {
  set_time_limit(120s)
  var rng = random.new(seed), crowded = crowded_deal(edit rng)
  for _, edit person in crowded.people {
    if rng.below(3) == 0 { person.away = [Period {}] }
  }

  expect_each_cure_is_named(crowded)
  add_attorneys(edit crowded, edit rng)
  expect_each_cure_is_named(crowded)
  expect_each_cure_is_named(varied_deal(seed))
}

test "a hold names what alone keeps a signed block from standing" {
  var before = deal_with([("a", two_of(["b", "zoe"])), ("b", run_by(["ann", "bob"]))])
  before.people["zoe"].away = []
  reference = model_pages(before)[0].reference

  // Bob could stand in for Ann, but Zoe has gone away, and only her sheet with Ann is back.
  b = company_with([director("ann"), director("bob"), Authority { ..director("cy"), up_to: 1 }])
  var deal = deal_with([("a", two_of(["b", "zoe"])), ("b", b)])
  obstacle = each(
    "is away on the signing date",
    "has a limit below this document's value",
    "can't sign alone",
  )
  match obstacle {
    "is away on the signing date" => deal.people["ann"].away = [Period {}]
    "can't sign alone" => deal.companies["b"].signers[0].jointly = true
    else => deal.companies["b"].signers[0].up_to = 999
  }

  usual: List<Text> = [
    "B LLC, Director of A LLC, can sign, but a second signer is needed, with a different person",
    "Zoe, Director of A LLC, is away on the signing date",
  ]
  expect all_pages(deal, as_returns([("note/a/00000000", "zoe")]))[0].status == :held(usual)
  expect all_pages(deal, as_returns([(reference, "zoe")]))[0].status
    == :held(usual + ["Ann, Director of B LLC, {obstacle}"])
}

test "a hold names the person or the attorney whose sheet of a signed block is missing" {
  (then_away, now_away, line): (Id, Id, Text) = each(
    ("xan", "cy", "Cy, attorney-in-fact for Xan, is away on the signing date"),
    (
      "cy",
      "xan",
      "Xan is away on the signing date, and their attorney, Cy, can't give two signatures",
    ),
  )

  var deal = deal_with_attorney([("a", two_of(["xan", "zoe"]))])
  for id, edit person in deal.people {
    person.away = if id == then_away { [Period {}] } else { [] }
  }

  back = as_returns([(model_pages(deal)[0].reference, "zoe")])
  for id, edit person in deal.people {
    person.away = if id == now_away or id == "zoe" { [Period {}] } else { [] }
  }

  usual: List<Text> = [
    "Xan, Director of A LLC, can sign, but a second signer is needed, with a different person",
    "Zoe, Director of A LLC, is away on the signing date",
  ]
  expect all_pages(deal)[0].status == :held(usual)
  expect all_pages(deal, back)[0].status == :held(usual + [line])
}

test "a hold names a cure that would release the page, even if the search gives up without it" {
  crowd = List<Id>.filled_by(50, n => "p{n}")
  var deal = deal_with([("a", two_of(["b", "zoe"])), ("b", run_by(List<Id>() + ["ann"] + crowd))])
  for id in crowd { deal.people[id] = Person { name: id } }
  deal.people["zoe"].away = []
  reference = model_pages(deal)[0].reference
  back = as_returns([(reference, "ann"), (reference, "zoe")])
  deal.people["zoe"].away = [Period {}]
  expect all_pages(deal, back, step_limit: 1000)[0].is_signed()

  deal.companies["b"].signers[0].up_to = 999
  page = all_pages(deal, back, step_limit: 1000)[0]
  expect page.given_up == [reference]
  expect page.status is :held(lines)
    and lines.has("Ann, Director of B LLC, has a limit below this document's value")
}

test "a hold doesn't repeat a cure that it has named already" {
  var deal = deal_with([("a", two_of(["ann", "zoe"]))])
  deal.people["zoe"].away = []
  back = as_returns([(model_pages(deal)[0].reference, "zoe")])
  for _, edit person in deal.people { person.away = [Period {}] }
  expect all_pages(deal, back)[0].status == all_pages(deal)[0].status
}

test "with sheets back too, a hold names any absence or record that alone is in its way" (
  seed: u64,
) {
  set_time_limit(120s)

  // Zoe, who is away, has signed with B. Then people go away, and limits are lowered.
  var rng = random.new(seed), deal = crowded_deal(edit rng)
  deal.companies["a"].signers[1].signer = "zoe"
  deal.people["zoe"].away = []
  page = model_pages(deal)[0]
  back: List<Returned> = page.lines
    .filter(line => line.person == "zoe" or rng.below(4) > 0)
    .map(line => (page.reference, line.person))
  for id, edit person in deal.people {
    if id == "zoe" or rng.below(4) == 0 { person.away = [Period {}] }
  }

  for _, edit company in deal.companies {
    for edit record in company.signers {
      if rng.below(8) == 0 { record.up_to = 999 }
    }
  }

  expect_each_cure_is_named(deal, back)
}

test "with attorneys and sheets back, a hold names any absence or record that's alone in its way" (
  seed: u64,
) {
  set_time_limit(120s)

  // Some sheets of a block come back, and then people go away or return, whatever they did before.
  var rng = random.new(seed)
  people: List<Id> = ["ann", "bob", "cy", "xan", "yul", "zoe"]
  for _ in 0..10 {
    var deal = deal_with_attorney([("a", two_of(["b", "c"])), ("b", run_by([])), ("c", run_by([]))])
    for id in List<Id>() + ["b", "c"] {
      for _ in 0..=rng.below(2) {
        deal.companies[id].signers.push(Authority {
          ..director(people[rng.below(people.size)]),
          jointly: rng.below(4) == 0,
        })
      }
    }

    add_attorneys(edit deal, edit rng)
    page = model_pages(deal)[0]
    back: List<Returned> =
      page.lines.filter(_ => rng.below(3) > 0).map(line => (page.reference, line.person))
    for _, edit person in deal.people {
      person.away = if rng.below(2) == 0 { [Period {}] } else { [] }
    }

    expect_each_cure_is_named(deal, back)
  }
}
