import random
import ./chain { Link }
import ./deal { Authority, Company, Period, Person }
import ./model { Model, Returned, model_pages }
import ./pages { Page, all_pages }
import ./samples {
  as_returns, company_with, deal_with, deal_with_attorney, director, draw_returns, march, run_by,
  two_of, varied_deal, varied_deals,
}
import ./wording { word_page }

// Lists the sheets that these people were sent for the note, when the records were these.
fn sheets(people: [Id], companies: [(Id, Company)]) -> Text {
  var deal = deal_with_attorney(companies)
  deal.people["zoe"].away = []
  wording = word_page(deal, all_pages(deal)[0]) else panic("the page was held up")
  people.map(person => "{wording.reference} {person}\n").join("")
}

// Names the note's signers now, with a tick for each sheet that's back.
fn signers(companies: [(Id, Company)], back: Str) -> Text {
  signers_in(deal_with_attorney(companies), back)
}

fn signers_in(deal: Deal, back: Str) -> Text {
  page = all_pages(deal, returns.parse(back))[0]
  :ready(chain) = page.status else return "held"
  chain.people()
    .map(person => if page.back.has(person) { "{person} ✓" } else { "{person}" })
    .join(", ")
}

test "being away matters only for a sheet that's missing" {
  companies: [(Id, Company)] = [("a", two_of(["zoe", "ann"]))]
  expect signers(companies, sheets(["zoe"], companies)) == "zoe ✓, ann"
  expect signers(companies, sheets(["ann"], companies)) == "held"
}

test "a block is kept with one sheet missing, but not with two" {
  b = two_of(["bob", "zoe"])
  before: [(Id, Company)] = [("a", two_of(["ann", "b"])), ("b", b)]
  now: [(Id, Company)] = [("a", two_of(["cy", "ann", "b"])), ("b", b)]
  expect signers(now, sheets(["zoe", "bob"], before)) == "ann, bob ✓, zoe ✓"
  expect signers(now, sheets(["zoe"], before)) == "cy, ann"
}

test "a reference that's listed only with someone else keeps nothing" {
  back = sheets(["bob"], [("a", run_by(["ann"]))])
  expect signers([("a", run_by(["bob", "ann"]))], back) == "bob"
}

test "a sheet of the preferred block counts, however many are missing" {
  companies: [(Id, Company)] = [("a", two_of(["ann", "b"])), ("b", two_of(["bob", "cy"]))]
  expect signers(companies, sheets(["bob"], companies)) == "ann, bob ✓, cy"
}

test "a block isn't kept once any of its links is beyond the records" {
  back = sheets(["ann"], [("a", run_by(["b"])), ("b", run_by(["ann"]))])
  expect signers([("a", run_by(["cy", "b"])), ("b", run_by(["ann"]))], back) == "ann ✓"

  var a = run_by(["cy", "b"]), b = run_by(["bob", "ann"])
  edit record = if each(true, false) { a.signers[1] } else { b.signers[1] }
  match each(0..5) {
    0 => record.may_sign = ["lease"]
    1 => record.up_to = 999.99
    2 => record.term = Period { until: march(14) }
    3 => record.jointly = true
    else => record.title = "Chair"
  }

  expect signers([("a", a), ("b", b)], back) == "cy"
}

test "of two records that read the same, either can keep a block" {
  back = sheets(["ann"], [("a", run_by(["ann"]))])
  weaker =
    each(Authority { ..director("ann"), jointly: true }, Authority { ..director("ann"), up_to: 1 })
  var a = company_with([director("cy"), weaker])
  a.signers.insert(each(1, 2), director("ann"))
  expect signers([("a", a)], back) == "ann ✓"
}

test "a reference takes its place in the list from the last line that has it" {
  ann = sheets(["ann"], [("a", run_by(["ann"]))])
  bob = sheets(["bob"], [("a", run_by(["bob"]))])
  companies: [(Id, Company)] = [("a", run_by(["cy", "ann", "bob"]))]
  expect signers(companies, ann + bob) == "bob ✓"
  expect signers(companies, ann + bob + ann) == "ann ✓"
}

test "a company that led back to one signer can still be the next" {
  back = sheets(["ann"], [("a", run_by(["c"])), ("b", run_by(["ann"])), ("c", run_by(["b"]))])
  expect signers(
    [("a", run_by(["b", "c"])), ("b", run_by(["c", "ann"])), ("c", run_by(["b"]))],
    back,
  ) == "ann ✓"
}

test "forty companies that all sign for each other don't stall the search for a kept block" {
  ids = List<Id>.filled_by(40, n => "c{n}")
  tangle = ids.map(id => (id, run_by(ids + ["bob"])))
  back = sheets(["ann"], [("a", run_by(["ann"]))])
  expect signers(tangle + [("a", run_by(["c0", "ann"]))], back) == "ann ✓"

  preferred = tangle + [("a", run_by(["c0"]))]
  expect signers(preferred, sheets(["bob"], preferred)) == "bob ✓"
}

test "an attorney's sheet stands whoever is away now, but only while they're the attorney" {
  companies: [(Id, Company)] = [("a", run_by(["xan", "ann"]))]
  back = sheets(["cy"], companies)
  var deal = deal_with_attorney(companies)
  if each(true, false) { deal.people["xan"].away = [] }
  if each(true, false) { deal.people["cy"].away = [Period {}] }
  expect signers_in(deal, back) == "cy ✓"

  if each(true, false) {
    deal.people["xan"].attorney = "bob"
  } else {
    deal.people["xan"].attorney = none
  }

  expect not signers_in(deal, back).contains("cy")
}

test "an attorney's sheet doesn't stand beyond the absent person's records" {
  back = sheets(["cy"], [("a", run_by(["xan"]))])
  a = company_with([Authority { ..director("xan"), up_to: 999.99 }, director("cy")])
  expect signers([("a", a)], back) == "cy"
}

test "an attorney's missing sheet is still awaited once the person is back, unless they're away" {
  companies: [(Id, Company)] = [("a", two_of(["xan", "ann"]))]
  back = sheets(["ann"], companies)
  var deal = deal_with_attorney(companies)
  deal.people["xan"].away = []
  expect signers_in(deal, back) == "cy, ann ✓"

  deal.people["cy"].away = [Period {}]
  expect signers_in(deal, back) == "xan, ann"
}

test "a line that was signed in person stands, but an attorney can't supply its missing sheet" {
  var deal = deal_with_attorney([("a", two_of(["xan", "ann"]))])
  deal.people["xan"].away = []
  reference = model_pages(deal)[0].reference
  deal.people["xan"].away = [Period {}]
  expect signers_in(deal, "{reference} xan") == "xan ✓, ann"
  expect signers_in(deal, "{reference} ann\n{reference} cy") == "cy, ann"
}

test "no list can make a person and their own attorney count as two signers" {
  deal = deal_with_attorney([("a", two_of(["xan", "b"])), ("b", run_by(["xan"]))])
  in_person = Frozen.of(Link { authority: director("xan"), chain: :person("xan") })
  by_cy = Frozen.of(Link { authority: director("xan"), chain: :by_attorney("xan", "cy") })
  through_b = Frozen.of(Link { authority: director("b"), chain: :alone("b", by_cy) })
  block: Chain = :jointly("a", in_person, through_b)
  reference = Model { deal, document: "note" }.page("a", block).reference
  expect signers_in(deal, "{reference} xan\n{reference} cy") == "held"
}

// Expects the pages to have the blocks that the model gives them for this list, and the same sheets
// back.
fn expect_as_modeled(pages: [Page], deal: Deal, back: [Returned]) {
  for at, expected in model_pages(deal, back) {
    expect (word_page(deal, pages[at])?.reference else "") == expected.reference
    expect pages[at].back == expected.lines
      .map(line => line.person)
      .filter(person => back.has((expected.reference, person)))
  }
}

test "each page has the block that a search of every possibility gives it" (seed: u64) {
  for deal in varied_deals(seed, 3) {
    back = draw_returns(deal, seed)
    expect_as_modeled(all_pages(deal, as_returns(back)), deal, back)
  }
}

test "wherever the search gives up, a page is as if those lines weren't listed" (seed: u64) {
  var rng = random.new(seed)
  deal = varied_deal(seed)
  back = draw_returns(deal, seed)
  pages = all_pages(deal, as_returns(back), step_limit: rng.below(1000))
  given_up = pages.flat_map(page => page.given_up)
  rest = back.filter(((reference, _)) => not given_up.has(reference))
  expect model_pages(deal).all(preferred => not given_up.has(preferred.reference))
  expect_as_modeled(pages, deal, rest)
}

test "with no work allowed, only the preferred block's sheets count" {
  ann = sheets(["ann"], [("a", run_by(["ann"]))])
  bob = sheets(["bob"], [("a", run_by(["bob"]))])
  deal = deal_with([("a", run_by(["ann", "bob"]))])
  page = all_pages(deal, returns.parse(ann + bob), step_limit: 0)[0]
  expect page.back == ["ann"] and page.given_up == [bob.cut(' ').0]
}

// The count is what the program gave when this was written. Another would change which sheets
// count.
test "a search gives up at an exact step" {
  var b = run_by(["xan", "bob"])
  b.signers[1].may_sign = ["lease", "loan", "note"]
  deal = deal_with_attorney([("a", two_of(["ann", "b", "c"])), ("b", b), ("c", run_by(["a"]))])
  back = returns.parse("note/a/00000000 ann\nnote/a/00000000 bob")
  expect all_pages(deal, back, step_limit: 561)[0].given_up == ["note/a/00000000"]
  expect all_pages(deal, back, step_limit: 562)[0].given_up.is_empty()
}

test "each reference has the whole limit to itself" {
  ids = List<Id>.filled_by(7, n => "c{n}")
  tangle = ids.map(id => (id, run_by(ids + ["ann", "bob"])))
  deal = deal_with(tangle + [("a", run_by(["c0", "zoe"]))])
  stale = "note/a/00000000 ann\nnote/a/00000000 bob\n"
  back = returns.parse(sheets(["zoe"], [("a", run_by(["zoe"]))]) + stale)
  page = all_pages(deal, back, step_limit: 10_000)[0]
  expect page.back == ["zoe"] and page.given_up == ["note/a/00000000"]
}

test "once the awaited sheets come back, nobody is asked for any more" (seed: u64) {
  deal = varied_deal(seed)
  var back = draw_returns(deal, seed)
  before = all_pages(deal, as_returns(back))
  for page in before {
    wording = word_page(deal, page) else continue
    for line in wording.lines {
      if not page.back.has(line.person) { back.push((wording.reference, line.person)) }
    }
  }

  for at, page in all_pages(deal, as_returns(back)) {
    expect page.status == before[at].status and (page.is_signed() or page.is_held())
  }
}

test "a signed page stays signed, whoever goes away or is preferred" (seed: u64) {
  var deal = varied_deal(seed)
  back = as_returns(draw_returns(deal, seed))
  before = all_pages(deal, back)
  for _, edit person in deal.people { person.away = [Period {}] }
  for _, edit company in deal.companies { company.signers.reverse() }
  for at, page in all_pages(deal, back) {
    expect page.is_signed() == before[at].is_signed()
    if page.is_signed() { expect word_page(deal, page) == word_page(deal, before[at]) }
  }
}

test "the search doesn't give up on fifty signers who all have the same attorney" {
  ids = List<Id>.filled_by(50, n => "p{n}")
  var deal = deal_with([("a", run_by(ids + ["ann"]))])
  for id in ids {
    deal.people[id] = Person { name: id, away: [Period {}], attorney: "cy" }
  }

  back = returns.parse("note/a/00000000 cy")
  expect all_pages(deal, back)[0].given_up.is_empty()
}
