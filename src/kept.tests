import ./deal { Period }
import ./pages { Page, all_pages }
import ./samples { company_with, deal_with, director, march, run_by, two_of }
import ./wording { word_page }

// Lists the sheets that these people were sent for the note, when the records were these.
fn sheets(people: [Id], companies: [(Id, Company)]) -> Text {
  var deal = deal_with(companies)
  deal.people["zoe"].away = []
  wording = word_page(deal, all_pages(deal)[0]) else panic("the page was held up")
  people.map(person => "{wording.reference} {person}\n").join("")
}

// Names the note's signers now, with a tick for each sheet that's back.
fn signers(companies: [(Id, Company)], back: Str) -> Text {
  page = all_pages(deal_with(companies), returns.parse(back))[0]
  :ready(chain) = page.status else return "held"
  chain.people()
    .map(person => if page.back.has(person) { "{person} ✓" } else { "{person}" })
    .join(", ")
}

test "being away matters only for a sheet that's missing" {
  companies: [(Id, Company)] = [("a", two_of(["zoe", "ann"]))]
  expect signers(companies, sheets(["zoe"], companies)) == "zoe ✓, ann"
  expect signers(companies, sheets(["ann"], companies)) == "held"
}

test "a block is kept with one sheet missing, but not with two" {
  b = two_of(["bob", "zoe"])
  before: [(Id, Company)] = [("a", two_of(["ann", "b"])), ("b", b)]
  now: [(Id, Company)] = [("a", two_of(["cy", "ann", "b"])), ("b", b)]
  expect signers(now, sheets(["zoe", "bob"], before)) == "ann, bob ✓, zoe ✓"
  expect signers(now, sheets(["zoe"], before)) == "cy, ann"
}

test "a sheet of the preferred block counts, however many are missing" {
  companies: [(Id, Company)] = [("a", two_of(["ann", "b"])), ("b", two_of(["bob", "cy"]))]
  expect signers(companies, sheets(["bob"], companies)) == "ann, bob ✓, cy"
}

test "a block isn't kept once any of its links is beyond the records" {
  back = sheets(["ann"], [("a", run_by(["b"])), ("b", run_by(["ann"]))])
  expect signers([("a", run_by(["cy", "b"])), ("b", run_by(["ann"]))], back) == "ann ✓"

  var a = run_by(["cy", "b"]), b = run_by(["bob", "ann"])
  edit record = if each(true, false) { a.signers[1] } else { b.signers[1] }
  match each(0..5) {
    0 => record.may_sign = ["lease"]
    1 => record.up_to = 999.99
    2 => record.term = Period { until: march(14) }
    3 => record.jointly = true
    else => record.title = "Chair"
  }

  expect signers([("a", a), ("b", b)], back) == "cy"
}

test "of two records that read the same, either can keep a block" {
  back = sheets(["ann"], [("a", run_by(["ann"]))])
  weaker =
    each(Authority { ..director("ann"), jointly: true }, Authority { ..director("ann"), up_to: 1 })
  var a = company_with([director("cy"), weaker])
  a.signers.insert(each(1, 2), director("ann"))
  expect signers([("a", a)], back) == "ann ✓"
}

test "a reference takes its place in the list from the last line that has it" {
  ann = sheets(["ann"], [("a", run_by(["ann"]))])
  bob = sheets(["bob"], [("a", run_by(["bob"]))])
  companies: [(Id, Company)] = [("a", run_by(["cy", "ann", "bob"]))]
  expect signers(companies, ann + bob) == "bob ✓"
  expect signers(companies, ann + bob + ann) == "ann ✓"
}

test "a company that led back to one signer can still be the next" {
  back = sheets(["ann"], [("a", run_by(["c"])), ("b", run_by(["ann"])), ("c", run_by(["b"]))])
  expect signers(
    [("a", run_by(["b", "c"])), ("b", run_by(["c", "ann"])), ("c", run_by(["b"]))],
    back,
  ) == "ann ✓"
}

test "forty companies that all sign for each other don't stall the search for a kept block" {
  ids = List<Id>.filled_by(40, n => "c{n}")
  tangle = ids.map(id => (id, run_by(ids + ["bob"])))
  back = sheets(["ann"], [("a", run_by(["ann"]))])
  expect signers(tangle + [("a", run_by(["c0", "ann"]))], back) == "ann ✓"

  preferred = tangle + [("a", run_by(["c0"]))]
  expect signers(preferred, sheets(["bob"], preferred)) == "bob ✓"
}
