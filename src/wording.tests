import ./deal { Company }
import ./pages { all_pages }
import ./samples { deal_with, run_by, two_of, varied_deal }

fn first_page(deal: Deal) -> Wording {
  word_page(deal, all_pages(deal)[0]) else panic("the page is held up")
}

test "a series of one, two or three" {
  expect series(["A"]) == "A"
  expect series(["A", "B"]) == "A and B"
  expect series(["A", "B", "C"]) == "A, B and C"
}

test "each of two lines has its own chain under it, from the person up to the party" {
  wording = first_page(deal_with([
    ("a", Company { ..two_of(["b", "bob"]), description: "an Ohio company" }),
    ("b", Company { ..run_by(["c"]), description: "a Utah company" }),
    ("c", run_by(["ann"])),
  ]))

  expect wording.heading == ["A LLC,", "an Ohio company,", "as Maker"]
  expect wording.lines == [
    SignatureLine {
      person: "ann",
      words: [
        "Ann,",
        "as Director of C LLC,",
        "acting as Director of B LLC, a Utah company,",
        "acting as Director of A LLC",
      ],
    },
    SignatureLine { person: "bob", words: ["Bob,", "as Director of A LLC"] },
  ]
}

test "a reference changes with its own page's words, and not with other records" {
  var deal = deal_with([("a", run_by(["ann", "bob"]))])
  before = first_page(deal).reference
  expect before.starts_with("note/a/")

  deal.people["bob"].name = "Robert"
  expect first_page(deal).reference == before

  match each(0..8) {
    0 => deal.companies["a"].signers.reverse()
    1 => deal.companies["a"].signers[0].title = "President"
    2 => deal.documents["note"].parties[0].roles.push("Pledgor")
    3 => deal.companies["a"].name = "Ash LLC"
    4 => deal.companies["a"].description = "an Ohio company"
    5 => deal.people["ann"].name = "Anne"
    6 => deal.name = "Project Oak"
    else => deal.documents["note"].title = "Amended Note"
  }

  expect first_page(deal).reference != before
}

test "whatever is renamed, a page keeps its reference just if it keeps all its words" (seed: u64) {
  deal = varied_deal(seed)
  var redrafts = List<Deal>()
  for id, _ in deal.people {
    var redraft = copy deal
    redraft.people[id].name = "Someone Else"
    redrafts.push(redraft)
  }

  for id, company in deal.companies {
    var redraft = copy deal
    redraft.companies[id].name = "Renamed LLC"
    redrafts.push(redraft)
    for at in 0..company.signers.size {
      var retitled = copy deal
      retitled.companies[id].signers[at].title = "Chair"
      redrafts.push(retitled)
    }
  }

  pages = all_pages(deal)
  for redraft in redrafts {
    for at, page in all_pages(redraft) {
      before = word_page(deal, pages[at]) else continue
      after = word_page(redraft, page) else panic("a new name can't hold up a page")
      expect (before.reference == after.reference)
        == (before.heading == after.heading and before.lines == after.lines)
    }
  }
}
