import ./deal { Authority, Document }
import ./model { Model }
import ./samples { company_with, deal_with, director, note, run_by, varied_deals }

test "a party that's listed twice gets one block, with each of its roles once" {
  var deal = deal_with([("a", run_by(["ann"]))])
  deal.documents["note"].parties = [
    Party { party: "a", roles: ["Borrower", "Pledgor"] },
    Party { party: "ann", roles: ["Guarantor"] },
    Party { party: "a", roles: ["Agent", "Borrower"] },
  ]

  [company, person] = all_pages(deal) else panic("expected two pages")
  expect company.party == "a" and company.roles == ["Borrower", "Pledgor", "Agent"]
  expect person.party == "ann" and person.roles == ["Guarantor"]
}

test "a hold affects only its own page" {
  var deal =
    deal_with([("a", company_with([Authority { ..director("ann"), may_sign: ["lease"] }]))])
  deal.documents["note"].parties.push(Party { party: "bob", roles: ["Holder"] })
  deal.documents["office"] = Document { ..note().document, kind: "lease" }

  expect all_pages(deal).map(page => "{page.document}/{page.party} {page.status is :ready(_)}")
    == ["note/a false", "note/bob true", "office/a true"]
}

test "on any document, a page is held up only if the model finds no way to sign it" (seed: u64) {
  for deal in varied_deals(seed) {
    pages = all_pages(deal)
    expect pages.size == 30
    for page in pages {
      ways = Model { deal, document: page.document }.ways(page.party)
      match page.status {
        :ready(chain) => expect ways.any(way => way.people == chain.people().sorted())
        :held(_) => expect ways.is_empty()
      }
    }
  }
}

test "on any document, a page is signed in the way that the model prefers" (seed: u64) {
  for deal in varied_deals(seed) {
    for page in all_pages(deal) {
      :ready(chain) = page.status else continue
      expect chain == Model { deal, document: page.document }.ways(page.party)[0].chain
    }
  }
}
