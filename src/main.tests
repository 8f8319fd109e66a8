// Runs the real main on a simulated machine, for the tests in main_*.tests.
import json
import time
import server/scenarios
import ./deal { Company, Document, Id, Party, Person, Phrase }
import ./samples { march }

const harbor_file: [u8] = embed "../examples/harbor.json"
const attorney_file: [u8] = embed "../examples/attorney.json"

// A deal for tests alone, whose preferred signers change on March 6. It shares its name with the
// attorney's example, and can't be renamed: the tests hold references that earlier versions gave
// it.
const lending_file: [u8] = embed "lending_deal.json"

fn parse_deal(file: [u8]) -> Deal {
  deal_file.parse(file.utf8_lossy()) catch e { panic("{e.lines.join("\n")}") }
}

pub fn harbor_deal() -> Deal { parse_deal(harbor_file) }
pub fn attorney_deal() -> Deal { parse_deal(attorney_file) }
pub fn lending_deal() -> Deal { parse_deal(lending_file) }

// Farah's term has ended, which leaves the bank one signer short.
pub fn held_deal() -> Deal {
  var deal = harbor_deal()
  deal.companies["bank"].signers[1].term.until = time.Date.of(2026, 12, 31)
  deal
}

// A deal with three people and no documents yet. Each company comes with its id and its name.
pub fn elm_deal(companies: [(Id, Phrase, Company)]) -> Deal {
  Deal {
    name: "Project Elm",
    signing_date: march(1),
    kinds: ["finance"],
    people: Map.of_pairs([
      ("ann", Person { name: "Ann Lee" }),
      ("bo", Person { name: "Bo Marsh" }),
      ("cy", Person { name: "Cy Park" }),
    ]),
    companies: Map.of(companies, ((id, name, company)) => (id, Company { ..company, name })),
    documents: Map(),
  }
}

// A document with no value, in which each party has one role.
pub fn finance_document(title: Phrase, roles: [(Id, Phrase)]) -> Document {
  parties = roles.map(((party, role)) => Party { party, roles: [role] })
  Document { title, kind: "finance", parties }
}

pub fn signed_on(date: time.Date, take deal: Deal) -> Deal { Deal { ..deal, signing_date: date } }

// Plays the scene on a machine that has this deal in deal.json, and this list in back.txt.
pub fn with_deal(deal: Deal, back: Str = "", scene: fn()) {
  with_deal_file(json.encode(deal), back, scene)
}

pub fn with_deal_file(text: Str, back: Str = "", scene: fn()) {
  files: [(Str, [u8])] = [("deal.json", text.bytes), ("back.txt", back.bytes)]
  scenarios.run(main, autostart: false, files: files, scene)
}
