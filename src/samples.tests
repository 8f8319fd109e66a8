// Short ways to write records in tests.
import random
import time
import ./authority { Occasion }
import ./deal {
  Amount, Authority, Company, Deal, Document, Id, Party, Period, Person, TwoSignatureRule,
}

pub fn march(day: Int) -> time.Date { time.Date.of(2027, 3, day) else panic("no such day") }

// A loan note, which is signed on March 15.
pub fn note(value: Amount? = 1000) -> Occasion {
  document = Document {
    title: "Note",
    kind: "loan",
    value,
    parties: [Party { party: "a", roles: ["Maker"] }],
  }

  Occasion { document_id: "note", document, date: march(15) }
}

// A record with no limits.
pub fn director(signer: Id) -> Authority {
  Authority { signer, title: "Director", may_sign: ["everything"] }
}

// A company that any one of these may sign for.
pub fn run_by(signers: [Id]) -> Company { company_with(signers.map(signer => director(signer))) }

// A company that any two of these may sign for.
pub fn two_of(signers: [Id]) -> Company {
  Company { ..run_by(signers), two_signatures: [TwoSignatureRule { scope: ["everything"] }] }
}

pub fn company_with(take signers: List<Authority>) -> Company {
  Company { name: "Company", signers }
}

// A deal for the note. Ann, Bob and Cy are at hand, and Zoe is away. A company is named for its id.
pub fn deal_with(companies: [(Id, Company)]) -> Deal {
  Deal {
    name: "Project Elm",
    signing_date: march(15),
    kinds: ["loan", "lease"],
    people: Map.of_pairs([
      ("ann", Person { name: "Ann" }),
      ("bob", Person { name: "Bob" }),
      ("cy", Person { name: "Cy" }),
      ("zoe", Person { name: "Zoe", away: [Period {}] }),
    ]),
    companies: Map.of(
      companies,
      ((id, company)) => (id, Company { ..company, name: "{id.upper_ascii()} LLC" }),
    ),
    documents: Map.of_pairs([("note", note().document)]),
  }
}

pub const company_ids: List<Id> = ["a", "b", "c", "d", "e"]

// Five companies that sign for each other at random, and compete for a few people. Some records
// don't cover the note.
pub fn tangled_deal(seed: u64) -> Deal {
  var rng = random.new(seed), companies = List<(Id, Company)>()
  everyone = company_ids + ["ann", "ann", "bob", "bob", "cy", "zoe"]
  for id in company_ids {
    var company = if rng.below(2) == 0 { two_of([]) } else { run_by([]) }
    for _ in 0..rng.below(5) {
      var authority = director(everyone[rng.below(everyone.size)])
      match rng.below(12) {
        0 => authority.may_sign = ["lease"]
        1 => authority.up_to = 999
        2 => authority.term.until = march(14)
        3 | 4 => authority.jointly = true
        else => {}
      }

      company.signers.push(authority)
    }

    companies.push((id, company))
  }

  deal_with(companies)
}
