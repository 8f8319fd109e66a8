// Short ways to write records in tests.
import random
import time
import ./authority { Occasion }
import ./chain { Chain, Link }
import ./deal {
  Amount, Authority, Company, Deal, Document, Id, Party, Period, Person, Scope, TwoSignatureRule,
}
import ./model { Model, Returned }
import ./returns { Returns }

pub fn march(day: Int) -> time.Date { time.Date.of(2027, 3, day) else panic("no such day") }

// A loan note, which is signed on March 15.
pub fn note(value: Amount? = 1000) -> Occasion {
  document = Document {
    title: "Note",
    kind: "loan",
    value,
    parties: [Party { party: "a", roles: ["Maker"] }],
  }

  Occasion { document_id: "note", document, date: march(15) }
}

// A record with no limits.
pub fn director(signer: Id) -> Authority {
  Authority { signer, title: "Director", may_sign: ["everything"] }
}

// A company that any one of these may sign for.
pub fn run_by(signers: [Id]) -> Company { company_with(signers.map(signer => director(signer))) }

// A company that any two of these may sign for.
pub fn two_of(signers: [Id]) -> Company {
  Company { ..run_by(signers), two_signatures: [TwoSignatureRule { scope: ["everything"] }] }
}

pub fn company_with(take signers: List<Authority>) -> Company {
  Company { name: "Company", signers }
}

// A deal for the note. Ann, Bob and Cy are at hand, and Zoe is away. A company is named for its id.
pub fn deal_with(companies: [(Id, Company)]) -> Deal {
  Deal {
    name: "Project Elm",
    signing_date: march(15),
    kinds: ["loan", "lease"],
    people: Map.of_pairs([
      ("ann", Person { name: "Ann" }),
      ("bob", Person { name: "Bob" }),
      ("cy", Person { name: "Cy" }),
      ("zoe", Person { name: "Zoe", away: [Period {}] }),
    ]),
    companies: Map.of(
      companies,
      ((id, company)) => (id, Company { ..company, name: "{id.upper_ascii()} LLC" }),
    ),
    documents: Map.of_pairs([("note", note().document)]),
  }
}

// The same, with Xan and Yul, who are both away and have Cy as their attorney.
pub fn deal_with_attorney(companies: [(Id, Company)]) -> Deal {
  var deal = deal_with(companies)
  deal.people["xan"] = Person { name: "Xan", away: [Period {}], attorney: "cy" }
  deal.people["yul"] = Person { name: "Yul", away: [Period {}], attorney: "cy" }
  deal
}

pub const company_ids: List<Id> = ["a", "b", "c", "d", "e"]

// Five companies that sign for each other at random, and compete for a few people. Some records
// don't cover the note.
pub fn tangled_deal(seed: u64) -> Deal {
  var rng = random.new(seed), companies = List<(Id, Company)>()
  everyone = company_ids + ["ann", "ann", "bob", "bob", "cy", "zoe"]
  for id in company_ids {
    var company = if rng.below(2) == 0 { two_of([]) } else { run_by([]) }
    for _ in 0..rng.below(5) {
      var authority = director(everyone[rng.below(everyone.size)])
      match rng.below(12) {
        0 => authority.may_sign = ["lease"]
        1 => authority.up_to = 999
        2 => authority.term.until = march(14)
        3 | 4 => authority.jointly = true
        else => {}
      }

      company.signers.push(authority)
    }

    companies.push((id, company))
  }

  deal_with(companies)
}

const document_ids: List<Id> = ["note", "bond", "office"]
const person_ids: List<Id> = ["ann", "bob", "cy", "dee", "zoe"]

// A tangled deal with three documents, in which every kind of rule covers some and not others.
// Each record has its own title, and all the companies and people are parties to each document.
// Half of these deals have attorneys.
fn draw_deal(edit rng: random.Rng) -> Deal {
  var companies = List<(Id, Company)>()
  for id in company_ids { companies.push((id, draw_company(id, edit rng))) }

  var deal = deal_with(companies)
  deal.people["dee"] = Person { name: "Dee", description: "an individual" }
  deal.people["cy"].away = [Period { until: march(1) }, draw_period(edit rng)]
  for id in document_ids {
    var parties = List<Party>()
    for party in company_ids + person_ids + ["a", "b", "ann"] {
      var entry = Party { party, roles: ["Maker", "Agent", "Holder", "Pledgor"] }
      rng.shuffle(edit entry.roles)
      entry.roles.truncate(1 + rng.below(2))
      parties.push(entry)
    }

    rng.shuffle(edit parties)
    kind: Id = if id == "office" { "lease" } else { "loan" }
    deal.documents[id] = Document { title: "The {id}", kind, value: draw_amount(edit rng), parties }
  }

  if rng.below(2) == 0 { add_attorneys(edit deal, edit rng) }
  deal
}

// Gives about half of the people an attorney, who may be anyone else, and sends half of those away.
pub fn add_attorneys(edit deal: Deal, edit rng: random.Rng) {
  people = deal.people.keys()
  for id, edit person in deal.people {
    if rng.below(2) == 0 { continue }
    others = people.filter(other => other != id)
    person.attorney = others[rng.below(others.size)]
    if rng.below(2) == 0 { person.away = [Period {}] }
  }
}

fn draw_company(id: Id, edit rng: random.Rng) -> Company {
  everyone = company_ids + person_ids + ["ann", "bob"]
  var company = run_by([])
  if rng.below(2) == 0 {
    company.description = "a company of {id.upper_ascii()} County"
  }

  for _ in 0..rng.below(3) {
    company.two_signatures.push(TwoSignatureRule {
      scope: draw_scope(edit rng),
      above: draw_amount(edit rng),
    })
  }

  for at in 0..rng.below(6) {
    var record = Authority {
      ..director(everyone[rng.below(everyone.size)]),
      title: "Officer {id}{at}",
    }

    if rng.below(5) == 0 { record.may_sign = draw_scope(edit rng) }
    if rng.below(5) == 0 { record.up_to = draw_amount(edit rng) }
    if rng.below(5) == 0 { record.term = draw_period(edit rng) }
    record.jointly = rng.below(5) == 0
    company.signers.push(record)
  }

  company
}

fn draw_scope(edit rng: random.Rng) -> Scope {
  words = document_ids + ["everything", "loan", "lease"]
  var scope: Scope = [words[rng.below(words.size)]]
  if rng.below(2) == 0 { scope.push(words[rng.below(words.size)]) }
  scope
}

// Values, limits and thresholds all come from here, so they often tie or differ by a cent.
fn draw_amount(edit rng: random.Rng) -> Amount? {
  amounts: [Amount?] = [none, 0, 1000, 1000.01]
  amounts[rng.below(amounts.size)]
}

// Each end is open, or within a day of the signing date.
fn draw_period(edit rng: random.Rng) -> Period {
  first = 14 + rng.below(3)
  last = first + rng.below(17 - first)
  Period {
    from: if rng.below(3) == 0 { none } else { march(first) },
    until: if rng.below(3) == 0 { none } else { march(last) },
  }
}

pub fn varied_deal(seed: u64) -> Deal {
  var rng = random.new(seed)
  draw_deal(edit rng)
}

// Returns enough varied deals that one run of a test meets the rarer tangles.
pub fn varied_deals(seed: u64, count: Size = 10) -> List<Deal> {
  var rng = random.new(seed), deals = List<Deal>()
  for _ in 0..count { deals.push(draw_deal(edit rng)) }
  deals
}

// A deal in which "a" needs both "b" and "c", which compete for six people through the companies
// below them. Both sides often have to give way, which is rare in a varied deal.
pub fn crowded_deal(edit rng: random.Rng) -> Deal {
  people: List<Id> = ["ann", "bob", "cy", "dee", "eve", "fay"]
  var below = copy people, companies: List<(Id, Company)> = [("a", two_of(["b", "c"]))]
  for id in List<Id>() + ["g", "f", "e", "d", "c", "b"] {
    rng.shuffle(edit below)
    var company = run_by(below[..2 + rng.below(3)])
    for edit record in company.signers { record.jointly = rng.below(4) > 0 }
    companies.push((id, company))
    below.push(id)
  }

  var deal = deal_with(companies)
  for id in people { deal.people[id] = Person { name: id } }
  deal
}

// Draws a list of returns for the deal. A page may have sheets of several blocks, including the one
// that's preferred and some that no draft could have had. Some lines are repeated or mistaken.
pub fn draw_returns(deal: Deal, seed: u64) -> List<Returned> {
  var rng = random.new(seed +% 1), back: List<Returned> = [("deed/a/00000000", "ann")]
  people = deal.people.keys()
  for id, document in deal.documents {
    model = Model { deal, document: id }
    for entry in document.parties {
      for _ in 0..rng.below(5) {
        chain = if rng.below(6) == 0 {
          model.ways(entry.party).first()?.chain
        } else {
          draw_chain(deal, entry.party, 4, edit rng)
        }

        page = model.page(entry.party, chain)
        for line in page.lines {
          if rng.below(4) > 0 { back.push((page.reference, line.person)) }
          if rng.below(8) == 0 { back.push((page.reference, people[rng.below(people.size)])) }
        }
      }
    }
  }

  rng.shuffle(edit back)
  back
}

// Follows one or two of each company's records, whatever they allow, to at most this depth. Some
// lines go to an attorney, who may not be the recorded one.
fn draw_chain(deal: Deal, id: Id, depth: Int, edit rng: random.Rng) -> Chain? {
  company = deal.companies.get(id) else {
    if rng.below(20) == 0 { return :by_attorney(id, "ann") }
    attorney = deal.people[id].attorney_id() else return :person(id)
    return if rng.below(2) == 0 { :person(id) } else { :by_attorney(id, attorney) }
  }

  if depth == 0 { return none }
  var records = copy company.signers, links = List<Link>()
  rng.shuffle(edit records)
  for authority in records.first_items(1 + rng.below(2)) {
    links.push(Link {
      authority,
      chain: try draw_chain(deal, authority.signer, depth - 1, edit rng),
    })
  }

  match links {
    [only] => :alone(id, Frozen.of(only))
    [first, second] => :jointly(id, Frozen.of(first), Frozen.of(second))
    else => none
  }
}

pub fn as_returns(back: [Returned]) -> Returns {
  returns.parse(back.map(((reference, signer)) => "{reference} {signer}\n").join("")) catch _ {
    panic("each line has two words")
  }
}
