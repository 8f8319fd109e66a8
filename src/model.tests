// A slow model of the rules, written from README.md and NOTES.md. It calls none of the program's
// functions, so that one slip can't change both.
import codec
import sha256
import time
import ./chain { Chain, Link }
import ./deal { Authority, Company, Deal, Id, Period, Scope }

// One document of a deal.
pub data Model { deal: read Deal, document: Id }

// A way to sign, and the people that it takes, in sorted order.
pub data Way { chain: Chain, people: List<Id> }

fn is_within(date: time.Date, period: Period) -> Bool {
  if period.from is some(first) and first > date { return false }
  if period.until is some(last) and last < date { return false }
  true
}

pub fn Model.is_away(self, person: Id) -> Bool {
  @deal.people[person].away.any(period => is_within(@deal.signing_date, period))
}

pub fn Model.is_in_scope(self, scope: Scope) -> Bool {
  scope.any(word => ["everything", @document, @deal.documents[@document].kind].has(word))
}

pub fn Model.is_in_term(self, record: Authority) -> Bool {
  is_within(@deal.signing_date, record.term)
}

pub fn Model.is_within_limit(self, record: Authority) -> Bool {
  limit = record.up_to else return true
  @deal.documents[@document].value is some(value) and value <= limit
}

pub fn Model.is_covered_by(self, record: Authority) -> Bool {
  @is_in_scope(record.may_sign) and @is_in_term(record) and @is_within_limit(record)
}

pub fn Model.needs_two(self, company: Company, record: Authority) -> Bool {
  for rule in company.two_signatures {
    is_small = rule.above is some(threshold)
      and @deal.documents[@document].value is some(value)
      and value <= threshold
    if @is_in_scope(rule.scope) and not is_small { return true }
  }

  record.jointly
}

// Tries every way for `id` to sign without the companies above it, from the most preferred to the
// least. Of the ways that take the same people, it lists only the first.
pub fn Model.ways(self, id: Id, above: [Id] = []) -> List<Way> {
  if above.has(id) { return [] }
  company = @deal.companies.get(id) else {
    if not @is_away(id) { return [Way { chain: :person(id), people: [id] }] }
    some(some(attorney)) = @deal.people[id].attorney else return []
    if @is_away(attorney) { return [] }
    return [Way { chain: :by_attorney(id, attorney), people: [attorney] }]
  }

  records = company.signers.filter(record => @is_covered_by(record))
  options = records.map(record => @ways(record.signer, above + [id]))
  var ways = List<Way>()
  for later, record in records {
    if not @needs_two(company, record) {
      for way in options[later] {
        link = Frozen.of(Link { authority: record, chain: way.chain })
        keep_if_new(edit ways, :alone(id, link), way.people)
      }
    }

    for earlier in 0..later {
      if records[earlier].signer == record.signer { continue }
      for left in options[earlier] {
        for right in options[later] {
          if left.people.any(person => right.people.has(person)) { continue }
          first = Frozen.of(Link { authority: records[earlier], chain: left.chain })
          second = Frozen.of(Link { authority: record, chain: right.chain })
          keep_if_new(edit ways, :jointly(id, first, second), (left.people + right.people).sorted())
        }
      }
    }
  }

  ways
}

fn keep_if_new(edit ways: List<Way>, chain: Chain, people: [Id]) {
  if not ways.any(way => way.people == people) { ways.push(Way { chain, people }) }
}

// `people` sign the lines, and `named` also has those whom they sign for.
data Block { chain: Chain, people: List<Id>, named: List<Id> }

// Lists every block that the records allow, whoever is away. Any two signers make a pair, in either
// order, and any line may be signed by its person's attorney.
fn Model.blocks(self, id: Id, above: [Id] = []) -> List<Block> {
  if above.has(id) { return [] }
  company = @deal.companies.get(id) else {
    own = Block { chain: :person(id), people: [id], named: [id] }
    some(some(attorney)) = @deal.people[id].attorney else return [own]
    return [
      own,
      Block { chain: :by_attorney(id, attorney), people: [attorney], named: [id, attorney] },
    ]
  }

  records = company.signers.filter(record => @is_covered_by(record))
  options = records.map(record => @blocks(record.signer, above + [id]))
  var blocks = List<Block>()
  for at, record in records {
    for left in options[at] {
      first = Frozen.of(Link { authority: record, chain: left.chain })
      if not @needs_two(company, record) { blocks.push(Block { ..left, chain: :alone(id, first) }) }

      for other_at, other in records {
        if other.signer == record.signer { continue }
        for right in options[other_at] {
          if left.named.any(person => right.named.has(person)) { continue }
          second = Frozen.of(Link { authority: other, chain: right.chain })
          blocks.push(Block {
            chain: :jointly(id, first, second),
            people: left.people + right.people,
            named: left.named + right.named,
          })
        }
      }
    }
  }

  blocks
}

// A line of the list of returns, as a reference and a signer.
pub type Returned = (Text, Text)

// Returns the chain that the party's page has, given what's back, or none if it's held up.
pub fn Model.choice(self, party: Id, back: [Returned]) -> Chain? {
  var kept = List<(Bool, Int, Chain)>()
  if back.any(line => line.0.starts_with("{@document}/{party}/")) {
    for block in @blocks(party) {
      reference = @page(party, block.chain).reference
      missing = block.people.filter(person => not back.has((reference, person)))
      if missing.size == block.people.size or missing.size > 1 { continue }
      if missing.any(person => @is_away(person)) { continue }
      place = back.find_last_where(line => line.0 == reference) else panic("a sheet is back")
      kept.push((missing.is_empty(), place, block.chain))
    }
  }

  if kept.max_by(entry => (entry.0, entry.1)) is some(best) { return best.2 }
  @ways(party).first()?.chain
}

// A page as its reader should see it. One that's held up has no lines and no reference.
pub data ModelPage {
  prefix: Text,
  reference: Text,
  title: Text,
  party: Text,
  roles: Text,
  heading: List<Text>,
  lines: List<ModelLine>,
}

pub data ModelLine { person: Id, words: List<Text> }

pub fn model_pages(deal: Deal, back: [Returned] = []) -> List<ModelPage> {
  var pages = List<ModelPage>()
  for id, document in deal.documents {
    for party in Set.of(document.parties.map(entry => entry.party)) {
      model = Model { deal, document: id }
      pages.push(model.page(party, model.choice(party, back)))
    }
  }

  pages
}

pub fn Model.page(self, party: Id, chain: Chain?) -> ModelPage {
  document = @deal.documents[@document]
  entries = document.parties.filter(entry => entry.party == party)
  roles = in_words(Set.of(entries.flat_map(entry => entry.roles)).keys())
  names = name_and_description(party, @deal)
  lines: List<ModelLine> = if chain is some(block) { model_lines(block, party, @deal) } else { [] }

  // References are on paper already, so what goes into the hash can never change.
  var hashed = "{@deal.name}\n[Signature Page to {document.title}]\n{names.join("\n")}\nas {roles}"
  for line in lines { hashed.add("\n\n{line.person}\n{line.words.join("\n")}") }

  prefix = "{@document}/{party}/"
  ModelPage {
    prefix,
    reference: if lines.is_empty() { "" } else { prefix + codec.hex(sha256.sha256(hashed))[..8] },
    title: document.title,
    party: names[0],
    roles,
    heading: names.map(name => "{name},") + ["as {roles}"],
    lines,
  }
}

fn model_lines(chain: Chain, party: Id, deal: Deal) -> List<ModelLine> {
  (company, links): (Id, List<Link>) = match chain {
    :person(person) => return [ModelLine { person, words: [deal.people[person].name] }]
    :by_attorney(person, attorney) => return [
      ModelLine {
        person: attorney,
        words: [
          "{deal.people[attorney].name},",
          "as attorney-in-fact for {deal.people[person].name}",
        ],
      },
    ]
    :alone(company, link) => (company, [link])
    :jointly(company, first, second) => (company, [first, second])
  }

  names = name_and_description(company, deal)
  name = if company == party { names[0] } else { names.join(", ") }
  var lines = List<ModelLine>()
  for link in links {
    for below in model_lines(link.chain, party, deal) {
      var line = below
      lead = if line.words.size == 1 { "as" } else { "acting as" }
      line.words[line.words.size - 1].add(",")
      line.words.push("{lead} {link.authority.title} of {name}")
      lines.push(line)
    }
  }

  lines
}

pub fn name_and_description(id: Id, deal: Deal) -> List<Text> {
  (name, description) = match deal.people.get(id) {
    some(person) => (person.name, person.description)
    none => (deal.companies[id].name, deal.companies[id].description)
  }

  if description is some(words) { [name, words] } else { [name] }
}

pub fn in_words(items: [Text]) -> Text {
  var text = ""
  for at, item in items {
    text.add(if at == 0 { "" } else if at == items.size - 1 { " and " } else { ", " })
    text.add(item)
  }

  text
}
