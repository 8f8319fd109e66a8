// The words on a signature page, however the page is printed.
import codec
import sha256
import ./chain { Chain, Link, hands }
import ./deal { Deal, Id, Phrase }
import ./page_prefix
import ./pages { Page }

pub data Wording {
  heading: List<Text>,  // The party's name, its description if it has one, and its roles.
  lines: List<SignatureLine>,
  footer: Text,
  reference: Text,
}

// `words` go under the line. They are the person's name, whom they're attorney for if anyone, and
// one capacity for each company from there up to the party, each nested in the one before.
pub data SignatureLine { person: Id, words: List<Text> }

// A line that's signed for a company or for someone else begins with "By:".
pub fn SignatureLine.is_for_another(self) -> Bool { @words.size > 1 }

spec fn recorded_name(id: Id, deal: Deal) -> [u8] {
  if deal.people.get(id) is some(person) { return person.name.bytes }
  if deal.companies.get(id) is some(company) { company.name.bytes } else { [] }
}

spec fn recorded_description(id: Id, deal: Deal) -> Phrase? {
  if deal.people.get(id) is some(person) { return person.description }
  deal.companies.get(id)?.description
}

spec fn as_a_series(items: [Text]) -> [u8] {
  last = items.last() else return []
  if items.size == 1 { last.bytes } else { items[..items.size - 1].join(", ") + " and " + last }
}

spec fn heading_phrases(page: Page, deal: Deal) -> [[u8]] {
  name = recorded_name(page.party, deal)
  roles = "as ".bytes + as_a_series(page.roles)
  match recorded_description(page.party, deal) {
    some(description) => [name, description.bytes, roles]
    none => [name, roles]
  }
}

// What one link adds under a line: its title, and the company in which that title is held.
spec fn capacity(link: Link, company: Id, party: Id, deal: Deal) -> [u8] {
  lead = if link.chain is :person(_) { "as ".bytes } else { "acting as ".bytes }
  phrase = lead + link.authority.title + " of " + recorded_name(company, deal)
  if company != party and recorded_description(company, deal) is some(description) {
    phrase + ", " + description
  } else {
    phrase
  }
}

// Lists the phrases under each line: the person's name, whom they're attorney for if anyone, and
// then a capacity for each link from there up to the top of the chain.
spec fn line_phrases(chain: Chain, party: Id, deal: Deal) -> [[[u8]]] {
  match chain {
    :person(person) => [[recorded_name(person, deal)]]
    :by_attorney(person, attorney) => [
      [
        recorded_name(attorney, deal),
        "as attorney-in-fact for ".bytes + recorded_name(person, deal),
      ],
    ]
    :alone(company, link) =>
      each_with(line_phrases(link.chain, party, deal), capacity(link, company, party, deal))
    :jointly(company, first, second) => each_with(
      line_phrases(first.chain, party, deal),
      capacity(first, company, party, deal),
    ) + each_with(line_phrases(second.chain, party, deal), capacity(second, company, party, deal))
  }
}

spec fn each_with(lines: [[[u8]]], phrase: [u8]) -> [[[u8]]] {
  lines.map(phrases => phrases + [phrase])
}

// The words are exactly these phrases, in order, with a comma after all but the last.
spec fn spells(words: [Text], phrases: [[u8]]) -> Bool {
  words.size == phrases.size and every at in 0..words.size {
    words[at] == if at == words.size - 1 { phrases[at] } else { phrases[at] + "," }
  }
}

spec fn all_spell(lines: [SignatureLine], phrases: [[[u8]]], ending: [Text]) -> Bool {
  lines.size == phrases.size and every at in 0..lines.size {
    spells(lines[at].words, phrases[at] + ending.map(text => text.bytes))
  }
}

// The wording is that of this page, which is ready.
pub spec fn Wording.is_for(self, page: Page, deal: Deal) -> Bool {
  page.status is :ready(chain)
    and spells(@heading, heading_phrases(page, deal))
    and @lines.map(line => line.person) == hands(chain)
    and all_spell(@lines, line_phrases(chain, page.party, deal), [])
    and deal.documents.get(page.document) is some(document)
    and @footer == "[Signature Page to ".bytes + document.title + "]"
    and @reference.starts_with(page.document + "/" + page.party + "/")
}

// Returns none for a page that's held up.
pub fn word_page(deal: Deal, page: Page) -> Wording? {
  claim (result is none) == page.is_held()
  claim if result is some(wording) { wording.is_for(page, deal) }

  // However the roles are joined, none of them is left out.
  claim if result is some(wording) {
    every role in page.roles { wording.heading[wording.heading.size - 1].contains(role) }
  }

  :ready(chain) = page.status else return none
  word_block(deal, page.document, page.party, page.roles, chain)
}

// Words the page that a party would have if it signed by this chain.
pub fn word_block(deal: Deal, document: Id, party: Id, roles: [Phrase], chain: Chain) -> Wording {
  var heading: List<Text> = [deal.name_of(party)]
  if deal.description_of(party) is some(description) { heading.push(description) }
  heading.push("as {series(roles)}")

  lines = signature_lines(deal, party, chain, [])
  footer = "[Signature Page to {deal.documents[document].title}]"
  reference = page_prefix.of_page(document, party) + fingerprint(deal, heading, lines, footer)
  Wording { heading: with_commas(heading), lines, footer, reference }
}

// `capacities` lead from the top of this chain up to the party.
fn signature_lines(deal: Deal, party: Id, chain: Chain, capacities: [Text]) -> List<SignatureLine> {
  claim result.map(line => line.person) == hands(chain)
  claim all_spell(result, line_phrases(chain, party, deal), capacities)

  match chain {
    :person(person) => [
      SignatureLine { person, words: with_commas([Text(deal.name_of(person))] + capacities) },
    ]
    :by_attorney(person, attorney) => signature_lines(
      deal,
      party,
      :person(attorney),
      ["as attorney-in-fact for {deal.name_of(person)}"] + capacities,
    )
    :alone(company, link) => lines_through(deal, party, company, link, capacities)
    :jointly(company, first, second) => lines_through(deal, party, company, first, capacities)
      + lines_through(deal, party, company, second, capacities)
  }
}

fn lines_through(
  deal: Deal,
  party: Id,
  company: Id,
  link: Link,
  capacities: [Text],
) -> List<SignatureLine> {
  claim result.map(line => line.person) == hands(link.chain)
  claim all_spell(
    result,
    each_with(line_phrases(link.chain, party, deal), capacity(link, company, party, deal)),
    capacities,
  )

  // The heading has described the party already.
  name = if company == party { Text(deal.name_of(company)) } else { full_name(deal, company) }
  lead = if link.chain is :person(_) { "as" } else { "acting as" }
  signature_lines(deal, party, link.chain, ["{lead} {link.authority.title} of {name}"] + capacities)
}

// This changes with any word on the page, so a page from an earlier draft doesn't match the
// checklist.
//
// The recipe can never change, since references are on signed paper and a different hash would stop
// all of those sheets from counting. That goes for the words that are hashed too, down to a comma.
fn fingerprint(deal: Deal, heading: [Text], lines: [SignatureLine], footer: Str) -> Text {
  signed = lines.map(line => "{line.person}\n{line.words.join("\n")}")
  words = "{deal.name}\n{footer}\n{heading.join("\n")}\n\n{signed.join("\n\n")}"
  codec.hex(sha256.sha256(words)[..4])
}

pub fn full_name(deal: Deal, id: Id) -> Text {
  description = deal.description_of(id) else return deal.name_of(id)
  "{deal.name_of(id)}, {description}"
}

// Ends every phrase but the last with a comma.
fn with_commas(phrases: [Text]) -> List<Text> {
  claim spells(result, phrases.map(text => text.bytes))

  List.filled_by(phrases.size, at => if at + 1 < phrases.size {
    "{phrases[at]},"
  } else {
    phrases[at]
  })
}

// Joins items as in "Lender, Agent and Arranger".
pub fn series(items: [Text]) -> Text {
  claim result == as_a_series(items)
  claim every item in items { result.contains(item) }

  last = items.last() else return ""
  others = items[..items.size - 1]
  prove appears_at(as_a_series(items), last.bytes, as_a_series(items).size - last.size)
  if others.is_empty() { last } else { "{others.join(", ")} and {last}" }
}
