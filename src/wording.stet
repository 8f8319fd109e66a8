// The words on a signature page, however the page is printed.
import codec
import sha256
import ./chain { Chain, Link, hands }
import ./deal { Deal, Id }
import ./pages { Page }

pub data Wording {
  heading: List<Text>,  // The party's name, its description if it has one, and its roles.
  lines: List<SignatureLine>,
  footer: Text,
  reference: Text,
}

// `words` go under the line. They are the person's name, and then one capacity for each company
// from there up to the party, each nested in the one before.
pub data SignatureLine { person: Id, words: List<Text> }

pub fn SignatureLine.is_for_company(self) -> Bool { @words.size > 1 }

// Returns none for a page that's held up.
pub fn word_page(deal: Deal, page: Page) -> Wording? {
  claim (result is none) == page.is_held()
  claim if result is some(wording) and page.status is :ready(chain) {
    wording.lines.map(line => line.person) == hands(chain)
  }

  :ready(chain) = page.status else return none
  var heading: List<Text> = [deal.name_of(page.party)]
  if deal.description_of(page.party) is some(description) { heading.push(description) }
  heading.push("as {series(page.roles)}")

  lines = signature_lines(deal, page.party, chain, [])
  footer = "[Signature Page to {deal.documents[page.document].title}]"
  reference = "{page.document}/{page.party}/{fingerprint(deal, heading, lines, footer)}"
  Wording { heading: with_commas(heading), lines, footer, reference }
}

// `capacities` lead from the top of this chain up to the party.
fn signature_lines(deal: Deal, party: Id, chain: Chain, capacities: [Text]) -> List<SignatureLine> {
  claim result.map(line => line.person) == hands(chain)

  match chain {
    :person(person) => [
      SignatureLine { person, words: with_commas([Text(deal.name_of(person))] + capacities) },
    ]
    :alone(company, link) => lines_through(deal, party, company, link, capacities)
    :jointly(company, first, second) => lines_through(deal, party, company, first, capacities)
      + lines_through(deal, party, company, second, capacities)
  }
}

fn lines_through(
  deal: Deal,
  party: Id,
  company: Id,
  link: Link,
  capacities: [Text],
) -> List<SignatureLine> {
  claim result.map(line => line.person) == hands(link.chain)

  // The heading has described the party already.
  name = if company == party { Text(deal.name_of(company)) } else { full_name(deal, company) }
  lead = if link.chain is :person(_) { "as" } else { "acting as" }
  signature_lines(deal, party, link.chain, ["{lead} {link.authority.title} of {name}"] + capacities)
}

// This changes with any word on the page, so a page from an earlier draft doesn't match the
// checklist.
fn fingerprint(deal: Deal, heading: [Text], lines: [SignatureLine], footer: Str) -> Text {
  signed = lines.map(line => "{line.person}\n{line.words.join("\n")}")
  words = "{deal.name}\n{footer}\n{heading.join("\n")}\n\n{signed.join("\n\n")}"
  codec.hex(sha256.sha256(words)[..4])
}

pub fn full_name(deal: Deal, id: Id) -> Text {
  description = deal.description_of(id) else return deal.name_of(id)
  "{deal.name_of(id)}, {description}"
}

// Ends every phrase but the last with a comma.
fn with_commas(phrases: [Text]) -> List<Text> {
  List.filled_by(phrases.size, at => if at + 1 < phrases.size {
    "{phrases[at]},"
  } else {
    phrases[at]
  })
}

// Joins items as in "Lender, Agent and Arranger".
pub fn series(items: [Text]) -> Text {
  last = items.last() else return ""
  others = items[..items.size - 1]
  if others.is_empty() { last } else { "{others.join(", ")} and {last}" }
}
