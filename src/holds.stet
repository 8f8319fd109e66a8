// Explains why a party can't sign, so that the legal team knows which record to look at.
import ./authority { Occasion, Refusal, refusal }
import ./deal { Deal, Id, is_coherent }
import ./search { DeadEnds, find_chain }

table describe(refused: Refusal) -> Str {
  :out_of_scope  => "has no authority for this document"
  :out_of_term   => "has no authority on the signing date"
  :over_limit    => "has a limit below this document's value"
  :value_unknown => "has a limit, and this document states no value"
}

const away = "is away on the signing date"

data Explanation { lines: List<Text> = [], companies_seen: Set<Id> = Set() }

// Returns a line for each record in the way. It's only for a party that has no chain.
pub fn explain(deal: Deal, occasion: Occasion, party: Id, edit dead_ends: DeadEnds) -> List<Text> {
  proved require is_coherent(deal) and dead_ends.are_true(deal, occasion)
  claim dead_ends.are_true(deal, occasion)

  if deal.people.has(party) { return ["{deal.name_of(party)} {away}"] }

  var explanation = Explanation {}
  explanation.add_company(deal, occasion, [party], edit dead_ends)
  explanation.lines
}

// Explains the last company on the path, and then those of its signers that are stuck too.
fn Explanation.add_company(
  edit self,
  deal: Deal,
  occasion: Occasion,
  path: [Id],
  edit dead_ends: DeadEnds,
) {
  proved require is_coherent(deal) and dead_ends.are_true(deal, occasion)
  claim dead_ends.are_true(deal, occasion)

  id = path[path.size - 1]
  if not @companies_seen.add(id) { return }
  company = deal.companies[id]
  if company.signers.is_empty() { @lines.push("{company.name} has no recorded signer") }

  var stuck = List<Id>()
  for authority in company.signers {
    signer = authority.signer
    reason = if refusal(authority, occasion) is some(refused) {
      describe(refused)
    } else if path.has(signer) {
      "is already in this chain, which loops"
    } else if find_chain(deal, occasion, signer, edit dead_ends) is not none {
      "can sign, but a second signer is needed, with a different person"
    } else if deal.people.has(signer) {
      away
    } else {
      stuck.push(signer)
      "has nobody to sign for it"
    }

    @lines.push("{deal.name_of(signer)}, {authority.title} of {company.name}, {reason}")
  }

  for signer in stuck {
    @add_company(deal, occasion, path + [signer], edit dead_ends)
  }
}
