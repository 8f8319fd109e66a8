// Finds a chain by which a party can sign, trying each company's signers in their recorded order.
import ./authority { Occasion, is_available, needs_second_signature, refusal }
import ./chain { Chain, Link, involves, is_sound }
import ./deal { Company, Deal, Id }

// The companies that were found unable to sign, which a search doesn't try again. They only hold
// for one occasion.
pub type DeadEnds { companies: Set<Id> = Set() }

pub fn DeadEnds.new() -> DeadEnds { DeadEnds {} }

fn DeadEnds.truncate(edit self, size: Size) {
  while @companies.size > size {
    @companies.swap_remove(@companies.key_at(@companies.size - 1))
  }
}

pub fn find_chain(deal: Deal, occasion: Occasion, party: Id, edit dead_ends: DeadEnds) -> Chain? {
  claim if result is some(found) { is_sound(found, party, deal, occasion) }

  sign(deal, occasion, party, [], edit dead_ends)
}

// `path` has the companies that are waiting for this signer, so reaching one again is a loop.
fn sign(deal: Deal, occasion: Occasion, id: Id, path: [Id], edit dead_ends: DeadEnds) -> Chain? {
  claim if result is some(found) { is_sound(found, id, deal, occasion) }
  claim if result is some(found) {
    every above in path { not involves(found, above) }
  }

  if path.has(id) or dead_ends.companies.has(id) { return none }
  if deal.people.get(id) is some(person) {
    return if is_available(person, occasion.date) { :person(id) } else { none }
  }

  company = deal.companies.get(id) else panic("a deal's ids were checked when it was read")
  known_dead_ends = dead_ends.companies.size
  found = choose_signers(deal, occasion, id, company, path + [id], edit dead_ends)
  if found is none {
    dead_ends.companies.add(id)
  } else {
    // A company below this one may have failed only because it led back here.
    dead_ends.truncate(known_dead_ends)
  }

  found
}

fn choose_signers(
  deal: Deal,
  occasion: Occasion,
  id: Id,
  company: Company,
  path: [Id],
  edit dead_ends: DeadEnds,
) -> Chain? {
  proved require deal.companies.get(id) == company and path.has(id)
  claim if result is some(found) { is_sound(found, id, deal, occasion) }
  claim if result is some(found) {
    every above in path { above == id or not involves(found, above) }
  }

  for authority in company.signers {
    if refusal(authority, occasion) is not none { continue }
    if needs_second_signature(company, authority, occasion) { continue }
    chain = sign(deal, occasion, authority.signer, path, edit dead_ends) else continue
    return :alone(id, Link { authority, chain })
  }

  none
}
