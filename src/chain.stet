// A chain says how a party signs, all the way down to people.
import ./authority { Occasion, is_authorized, is_enough_alone, is_present }
import ./deal { Authority, Company, Deal, Id }

pub type Chain = person(Id) | alone(company: Id, Link)

// One of a company's records, and the way that its signer signs in turn.
pub data Link { authority: Authority, chain: Chain }

// Says whether this person or company appears anywhere in the chain.
pub spec fn involves(chain: Chain, id: Id) -> Bool {
  match chain {
    :person(person) => id == person
    :alone(company, link) => id == company or involves(link.chain, id)
  }
}

// Says whether the records let `id` sign by this chain.
pub spec fn is_sound(chain: Chain, id: Id, deal: Deal, occasion: Occasion) -> Bool {
  match chain {
    :person(signer) =>
      signer == id and deal.people.get(id) is some(person) and is_present(person, occasion.date)
    :alone(signer, link) => signer == id
      and deal.companies.get(id) is some(company)
      and is_empowered(link, id, company, occasion)
      and is_sound(link.chain, link.authority.signer, deal, occasion)
      and is_enough_alone(company, link.authority, occasion)
  }
}

// The link is one of the company's own records, covers the occasion, and doesn't lead back to it.
pub spec fn is_empowered(link: Link, id: Id, company: Company, occasion: Occasion) -> Bool {
  company.signers.has(link.authority)
    and is_authorized(link.authority, occasion)
    and not involves(link.chain, id)
}
