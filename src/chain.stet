// A chain says how a party signs, all the way down to people. It forks where two have to sign.
import ./authority { Occasion, is_authorized, is_enough_alone, is_present }
import ./deal { Authority, Company, Deal, Id }

// Links are shared, since the search for a kept block puts each one in many chains.
pub type Chain =
  | person(Id)
  | by_attorney(person: Id, attorney: Id)
  | alone(company: Id, Frozen<Link>)
  | jointly(company: Id, first: Frozen<Link>, second: Frozen<Link>)

// One of a company's records, and the way that its signer signs in turn.
pub data Link { authority: Authority, chain: Chain }

// Lists the person on each signature line.
pub spec fn hands(chain: Chain) -> [Id] {
  claim result.size >= 1

  match chain {
    :person(person) => [person]
    :by_attorney(_, attorney) => [attorney]
    :alone(_, link) => hands(link.chain)
    :jointly(_, first, second) => hands(first.chain) + hands(second.chain)
  }
}

pub fn Chain.people(self) -> List<Id> {
  claim result == hands(self)

  match self {
    :person(person) => [person]
    :by_attorney(_, attorney) => [attorney]
    :alone(_, link) => link.chain.people()
    :jointly(_, first, second) => first.chain.people() + second.chain.people()
  }
}

pub fn Chain.link_count(self) -> Int {
  match self {
    :person(_) | :by_attorney(_, _) => 0
    :alone(_, link) => 1 + link.chain.link_count()
    :jointly(_, first, second) => 2 + first.chain.link_count() + second.chain.link_count()
  }
}

// Lists the people whose lines are signed by their attorneys.
pub spec fn principals(chain: Chain) -> [Id] {
  match chain {
    :person(_) => []
    :by_attorney(person, _) => [person]
    :alone(_, link) => principals(link.chain)
    :jointly(_, first, second) => principals(first.chain) + principals(second.chain)
  }
}

// Says whether this person signs one of the lines, or is signed for on one.
pub spec fn is_named(person: Id, chain: Chain) -> Bool {
  hands(chain).has(person) or principals(chain).has(person)
}

pub fn Chain.everyone_named(self) -> List<Id> {
  claim every person: Id { result.has(person) == is_named(person, self) }

  match self {
    :person(person) => [person]
    :by_attorney(person, attorney) => [attorney, person]
    :alone(_, link) => link.chain.everyone_named()
    :jointly(_, first, second) => first.chain.everyone_named() + second.chain.everyone_named()
  }
}

// Says whether the chain uses the authority of this person or company anywhere.
pub spec fn involves(chain: Chain, id: Id) -> Bool {
  match chain {
    :person(person) | :by_attorney(person, _) => id == person
    :alone(company, link) => id == company or involves(link.chain, id)
    :jointly(company, first, second) =>
      id == company or involves(first.chain, id) or involves(second.chain, id)
  }
}

// The records let `id` sign by this chain, its people are there to do it, and attorneys sign only
// for those who aren't.
pub spec fn is_sound(chain: Chain, id: Id, deal: Deal, occasion: Occasion) -> Bool {
  is_allowed(chain, id, deal, occasion)
    and (every hand in hands(chain) { is_at_hand(hand, deal, occasion) })
    and every person in principals(chain) { not is_at_hand(person, deal, occasion) }
}

pub spec fn is_at_hand(id: Id, deal: Deal, occasion: Occasion) -> Bool {
  deal.people.get(id) is some(person) and is_present(person, occasion.date)
}

// Says whether the records allow this chain, whoever is away.
pub spec fn is_allowed(chain: Chain, id: Id, deal: Deal, occasion: Occasion) -> Bool {
  match chain {
    :person(signer) => signer == id and deal.people.has(id)
    :by_attorney(signer, attorney) => signer == id
      and deal.people.get(id) is some(person)
      and person.attorney is some(some(recorded))
      and attorney == recorded
      and deal.people.has(attorney)
    :alone(signer, link) => signer == id
      and deal.companies.get(id) is some(company)
      and is_empowered(link, id, company, occasion)
      and is_allowed(link.chain, link.authority.signer, deal, occasion)
      and is_enough_alone(company, link.authority, occasion)
    :jointly(signer, first, second) => signer == id
      and deal.companies.get(id) is some(company)
      and is_empowered(first, id, company, occasion)
      and is_allowed(first.chain, first.authority.signer, deal, occasion)
      and is_empowered(second, id, company, occasion)
      and is_allowed(second.chain, second.authority.signer, deal, occasion)
      and first.authority.signer != second.authority.signer
      and share_nobody(first.chain, second.chain)
  }
}

// The records give `id` no way at all to sign.
pub spec fn cannot_sign(id: Id, deal: Deal, occasion: Occasion) -> Bool {
  every chain: Chain { not is_sound(chain, id, deal, occasion) }
}

// The link is one of the company's own records, covers the occasion, and doesn't lead back to it.
pub spec fn is_empowered(link: Link, id: Id, company: Company, occasion: Occasion) -> Bool {
  company.signers.has(link.authority)
    and is_authorized(link.authority, occasion)
    and not involves(link.chain, id)
}

pub spec fn share_nobody(first: Chain, second: Chain) -> Bool {
  every person: Id { not (is_named(person, first) and is_named(person, second)) }
}

// However the companies are nested, every line of a block goes to a real person, and nobody gets
// two of its lines.
pub proof fn each_line_has_its_own_person(chain: Chain, id: Id, deal: Deal, occasion: Occasion) {
  require is_allowed(chain, id, deal, occasion)
  claim every hand in hands(chain) { deal.people.has(hand) }
  claim every i in 0..hands(chain).size {
    every j in 0..i { hands(chain)[i] != hands(chain)[j] }
  }

  match chain {
    :person(_) | :by_attorney(_, _) => {}
    :alone(_, link) =>
      each_line_has_its_own_person(link.chain, link.authority.signer, deal, occasion)
    :jointly(_, first, second) => {
      each_line_has_its_own_person(first.chain, first.authority.signer, deal, occasion)
      each_line_has_its_own_person(second.chain, second.authority.signer, deal, occasion)
    }
  }
}

// The same block, with each absent person on their own line.
pub spec fn in_person(chain: Chain) -> Chain {
  match chain {
    :person(person) | :by_attorney(person, _) => :person(person)
    :alone(company, link) =>
      :alone(company, Frozen.of(Link { ..link.value, chain: in_person(link.chain) }))
    :jointly(company, first, second) => :jointly(
      company,
      Frozen.of(Link { ..first.value, chain: in_person(first.chain) }),
      Frozen.of(Link { ..second.value, chain: in_person(second.chain) }),
    )
  }
}

// Whatever attorneys may sign, the people they act for could have signed by the same records. So an
// attorney adds no authority, and can't make one person count as two.
pub proof fn attorneys_add_no_authority(chain: Chain, id: Id, deal: Deal, occasion: Occasion) {
  require is_allowed(chain, id, deal, occasion)
  claim is_allowed(in_person(chain), id, deal, occasion) and principals(in_person(chain)).is_empty()
  claim every person in hands(in_person(chain)) { is_named(person, chain) }
  claim every other: Id { involves(in_person(chain), other) == involves(chain, other) }

  match chain {
    :person(_) | :by_attorney(_, _) => {}
    :alone(_, link) => attorneys_add_no_authority(link.chain, link.authority.signer, deal, occasion)
    :jointly(_, first, second) => {
      attorneys_add_no_authority(first.chain, first.authority.signer, deal, occasion)
      attorneys_add_no_authority(second.chain, second.authority.signer, deal, occasion)
    }
  }
}
