// Finds a chain by which a party can sign, trying each company's signers in their recorded order.
import ./authority { Occasion, is_available, needs_second_signature, refusal }
import ./chain { Chain, Link, involves, is_empowered, is_sound, share_nobody }
import ./deal { Company, Deal, Id, is_coherent, is_known }

// The searches that have failed, which aren't tried again. Each is a company and the people that it
// had to do without. They only hold for one occasion.
pub type DeadEnds { searches: Set<(Id, List<Id>)> = Set() }

pub fn DeadEnds.new() -> DeadEnds { DeadEnds {} }

fn DeadEnds.truncate(edit self, size: Size) {
  while @searches.size > size { @searches.swap_remove(@searches.key_at(@searches.size - 1)) }
}

// What stays the same while one company's signers are tried.
data Search {
  deal: read Deal,
  occasion: read Occasion,
  path: List<Id>,  // The companies that are waiting for a signer, so reaching one again is a loop.
}

spec fn Search.allows(self, chain: Chain, id: Id) -> Bool {
  is_sound(chain, id, @deal, @occasion) and every above in @path { not involves(chain, above) }
}

// One of a company's signers, with a way for it to sign that leaves out the barred people.
data Candidate { link: Link, barred: List<Id> }

pub fn find_chain(deal: Deal, occasion: Occasion, party: Id, edit dead_ends: DeadEnds) -> Chain? {
  proved require is_coherent(deal) and is_known(party, deal)
  claim if result is some(found) { is_sound(found, party, deal, occasion) }

  Search { deal, occasion, path: [] }.sign(party, [], edit dead_ends)
}

// Finds a way for `id` to sign without the barred people, who are kept for another signature.
fn Search.sign(self, id: Id, barred: [Id], edit dead_ends: DeadEnds) -> Chain? {
  proved require is_coherent(@deal) and is_known(id, @deal)
  claim if result is some(found) { @allows(found, id) }

  if @path.has(id) { return none }
  if @deal.people.get(id) is some(person) {
    return if is_available(person, @occasion.date) and not barred.has(id) {
      :person(id)
    } else {
      none
    }
  }

  attempt = (id, barred.sorted())
  if dead_ends.searches.has(attempt) { return none }

  prove @deal.companies.has(id)  // So this lookup can't panic.
  company = @deal.companies[id]
  known_dead_ends = dead_ends.searches.size
  below = Search { ..self, path: @path + [id] }
  found = below.choose_signers(id, company, barred, edit dead_ends)
  if found is none {
    dead_ends.searches.add(attempt)
  } else {
    // A company below this one may have failed only because it led back here.
    dead_ends.truncate(known_dead_ends)
  }

  found
}

// Goes down the company's list until a signer can sign alone, or together with an earlier one.
fn Search.choose_signers(
  self,
  id: Id,
  company: Company,
  barred: [Id],
  edit dead_ends: DeadEnds,
) -> Chain? {
  proved require is_coherent(@deal)
  proved require @deal.companies.get(id) == company and @path.has(id)
  claim if result is some(found) { is_sound(found, id, @deal, @occasion) }
  claim if result is some(found) {
    every above in @path { above == id or not involves(found, above) }
  }

  var waiting = List<Candidate>()
  for authority in company.signers {
    invariant every earlier in waiting {
      is_empowered(earlier.link, id, company, @occasion)
        and @allows(earlier.link.chain, earlier.link.authority.signer)
    }

    if refusal(authority, @occasion) is not none { continue }
    chain = @sign(authority.signer, barred, edit dead_ends) else continue
    link = Link { authority, chain }
    if not needs_second_signature(company, authority, @occasion) { return :alone(id, link) }

    latest = Candidate { link, barred }
    for earlier in waiting {
      if earlier.link.authority.signer == authority.signer { continue }
      (first, second) = @separate(earlier, latest, edit dead_ends) else continue
      return :jointly(id, first, second)
    }

    waiting.push(latest)
  }

  none
}

// Finds ways for both to sign that share no person. If someone is on both sides, then any answer
// does without that person on at least one of them, so trying each side in turn misses nothing.
fn Search.separate(
  self,
  first: Candidate,
  second: Candidate,
  edit dead_ends: DeadEnds,
) -> (Link, Link)? {
  proved require is_coherent(@deal)
  proved require @allows(first.link.chain, first.link.authority.signer)
  proved require @allows(second.link.chain, second.link.authority.signer)
  claim if result is some((left, right)) {
    left.authority == first.link.authority
      and right.authority == second.link.authority
      and @allows(left.chain, left.authority.signer)
      and @allows(right.chain, right.authority.signer)
      and share_nobody(left.chain, right.chain)
  }

  first_people = first.link.chain.people()
  second_people = second.link.chain.people()
  contested = first_people.first_where(person => second_people.has(person))
    else return (copy first.link, copy second.link)

  if @without(second, contested, edit dead_ends) is some(other) {
    if @separate(first, other, edit dead_ends) is some(pair) { return pair }
  }

  other = try @without(first, contested, edit dead_ends)
  @separate(other, second, edit dead_ends)
}

fn Search.without(self, candidate: Candidate, person: Id, edit dead_ends: DeadEnds) -> Candidate? {
  proved require is_coherent(@deal) and is_known(candidate.link.authority.signer, @deal)
  claim if result is some(other) {
    other.link.authority == candidate.link.authority
      and @allows(other.link.chain, other.link.authority.signer)
  }

  authority = candidate.link.authority
  barred = candidate.barred + [person]
  chain = try @sign(authority.signer, barred, edit dead_ends)
  Candidate { link: Link { authority, chain }, barred }
}
