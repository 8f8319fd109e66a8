// Finds a chain by which a party can sign, trying each company's signers in their recorded order.
import ./authority { Occasion, is_available, needs_second_signature, refusal }
import ./chain { Chain, Link, involves, is_empowered, is_sound, share_nobody }
import ./deal { Company, Deal, Id, is_coherent, is_known }

// The searches that have failed, which aren't tried again. Each is a company and the people that it
// had to do without. They only hold for one occasion.
pub type DeadEnds { searches: Set<(Id, List<Id>)> = Set() }

pub fn DeadEnds.new() -> DeadEnds { DeadEnds {} }

fn DeadEnds.truncate(edit self, size: Size) {
  while @searches.size > size { @searches.swap_remove(@searches.key_at(@searches.size - 1)) }
}

// What stays the same while one company's signers are tried.
data Search {
  deal: read Deal,
  occasion: read Occasion,
  path: List<Id>,  // The companies that are waiting for a signer, so reaching one again is a loop.
}

spec fn Search.allows(self, chain: Chain, id: Id) -> Bool {
  is_sound(chain, id, @deal, @occasion) and every above in @path { not involves(chain, above) }
}

// One of a company's signers, with a way for it to sign that leaves out the barred people.
data Candidate { link: Link, barred: List<Id> }

pub fn find_chain(deal: Deal, occasion: Occasion, party: Id, edit dead_ends: DeadEnds) -> Chain? {
  proved require is_coherent(deal) and is_known(party, deal)
  claim if result is some(found) { is_sound(found, party, deal, occasion) }

  Search { deal, occasion, path: [] }.sign(party, [], edit dead_ends)
}

// Finds a way for `id` to sign without the barred people, who are kept for another signature.
fn Search.sign(self, id: Id, barred: [Id], edit dead_ends: DeadEnds) -> Chain? {
  proved require is_coherent(@deal) and is_known(id, @deal)
  claim if result is some(found) { @allows(found, id) }

  if @path.has(id) { return none }
  if @deal.people.get(id) is some(person) {
    return if is_available(person, @occasion.date) and not barred.has(id) {
      :person(id)
    } else {
      none
    }
  }

  attempt = (id, barred.sorted())
  if dead_ends.searches.has(attempt) { return none }

  prove @deal.companies.has(id)  // So this lookup can't panic.
  company = @deal.companies[id]
  known_dead_ends = dead_ends.searches.size
  below = Search { ..self, path: @path + [id] }
  found = below.choose_signers(id, company, barred, edit dead_ends)
  if found is none {
    dead_ends.searches.add(attempt)
  } else {
    // A company below this one may have failed only because it led back here.
    dead_ends.truncate(known_dead_ends)
  }

  found
}

// Goes down the company's list until a signer can sign alone, or together with an earlier one.
fn Search.choose_signers(
  self,
  id: Id,
  company: Company,
  barred: [Id],
  edit dead_ends: DeadEnds,
) -> Chain? {
  proved require is_coherent(@deal)
  proved require @deal.companies.get(id) == company and @path.has(id)
  claim if result is some(found) { is_sound(found, id, @deal, @occasion) }
  claim if result is some(found) {
    every above in @path { above == id or not involves(found, above) }
  }

  var waiting = List<Candidate>()
  for authority in company.signers {
    invariant every earlier in waiting {
      is_empowered(earlier.link, id, company, @occasion)
        and @allows(earlier.link.chain, earlier.link.authority.signer)
    }

    if refusal(authority, @occasion) is not none { continue }
    chain = @sign(authority.signer, barred, edit dead_ends) else continue
    link = Link { authority, chain }
    if not needs_second_signature(company, authority, @occasion) { return :alone(id, link) }

    latest = Candidate { link, barred }
    for earlier in waiting {
      if earlier.link.authority.signer == authority.signer { continue }
      (first, second) = @separate(earlier, latest, none, edit dead_ends) else continue
      return :jointly(id, first, second)
    }

    waiting.push(latest)
  }

  none
}

// Both links are ways for these two signers to sign, and they share no person.
spec fn Search.allows_pair(self, pair: (Link, Link), first: Candidate, second: Candidate) -> Bool {
  (left, right) = pair
  left.authority == first.link.authority
    and right.authority == second.link.authority
    and @allows(left.chain, left.authority.signer)
    and @allows(right.chain, right.authority.signer)
    and share_nobody(left.chain, right.chain)
}

// Finds the preferred ways for both to sign that share no person, or returns `best` if it can't
// improve on that. If someone is on both sides, then any answer does without that person on at
// least one of them, so trying each side in turn misses nothing.
fn Search.separate(
  self,
  first: Candidate,
  second: Candidate,
  take best: (Link, Link)?,
  edit dead_ends: DeadEnds,
) -> (Link, Link)? {
  proved require is_coherent(@deal)
  proved require @allows(first.link.chain, first.link.authority.signer)
  proved require @allows(second.link.chain, second.link.authority.signer)
  proved require if best is some(pair) { @allows_pair(pair, first, second) }
  claim if result is some(pair) { @allows_pair(pair, first, second) }

  // Barring more people can only push each side further down its list.
  if best is some((left, right))
      and (@rank(left), @rank(right)) <= (@rank(first.link), @rank(second.link)) {
    return best
  }

  first_people = first.link.chain.people()
  second_people = second.link.chain.people()
  contested = first_people.first_where(person => second_people.has(person))
    else return (copy first.link, copy second.link)

  if @without(second, contested, edit dead_ends) is some(other) {
    best = @separate(first, other, best, edit dead_ends)
  }

  // If the first side had to give way after all, the second may have given way for nothing.
  if best is some((left, _)) and left == first.link { return best }
  other = @without(first, contested, edit dead_ends) else return best
  @separate(other, second, best, edit dead_ends)
}

// Of two ways for a link's signer to sign, the one with the lower rank is preferred. The rank is
// the place of each record in its company's list, and a pair is placed by its later record.
fn Search.rank(self, link: Link) -> List<Int> {
  match link.chain {
    :person(_) => []
    :alone(company, only) => [@place(company, only), -1] + @rank(only)
    :jointly(company, first, second) =>
      [@place(company, second), @place(company, first)] + @rank(first) + @rank(second)
  }
}

fn Search.place(self, company: Id, link: Link) -> Int {
  @deal.companies[company].signers.find(link.authority)
    else panic("each link is one of its company's records")
}

fn Search.without(self, candidate: Candidate, person: Id, edit dead_ends: DeadEnds) -> Candidate? {
  proved require is_coherent(@deal) and is_known(candidate.link.authority.signer, @deal)
  claim if result is some(other) {
    other.link.authority == candidate.link.authority
      and @allows(other.link.chain, other.link.authority.signer)
  }

  authority = candidate.link.authority
  barred = candidate.barred + [person]
  chain = try @sign(authority.signer, barred, edit dead_ends)
  Candidate { link: Link { authority, chain }, barred }
}
