// Finds a chain by which a party can sign, trying each company's signers in their recorded order.
part search_proof

import ./authority {
  Occasion, is_authorized, is_enough_alone, is_available, needs_second_signature, refusal,
}
import ./chain {
  Chain, Link, cannot_sign, involves, is_empowered, is_named, is_sound, share_nobody,
}
import ./deal { Authority, Company, Deal, Id, Person, is_coherent, is_known }
import ./sets

// The searches that have failed, which aren't tried again. Each is a company and the people that it
// had to do without. They only hold for one occasion.
pub type DeadEnds { searches: Set<(Id, List<Id>)> = Set() }

pub fn DeadEnds.new() -> DeadEnds { DeadEnds {} }

// Each of the searches really has no answer on this occasion.
pub spec fn DeadEnds.are_true(self, deal: Deal, occasion: Occasion) -> Bool {
  Search { deal, occasion, path: [] }.can_trust(self)
}

// What stays the same while one company's signers are tried.
data Search {
  deal: read Deal,
  occasion: read Occasion,
  path: List<Id>,  // The companies that are waiting for a signer, so reaching one again is a loop.
}

spec fn Search.allows(self, chain: Chain, id: Id) -> Bool {
  is_sound(chain, id, @deal, @occasion) and every above in @path { not involves(chain, above) }
}

// One of a company's signers, with a way for it to sign that leaves out the barred people.
data Candidate { link: Link, barred: List<Id> }

pub fn find_chain(deal: Deal, occasion: Occasion, party: Id, edit dead_ends: DeadEnds) -> Chain? {
  proved require is_coherent(deal) and is_known(party, deal)
  proved require dead_ends.are_true(deal, occasion)
  claim if result is some(found) { is_sound(found, party, deal, occasion) }
  claim if result is none { cannot_sign(party, deal, occasion) }
  claim dead_ends.are_true(deal, occasion)

  Search { deal, occasion, path: [] }.sign(party, [], edit dead_ends)
}

// Finds a way for `id` to sign without the barred people, who are kept for another signature.
fn Search.sign(self, id: Id, barred: [Id], edit dead_ends: DeadEnds) -> Chain? {
  proved require is_coherent(@deal) and is_known(id, @deal) and @can_trust(dead_ends)
  claim if result is some(found) { @allows(found, id) }
  claim if result is none { @is_hopeless(id, barred) }
  claim @can_trust(dead_ends) and dead_ends.extends(old dead_ends, barred)

  if @path.has(id) { return none }
  if @deal.people.get(id) is some(person) { return @sign_line(id, person, barred) }

  attempt = (id, barred.sorted())
  if dead_ends.searches.has(attempt) {
    proof hopeless_without_more(self, id, attempt.1, barred)
    return none
  }

  prove @deal.companies.has(id)  // So this lookup can't panic.
  company = @deal.companies[id]
  known_dead_ends = dead_ends.searches.size
  below = Search { ..self, path: @path + [id] }
  spec before = dead_ends
  proof trust_goes_down(self, below, id, dead_ends)
  found = below.choose_signers(id, company, barred, edit dead_ends)
  if found is none {
    proof no_signer_is_no_way(self, below, id, barred)
    proof trust_comes_back(self, below, id, barred, before, dead_ends)
    proof hopeless_without_more(self, id, barred, attempt.1)
    dead_ends.searches.add(attempt)
  } else {
    // A company below this one may have failed only because it led back here.
    sets.truncate(edit dead_ends.searches, known_dead_ends)
  }

  found
}

// Someone who's away signs by their attorney, who has to do it in person.
fn Search.sign_line(self, id: Id, person: Person, barred: [Id]) -> Chain? {
  if barred.has(id) { return none }
  if is_available(person, @occasion.date) { return :person(id) }
  attorney = try person.attorney_id()
  can_act = is_available(@deal.people[attorney], @occasion.date) and not barred.has(attorney)
  if can_act { :by_attorney(id, attorney) } else { none }
}

// Goes down the company's list until a signer can sign alone, or together with an earlier one.
fn Search.choose_signers(
  self,
  id: Id,
  company: Company,
  barred: [Id],
  edit dead_ends: DeadEnds,
) -> Chain? {
  proved require is_coherent(@deal) and @can_trust(dead_ends)
  proved require @deal.companies.get(id) == company and @path.has(id)
  claim if result is some(found) { is_sound(found, id, @deal, @occasion) }
  claim if result is some(found) {
    every above in @path { above == id or not involves(found, above) }
  }

  claim if result is none { @has_no_signers(company, barred) }
  claim @can_trust(dead_ends) and dead_ends.extends(old dead_ends, barred)

  var waiting = List<Candidate>()
  for at, authority in company.signers {
    invariant @can_trust(dead_ends) and dead_ends.extends(old dead_ends, barred)
    invariant every earlier in waiting { earlier.barred == barred }
    invariant every record in company.signers[..at] {
      @is_useless(record, barred)
        or (not is_enough_alone(company, record, @occasion)
          and any earlier in waiting { earlier.link.authority == record })
    }

    invariant every one in waiting {
      every other in waiting {
        @cannot_pair(one.link.authority, other.link.authority, barred)
      }
    }

    invariant every earlier in waiting {
      is_empowered(earlier.link, id, company, @occasion)
        and @allows(earlier.link.chain, earlier.link.authority.signer)
    }

    if refusal(authority, @occasion) is not none { continue }
    chain = @sign(authority.signer, barred, edit dead_ends) else continue
    link = Link { authority, chain }
    if not needs_second_signature(company, authority, @occasion) {
      return :alone(id, Frozen.of(link))
    }

    latest = Candidate { link, barred }
    for tried, earlier in waiting {
      invariant @can_trust(dead_ends) and dead_ends.extends(old dead_ends, barred)
      invariant every one in waiting[..tried] {
        @cannot_pair(one.link.authority, authority, barred)
      }

      if earlier.link.authority.signer == authority.signer { continue }
      (first, second) = @separate(earlier, latest, none, edit dead_ends) else continue
      return :jointly(id, Frozen.of(first), Frozen.of(second))
    }

    waiting.push(latest)
  }

  none
}

// Both links are ways for these two signers to sign, and they share no person.
spec fn Search.allows_pair(self, pair: (Link, Link), first: Candidate, second: Candidate) -> Bool {
  (left, right) = pair
  left.authority == first.link.authority
    and right.authority == second.link.authority
    and @allows(left.chain, left.authority.signer)
    and @allows(right.chain, right.authority.signer)
    and share_nobody(left.chain, right.chain)
}

// Finds the preferred ways for both to sign that share no person, or returns `best` if it can't
// improve on that. If someone is on both sides, then any answer does without that person on at
// least one of them, so trying each side in turn misses nothing.
fn Search.separate(
  self,
  first: Candidate,
  second: Candidate,
  take best: (Link, Link)?,
  edit dead_ends: DeadEnds,
) -> (Link, Link)? {
  proved require is_coherent(@deal) and @can_trust(dead_ends)
  proved require @allows(first.link.chain, first.link.authority.signer)
  proved require @allows(second.link.chain, second.link.authority.signer)
  proved require if best is some(pair) { @allows_pair(pair, first, second) }
  claim if result is some(pair) { @allows_pair(pair, first, second) }
  claim if result is none {
    (old best) is none
      and @always_clash(
        first.link.authority.signer, first.barred, second.link.authority.signer, second.barred,
      )
  }

  claim @can_trust(dead_ends)
  claim dead_ends.extends_either(old dead_ends, first.barred, second.barred)

  // Barring more people can only push each side further down its list.
  if best is some((left, right))
      and (@rank(left), @rank(right)) <= (@rank(first.link), @rank(second.link)) {
    return best
  }

  first_people = first.link.chain.everyone_named()
  second_people = second.link.chain.everyone_named()
  contested = first_people.first_where(person => second_people.has(person))
    else return (copy first.link, copy second.link)

  if @without(second, contested, edit dead_ends) is some(other) {
    best = @separate(first, other, best, edit dead_ends)
  }

  // The prover can do without this, but only by a long search.
  prove dead_ends.extends_either(old dead_ends, first.barred, second.barred)

  // If the first side had to give way after all, the second may have given way for nothing.
  if best is some((left, _)) and left == first.link { return best }
  if @without(first, contested, edit dead_ends) is some(other) {
    best = @separate(other, second, best, edit dead_ends)
  }

  proof if best is none {
    one_side_gives_way(
      self, first.link.authority.signer, first.barred, second.link.authority.signer, second.barred,
      contested,
    )
  }

  best
}

// Of two ways for a link's signer to sign, the one with the lower rank is preferred. The rank is
// the place of each record in its company's list, and a pair is placed by its later record.
fn Search.rank(self, link: Link) -> List<Int> {
  match link.chain {
    :person(_) | :by_attorney(_, _) => []
    :alone(company, only) => [@place(company, only), -1] + @rank(only)
    :jointly(company, first, second) =>
      [@place(company, second), @place(company, first)] + @rank(first) + @rank(second)
  }
}

fn Search.place(self, company: Id, link: Link) -> Int {
  @deal.companies[company].signers.find(link.authority)
    else panic("each link is one of its company's records")
}

fn Search.without(self, candidate: Candidate, person: Id, edit dead_ends: DeadEnds) -> Candidate? {
  proved require is_coherent(@deal) and is_known(candidate.link.authority.signer, @deal)
  proved require @can_trust(dead_ends)
  claim if result is some(other) {
    other.link.authority == candidate.link.authority
      and other.barred == candidate.barred + [person]
      and @allows(other.link.chain, other.link.authority.signer)
  }

  claim if result is none {
    @is_hopeless(candidate.link.authority.signer, candidate.barred + [person])
  }

  claim @can_trust(dead_ends) and dead_ends.extends(old dead_ends, candidate.barred)

  authority = candidate.link.authority
  barred = candidate.barred + [person]
  chain = try @sign(authority.signer, barred, edit dead_ends)
  Candidate { link: Link { authority, chain }, barred }
}
