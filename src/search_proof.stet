// Why the search misses no way to sign, although it skips the searches that have failed before.
part of search

// The chain is a way for `id` to sign that avoids both the path and the barred people.
spec fn Search.fits(self, chain: Chain, id: Id, barred: [Id]) -> Bool {
  @allows(chain, id) and every person in barred { not is_named(person, chain) }
}

spec fn Search.is_hopeless(self, id: Id, barred: [Id]) -> Bool {
  every chain: Chain { not @fits(chain, id, barred) }
}

// However the two sign, someone is on both sides.
spec fn Search.always_clash(
  self,
  first: Id,
  first_barred: [Id],
  second: Id,
  second_barred: [Id],
) -> Bool {
  every left: Chain {
    every right: Chain {
      not (@fits(left, first, first_barred)
        and @fits(right, second, second_barred)
        and share_nobody(left, right))
    }
  }
}

spec fn Search.is_useless(self, record: Authority, barred: [Id]) -> Bool {
  not is_authorized(record, @occasion) or @is_hopeless(record.signer, barred)
}

spec fn Search.cannot_pair(self, one: Authority, other: Authority, barred: [Id]) -> Bool {
  one.signer == other.signer
    or @always_clash(one.signer, barred, other.signer, barred)
    or @always_clash(other.signer, barred, one.signer, barred)
}

// None of the company's records will do, alone or with another.
spec fn Search.has_no_signers(self, company: Company, barred: [Id]) -> Bool {
  every one in company.signers {
    @is_useless(one, barred)
      or (not is_enough_alone(company, one, @occasion) and every other in company.signers {
        @is_useless(other, barred) or @cannot_pair(one, other, barred)
      })
  }
}

spec fn Search.can_trust(self, dead_ends: DeadEnds) -> Bool {
  every attempt in dead_ends.searches { @is_hopeless(attempt.0, attempt.1) }
}

// Dead ends were only added, and each new one did without at least the barred people.
spec fn DeadEnds.extends(self, before: DeadEnds, barred: [Id]) -> Bool {
  @extends_either(before, barred, barred)
}

spec fn DeadEnds.extends_either(self, before: DeadEnds, one: [Id], other: [Id]) -> Bool {
  before.searches.keys().is_prefix_of(@searches.keys()) and every attempt in @searches {
    before.searches.has(attempt) or is_among(one, attempt.1) or is_among(other, attempt.1)
  }
}

spec fn is_among(some_people: [Id], people: [Id]) -> Bool {
  every person in some_people { people.has(person) }
}

// This search is for the signers of `id`, which the one above was asked about.
spec fn Search.is_below(self, above: Search, id: Id) -> Bool {
  identical(@deal, above.deal)
    and identical(@occasion, above.occasion)
    and @path == above.path + [id]
}

proof fn hopeless_without_more(search: Search, id: Id, barred: [Id], more: [Id]) {
  require search.is_hopeless(id, barred) and is_among(barred, more)
  claim search.is_hopeless(id, more)
}

proof fn trust_goes_down(search: Search, below: Search, id: Id, dead_ends: DeadEnds) {
  require below.is_below(search, id) and search.can_trust(dead_ends)
  claim below.can_trust(dead_ends)
}

proof fn no_signer_is_no_way(search: Search, below: Search, id: Id, barred: [Id]) {
  require below.is_below(search, id) and not search.deal.people.has(id)
  require search.deal.companies.get(id) is some(company) and below.has_no_signers(company, barred)
  claim search.is_hopeless(id, barred)

  prove every chain: Chain { not search.fits(chain, id, barred) } by {
    if search.fits(chain, id, barred) {
      match chain {
        :person(_) | :by_attorney(_, _) => {}
        :alone(_, link) => { prove below.fits(link.chain, link.authority.signer, barred) }
        :jointly(_, first, second) => {
          prove below.fits(first.chain, first.authority.signer, barred)
          prove below.fits(second.chain, second.authority.signer, barred)
          prove share_nobody(second.chain, first.chain)
        }
      }
    }
  }
}

// A chain that passed through a hopeless company would contain a way for that company to sign.
proof fn avoids_the_hopeless(search: Search, hopeless: Id, barred: [Id], chain: Chain, id: Id) {
  require search.is_hopeless(hopeless, barred) and search.fits(chain, id, barred)
  claim not involves(chain, hopeless)

  match chain {
    :person(_) | :by_attorney(_, _) => {}
    :alone(_, link) =>
      avoids_the_hopeless(search, hopeless, barred, link.chain, link.authority.signer)
    :jointly(_, first, second) => {
      avoids_the_hopeless(search, hopeless, barred, first.chain, first.authority.signer)
      avoids_the_hopeless(search, hopeless, barred, second.chain, second.authority.signer)
    }
  }
}

// The dead ends that were found below a company stay true once it has failed too, since going back
// through it wouldn't have helped them.
proof fn trust_comes_back(
  search: Search,
  below: Search,
  id: Id,
  barred: [Id],
  before: DeadEnds,
  after: DeadEnds,
) {
  require below.is_below(search, id) and search.is_hopeless(id, barred)
  require search.can_trust(before) and below.can_trust(after) and after.extends(before, barred)
  claim search.can_trust(after)

  prove every attempt in after.searches { search.is_hopeless(attempt.0, attempt.1) } by {
    if not before.searches.has(attempt) {
      prove every chain: Chain { not search.fits(chain, attempt.0, attempt.1) } by {
        if search.fits(chain, attempt.0, attempt.1) {
          avoids_the_hopeless(search, id, attempt.1, chain, attempt.0)
        }
      }
    }
  }
}

// Whoever is contested, a pair that shares nobody does without them on one side or the other.
proof fn one_side_gives_way(
  search: Search,
  first: Id,
  first_barred: [Id],
  second: Id,
  second_barred: [Id],
  person: Id,
) {
  require search.is_hopeless(second, second_barred + [person])
    or search.always_clash(first, first_barred, second, second_barred + [person])
  require search.is_hopeless(first, first_barred + [person])
    or search.always_clash(first, first_barred + [person], second, second_barred)
  claim search.always_clash(first, first_barred, second, second_barred)
}
