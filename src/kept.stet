// Finds the block that a page keeps because it has been signed. A reference ends in a hash, so the
// only way back to its block is to word each one that it could be, and compare.
import ./authority { Occasion, is_authorized, is_available, needs_second_signature, refusal }
import ./chain {
  Chain, Link, hands, involves, is_allowed, is_at_hand, is_empowered, is_sound, share_nobody,
}
import ./deal { Authority, Company, Deal, Id, Phrase, everything, is_known }
import ./returns { Returns, is_listed }
import ./sets
import ./wording { word_block }

// The work that one search may do. A step is trying two ways to sign as a pair, and a link takes
// longer to store and to word. README.md gives both numbers.
pub const max_steps = 50_000_000
const steps_per_link = 10

// A page whose block is still to be chosen.
pub data Slot {
  deal: read Deal,
  occasion: read Occasion,
  party: Id,
  roles: [Phrase],
  step_limit: Size = max_steps,
}

// How many of a block's sheets a search allows to be missing.
pub table Missing | count: Int {
  no_sheet        | 0
  one_sheet       | 1
}

// The references that were given up on, each with what its search allowed to be missing.
pub type GivenUp = Map<Text, Missing>

pub spec fn Slot.is_in_the_deal(self) -> Bool {
  is_known(@party, @deal) and @deal.documents.has(@occasion.document_id)
}

// One thing that the legal team could mend: end a person's absence, or lift a record's limits.
pub type Cure = absence(person: Id) | limits(company: Id, Authority)

// Lists the signers of this block whose sheets are back.
pub fn Slot.signers_back(self, chain: Chain, returned: Returns) -> List<Id> {
  proved require @is_in_the_deal()
  claim every person: Id {
    result.has(person)
      == (hands(chain).has(person) and is_listed(returned.lines, @reference(chain), person))
  }

  if returned.lines.is_empty() { return [] }
  reference = @reference(chain)
  chain.people().filter(person => returned.has(reference, person))
}

fn Slot.reference(self, chain: Chain) -> Text {
  word_block(@deal, @occasion.document_id, @party, @roles, chain).reference
}

pub fn Slot.has_sheet_from_someone_away(self, returned: Returns) -> Bool {
  returned.latest_references(@occasion.document_id, @party)
    .flat_map(reference => returned.signers_of(reference))
    .any(
      signer => @deal.people.get(signer) is some(person)
        and not is_available(person, @occasion.date)
    )
}

// At least one of the sheets is back, and at most one is missing.
spec fn is_nearly_signed(people: [Id], reference: Str, returned: Returns) -> Bool {
  back = people.count(person => is_listed(returned.lines, reference, person))
  back >= 1 and back >= people.size - 1
}

// None of these references will be searched for again, and none is the preferred one.
spec fn is_settled(given_up: GivenUp, count: Int, preferred: Text?) -> Bool {
  every reference, allowed in given_up { allowed.count <= count and preferred != reference }
}

// `preferred` is the block that the page would have if nothing were back. With a cure, this returns
// the block that would be kept if that were mended.
pub fn Slot.kept_block(
  self,
  preferred: Chain?,
  returned: Returns,
  edit given_up: GivenUp,
  cure: Cure? = none,
) -> Chain? {
  proved require if preferred is some(chain) { is_sound(chain, @party, @deal, @occasion) }
  claim if result is some(chain) and cure is none {
    is_allowed(chain, @party, @deal, @occasion)
      and is_nearly_signed(hands(chain), @reference(chain), returned)
      and every hand in hands(chain) {
        is_listed(returned.lines, @reference(chain), hand) or is_at_hand(hand, @deal, @occasion)
      }
  }

  claim if returned.lines.is_empty() { result is none }

  // It never gives up on the preferred block, or keeps one that it has given up on.
  claim if (old given_up).is_empty() {
    (if preferred is some(chain) { not given_up.has(@reference(chain)) })
      and if result is some(chain) { not given_up.has(@reference(chain)) }
  }

  references = returned.latest_references(@occasion.document_id, @party)
  if references.is_empty() { return none }
  preferred_reference = preferred.map(chain => @reference(chain))

  // A block with nothing missing comes first, and then the one whose reference is latest.
  for count, missing in Missing.all {
    invariant if (old given_up).is_empty() { is_settled(given_up, count, preferred_reference) }

    for reference in references {
      invariant if (old given_up).is_empty() { is_settled(given_up, count, preferred_reference) }

      if given_up.get(reference) is some(allowed) and allowed.count <= missing.count { continue }

      // Most sheets are of the preferred block, and those need no search.
      candidates: List<Chain> = if preferred is some(chain) and preferred_reference == reference {
        [copy chain]
      } else {
        var work = Work { steps_left: @step_limit }
        Recall { deal: @deal, occasion: @occasion, returned, reference, missing, cure }.chains(
          @party,
          [],
          edit work,
        ) catch GaveUp {} {
          given_up[reference] = missing
          continue
        }
      }

      for chain in candidates {
        people = chain.people()
        back = people.count(person => returned.has(reference, person))
        if back > 0 and back + missing.count == people.size and @reference(chain) == reference {
          return chain
        }
      }
    }
  }

  none
}

// A search for the blocks that one reference could stand for.
data Recall {
  deal: read Deal,
  occasion: read Occasion,
  returned: read Returns,
  reference: Str,
  missing: Missing,
  cure: read Cure?,
}

// The dead ends are companies that have been found to have no way to sign.
data Work { steps_left: Size, dead_ends: Set<Id> = Set() }
data GaveUp {}

fn Work.spend(edit self, steps: Int) {
  @steps_left = Size.of(@steps_left - steps) else fail GaveUp {}
}

spec fn Recall.allows(self, chain: Chain, id: Id, path: [Id]) -> Bool {
  is_allowed(chain, id, @deal, @occasion)
    and (every above in path { not involves(chain, above) })
    and every hand in hands(chain) {
      is_listed(@returned.lines, @reference, hand) or is_at_hand(hand, @deal, @occasion)
    }
}

spec fn Recall.allows_link(self, link: Link, id: Id, path: [Id]) -> Bool {
  @deal.companies.get(id) is some(company)
    and not path.has(id)
    and is_empowered(link, id, company, @occasion)
    and @allows(link.chain, link.authority.signer, path)
}

// Lists every way for `id` to sign without the companies on the path.
fn Recall.chains(self, id: Id, path: [Id], edit work: Work) -> List<Chain> {
  claim if succeeds and @cure is none {
    every chain in result { @allows(chain, id, path) }
  }

  if path.has(id) or work.dead_ends.has(id) { return [] }
  if @deal.people.get(id) is some(person) {
    // An attorney's line stands whether or not the person is still away.
    var lines = List<Chain>()
    if @can_sign(id) { lines.push(:person(id)) }
    if person.attorney_id() is some(attorney) and @can_sign(attorney) {
      lines.push(:by_attorney(id, attorney))
    }

    return lines
  }

  company = @deal.companies[id]

  // A record's `may_sign` is read through here, and copied into each link below. It may list
  // hundreds of documents, so without charging for each word, the limit wouldn't bound the search's
  // time or memory.
  work.spend(steps_per_link * company.signers.sum(record => record.may_sign.size))
  known_dead_ends = work.dead_ends.size
  below = path + [id]
  var links = List<Frozen<Link>>()
  for authority in @usable_records(id, company) {
    invariant if @cure is none {
      every link in links { @allows_link(link, id, path) }
    }

    for chain in take @chains(authority.signer, below, edit work) {
      work.spend(steps_per_link * (authority.may_sign.size + chain.link_count()))
      links.push(Frozen.of(Link { authority, chain }))
    }
  }

  var found = @pairs(id, links, edit work)
  for link in take links {
    if not needs_second_signature(company, link.authority, @occasion) {
      found.push(:alone(id, link))
    }
  }

  if found.is_empty() {
    work.dead_ends.add(id)
  } else {
    // A company below this one may have failed only because it led back here.
    sets.truncate(edit work.dead_ends, known_dead_ends)
  }

  found
}

// This person's sheet is back, or could be the one that's missing.
fn Recall.can_sign(self, id: Id) -> Bool {
  is_free = is_available(@deal.people[id], @occasion.date)
    or (@cure is some(:absence(ended)) and ended == id)
  @returned.has(@reference, id) or (@missing is :one_sheet and is_free)
}

// Pairs the links in both orders, even where one would do. One side has to have all its sheets
// back.
fn Recall.pairs(self, id: Id, links: [Frozen<Link>], edit work: Work) -> List<Chain> {
  claim if succeeds {
    every pair in result {
      pair is :jointly(company, first, second)
        and company == id
        and links.has(first)
        and links.has(second)
        and first.authority.signer != second.authority.signer
        and share_nobody(first.chain, second.chain)
    }
  }

  people = links.map(link => link.chain.everyone_named())
  is_signed =
    links.map(link => link.chain.people().all(person => @returned.has(@reference, person)))
  work.spend(is_signed.count(signed => signed) * links.size)
  var pairs = List<Chain>()
  for at, one in links {
    if not is_signed[at] { continue }
    for other_at, other in links {
      if one.authority.signer == other.authority.signer { continue }
      if people[at].any(person => people[other_at].has(person)) { continue }
      pair: Chain = :jointly(id, one, other)
      orders = if is_signed[other_at] { 1 } else { 2 }
      work.spend(steps_per_link * orders * pair.link_count())
      pairs.push(pair)
      if orders == 2 { pairs.push(:jointly(id, other, one)) }
    }
  }

  pairs
}

// Lists the records that cover the occasion. Those with the same signer and title read the same on
// a page, so it takes just one of them, and if it can, one that isn't for a joint signer.
fn Recall.usable_records(self, id: Id, company: Company) -> List<Authority> {
  claim if @cure is none {
    every record in result {
      company.signers.has(record) and is_authorized(record, @occasion)
    }
  }

  var by_words = Map<(Id, Phrase), Authority>()
  for listed in company.signers {
    record = if @cure is some(:limits(holder, lifted)) and holder == id and lifted == listed {
      Authority { signer: listed.signer, title: listed.title, may_sign: [everything] }
    } else {
      listed
    }

    if refusal(record, @occasion) is not none { continue }
    words = (record.signer, record.title)
    if not record.jointly or not by_words.has(words) { by_words[words] = record }
  }

  by_words.values()
}
