// Lists the blocks that a returned reference could stand for, or gives up if there are too many.
import ./authority { Occasion, is_authorized, is_available, needs_second_signature, refusal }
import ./chain { Chain, Link, hands, involves, is_allowed, is_at_hand, is_empowered, share_nobody }
import ./cure { Cure, after_cure }
import ./deal { Authority, Company, Deal, Id, Phrase, everything }
import ./returns { Returns, is_listed }
import ./sets

// The work that one search may do. A step is trying two ways to sign as a pair, and a link takes
// longer to store and to word. README.md gives both numbers.
pub const max_steps = 50_000_000
const steps_per_link = 10

// How many of a block's sheets a search allows to be missing.
pub table Missing | count: Int {
  no_sheet        | 0
  one_sheet       | 1
}

// A search for the blocks that one reference could stand for.
pub data Recall {
  deal: read Deal,
  occasion: read Occasion,
  returned: read Returns,
  reference: Str,
  missing: Missing,
  cure: read Cure?,  // The search goes by the deal as it would be after this.
}

// The dead ends are companies that have been found to have no way to sign.
data Work { steps_left: Size, dead_ends: Set<Id> = Set() }

// The search used up its steps.
pub data GaveUp {}

fn Work.spend(edit self, steps: Int) {
  @steps_left = Size.of(@steps_left - steps) else fail GaveUp {}
}

pub spec fn Recall.allows(self, chain: Chain, id: Id, path: [Id], mended: Deal) -> Bool {
  is_allowed(chain, id, mended, @occasion)
    and (every above in path { not involves(chain, above) })
    and every hand in hands(chain) {
      is_listed(@returned.lines, @reference, hand) or is_at_hand(hand, mended, @occasion)
    }
}

spec fn Recall.allows_link(self, link: Link, id: Id, path: [Id], mended: Deal) -> Bool {
  mended.companies.get(id) is some(company)
    and not path.has(id)
    and is_empowered(link, id, company, @occasion)
    and @allows(link.chain, link.authority.signer, path, mended)
}

// Lists the blocks that the records allow the party, and whose signers can be the ones listed.
pub fn Recall.blocks(self, party: Id, step_limit: Size) -> List<Chain> {
  claim if succeeds {
    every chain in result { @allows(chain, party, [], after_cure(@deal, @cure)) }
  }

  var work = Work { steps_left: step_limit }
  @chains(party, [], edit work)
}

// Lists every way for `id` to sign without the companies on the path.
fn Recall.chains(self, id: Id, path: [Id], edit work: Work) -> List<Chain> {
  claim if succeeds {
    every chain in result { @allows(chain, id, path, after_cure(@deal, @cure)) }
  }

  if path.has(id) or work.dead_ends.has(id) { return [] }
  if @deal.people.get(id) is some(person) {
    // An attorney's line stands whether or not the person is still away.
    var lines = List<Chain>()
    if @can_sign(id) { lines.push(:person(id)) }
    if person.attorney_id() is some(attorney) and @can_sign(attorney) {
      lines.push(:by_attorney(id, attorney))
    }

    return lines
  }

  company = @deal.companies[id]

  // A record's `may_sign` is read through here, and copied into each link below. It may list
  // hundreds of documents, so without charging for each word, the limit wouldn't bound the search's
  // time or memory.
  work.spend(steps_per_link * company.signers.sum(record => record.may_sign.size))
  known_dead_ends = work.dead_ends.size
  below = path + [id]
  var links = List<Frozen<Link>>()
  for authority in @usable_records(id, company) {
    invariant every link in links { @allows_link(link, id, path, after_cure(@deal, @cure)) }

    for chain in take @chains(authority.signer, below, edit work) {
      work.spend(steps_per_link * (authority.may_sign.size + chain.link_count()))
      links.push(Frozen.of(Link { authority, chain }))
    }
  }

  var found = @pairs(id, links, edit work)
  for link in take links {
    if not needs_second_signature(company, link.authority, @occasion) {
      found.push(:alone(id, link))
    }
  }

  if found.is_empty() {
    work.dead_ends.add(id)
  } else {
    // A company below this one may have failed only because it led back here.
    sets.truncate(edit work.dead_ends, known_dead_ends)
  }

  found
}

// This person's sheet is back, or could be the one that's missing.
fn Recall.can_sign(self, id: Id) -> Bool {
  is_free = is_available(@deal.people[id], @occasion.date)
    or (@cure is some(:absence(ended)) and ended == id)
  @returned.has(@reference, id) or (@missing is :one_sheet and is_free)
}

// Pairs the links in both orders, even where one would do. One side has to have all its sheets
// back.
fn Recall.pairs(self, id: Id, links: [Frozen<Link>], edit work: Work) -> List<Chain> {
  claim if succeeds {
    every pair in result {
      pair is :jointly(company, first, second)
        and company == id
        and links.has(first)
        and links.has(second)
        and first.authority.signer != second.authority.signer
        and share_nobody(first.chain, second.chain)
    }
  }

  people = links.map(link => link.chain.everyone_named())
  is_signed =
    links.map(link => link.chain.people().all(person => @returned.has(@reference, person)))
  work.spend(is_signed.count(signed => signed) * links.size)
  var pairs = List<Chain>()
  for at, one in links {
    if not is_signed[at] { continue }
    for other_at, other in links {
      if one.authority.signer == other.authority.signer { continue }
      if people[at].any(person => people[other_at].has(person)) { continue }
      pair: Chain = :jointly(id, one, other)
      orders = if is_signed[other_at] { 1 } else { 2 }
      work.spend(steps_per_link * orders * pair.link_count())
      pairs.push(pair)
      if orders == 2 { pairs.push(:jointly(id, other, one)) }
    }
  }

  pairs
}

// Lists the records that cover the occasion. Those with the same signer and title read the same on
// a page, so it takes just one of them, and if it can, one that isn't for a joint signer.
fn Recall.usable_records(self, id: Id, company: Company) -> List<Authority> {
  proved require @deal.companies.get(id) == company
  claim every record in result {
    after_cure(@deal, @cure).companies[id].signers.has(record) and is_authorized(record, @occasion)
  }

  var by_words = Map<(Id, Phrase), Authority>()
  for listed in company.signers {
    record = if @cure is some(:limits(holder, lifted)) and holder == id and lifted == listed {
      Authority { signer: listed.signer, title: listed.title, may_sign: [everything] }
    } else {
      listed
    }

    if refusal(record, @occasion) is not none { continue }
    words = (record.signer, record.title)
    if not record.jointly or not by_words.has(words) { by_words[words] = record }
  }

  by_words.values()
}
