// Makes the signature pages. Each has one block, which is for one party to one document.
import ./authority { Occasion }
import ./chain {
  Chain, cannot_sign, each_line_has_its_own_person, hands, is_allowed, is_at_hand, is_sound,
}
import ./deal { Deal, Id, Party, Phrase, is_coherent }
import ./holds
import ./kept { Kept, Slot }
import ./recall { max_steps }
import ./returns { Returns, is_listed }
import ./search { DeadEnds, find_chain }
import ./wording { word_page }

pub data Page {
  document: Id,
  party: Id,
  roles: List<Phrase>,
  status: Status,
  back: List<Id>,             // The signers whose sheets of this block have come back.
  given_up: List<Text> = [],  // The returned references that were given up on.
}

pub type Status = ready(Chain) | held(reasons: List<Text>)

pub fn Page.is_held(self) -> Bool { @status is :held(_) }

pub spec fn Page.has_all_back(self) -> Bool {
  @status is :ready(chain) and every hand in hands(chain) { @back.has(hand) }
}

pub fn Page.is_signed(self) -> Bool {
  claim result == @has_all_back()

  @status is :ready(chain) and chain.people().all(person => @back.has(person))
}

pub spec fn signs(person: Id, page: Page) -> Bool {
  page.status is :ready(chain) and hands(chain).has(person)
}

spec fn has_role(parties: [Party], party: Id, role: Phrase) -> Bool {
  any entry in parties { entry.party == party and entry.roles.has(role) }
}

// The page is for one of the document's parties, names just its roles, and has a block that the
// records allow, or else is held up because there's no way to sign it.
pub spec fn is_right(page: Page, deal: Deal) -> Bool {
  deal.documents.get(page.document) is some(document)
    and document.parties.any(entry => entry.party == page.party)
    and (every role: Phrase {
      page.roles.has(role) == has_role(document.parties, page.party, role)
    })
    and is_right_status(page, deal)
}

// The code builds its own, so that a slip there, such as a wrong date, can't change the claims too.
spec fn occasion_for(id: Id, deal: Deal) -> Occasion {
  require deal.documents.has(id)

  Occasion { document_id: id, document: deal.documents[id], date: deal.signing_date }
}

// The page is ready, and today's records allow its block.
pub spec fn has_allowed_block(page: Page, deal: Deal) -> Bool {
  page.status is :ready(chain)
    and deal.documents.has(page.document)
    and is_allowed(chain, page.party, deal, occasion_for(page.document, deal))
}

spec fn is_right_status(page: Page, deal: Deal) -> Bool {
  if not deal.documents.has(page.document) { return false }
  occasion = occasion_for(page.document, deal)
  match page.status {
    :ready(chain) => has_allowed_block(page, deal)
      and (every hand in hands(chain) { page.back.has(hand) or is_at_hand(hand, deal, occasion) })
      // Only a block with a sheet back can have an attorney for someone who isn't away.
      and (is_sound(chain, page.party, deal, occasion) or not page.back.is_empty())
    :held(_) => cannot_sign(page.party, deal, occasion)
  }
}

pub proof fn nobody_signs_twice(page: Page, deal: Deal) {
  require is_right(page, deal)
  claim if page.status is :ready(chain) {
    every i in 0..hands(chain).size {
      every j in 0..i { hands(chain)[i] != hands(chain)[j] }
    }
  }

  if page.status is :ready(chain) {
    each_line_has_its_own_person(chain, page.party, deal, occasion_for(page.document, deal))
  }
}

pub spec fn page_count(pages: [Page], document: Id, party: Id) -> Int {
  pages.count(page => page.document == document and page.party == party)
}

// A sheet is back just if the list has its page's reference with its own signer.
pub spec fn is_back(person: Id, page: Page, deal: Deal, returned: Returns) -> Bool {
  signs(person, page)
    and word_page(deal, page) is some(wording)
    and is_listed(returned.lines, wording.reference, person)
}

pub spec fn matches_the_list(page: Page, deal: Deal, returned: Returns) -> Bool {
  every person: Id {
    page.back.has(person) == is_back(person, page, deal, returned)
  }
}

// A reference that was given up on isn't the page's, so none of its lines count.
spec fn is_not_given_up(page: Page, deal: Deal) -> Bool {
  not (word_page(deal, page) is some(wording) and page.given_up.has(wording.reference))
}

// All that's claimed of any one page. A new rule for a page belongs here, and is proved in `fill`.
pub spec fn follows_the_rules(page: Page, deal: Deal, returned: Returns) -> Bool {
  is_right(page, deal) and matches_the_list(page, deal, returned) and is_not_given_up(page, deal)
}

// Returns the pages in the order of the documents, and then of their parties.
pub fn all_pages(
  deal: Deal,
  returned: Returns = Returns.new(),
  step_limit: Size = max_steps,
) -> List<Page> {
  proved require is_coherent(deal)
  claim every page in result { follows_the_rules(page, deal, returned) }
  claim every id, document in deal.documents {
    every entry in document.parties { page_count(result, id, entry.party) == 1 }
  }

  var pages = List<Page>()
  for id, _ in deal.documents {
    invariant every page in pages {
      follows_the_rules(page, deal, returned) and not _rest.has(page.document)
    }

    invariant every done, document in deal.documents {
      _rest.has(done)
        or every entry in document.parties { page_count(pages, done, entry.party) == 1 }
    }

    pages.append(document_pages(deal, id, returned, step_limit))
  }

  pages
}

fn document_pages(deal: Deal, id: Id, returned: Returns, step_limit: Size) -> List<Page> {
  require deal.documents.has(id)
  proved require is_coherent(deal)
  claim every page in result {
    page.document == id and follows_the_rules(page, deal, returned)
  }

  claim every entry in deal.documents[id].parties { page_count(result, id, entry.party) == 1 }

  document = deal.documents[id]
  occasion = Occasion { document_id: id, document, date: deal.signing_date }
  var pages = List<Page>(), dead_ends = DeadEnds.new()
  by_party = roles_by_party(document.parties)
  for party, roles in by_party {
    // The prover can find these itself, but only by a long search.
    invariant dead_ends.are_true(deal, occasion)
    invariant every page in pages {
      page.document == id and follows_the_rules(page, deal, returned) and not _rest.has(page.party)
    }

    invariant every done, _ in by_party { _rest.has(done) or page_count(pages, id, done) == 1 }

    pages.push(fill(Slot { deal, occasion, party, roles, step_limit }, returned, edit dead_ends))
  }

  pages
}

fn fill(slot: Slot, returned: Returns, edit dead_ends: DeadEnds) -> Page {
  proved require is_coherent(slot.deal) and slot.is_in_the_deal()
  proved require identical(slot.occasion, occasion_for(slot.occasion.document_id, slot.deal))
  proved require dead_ends.are_true(slot.deal, slot.occasion)
  claim dead_ends.are_true(slot.deal, slot.occasion)
  claim result.document == slot.occasion.document_id
    and result.party == slot.party
    and result.roles == slot.roles
  claim is_right_status(result, slot.deal)
  claim matches_the_list(result, slot.deal, returned)
  claim is_not_given_up(result, slot.deal)

  preferred = find_chain(slot.deal, slot.occasion, slot.party, edit dead_ends)
  Kept { block, given_up } = slot.kept_block(preferred, returned)
  status: Status = match block else preferred {
    some(chain) => :ready(chain)
    none => :held(holds.explain(slot, returned, edit dead_ends, given_up))
  }

  back: List<Id> = if status is :ready(chain) { slot.signers_back(chain, returned) } else { [] }
  Page {
    document: slot.occasion.document_id,
    party: slot.party,
    roles: slot.roles,
    status,
    back,
    given_up: given_up.keys(),
  }
}

fn roles_by_party(parties: [Party]) -> Map<Id, List<Phrase>> {
  claim every party: Id {
    result.has(party) == parties.any(entry => entry.party == party)
  }

  claim every party, roles in result {
    every role: Phrase { roles.has(role) == has_role(parties, party, role) }
  }

  var by_party = Map<Id, List<Phrase>>()
  for at, entry in parties {
    invariant every party: Id {
      by_party.has(party) == parties[..at].any(done => done.party == party)
    }

    invariant every party, roles in by_party {
      every role: Phrase { roles.has(role) == has_role(parties[..at], party, role) }
    }

    add_roles(edit by_party.get_or_insert(entry.party, []), entry.roles)
  }

  by_party
}

fn add_roles(edit roles: List<Phrase>, more: [Phrase]) {
  claim every role: Phrase { roles.has(role) == ((old roles).has(role) or more.has(role)) }

  for role in more { roles.push_unique(role) }
}
