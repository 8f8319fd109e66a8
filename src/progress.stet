// How far the signing has come: what's complete, what's awaited, and which returns are of no use.
import ./chain { hands }
import ./deal { Deal, Id, is_coherent }
import ./page_prefix
import ./pages { Page, all_pages, has_allowed_block, is_back, matches_the_list }
import ./returns { Line, Returns }
import ./wording { word_page }

pub data Progress {
  pages: List<Page>,
  complete: Set<Id>,  // The documents that have all their sheets back.
  uncounted: List<(Line, Mismatch)>,
}

pub type Mismatch = no_such_page | held_up | another_draft | given_up | not_its_signer

// The list has the page's reference with every one of its signers.
spec fn has_every_sheet(page: Page, deal: Deal, returned: Returns) -> Bool {
  page.status is :ready(chain)
    and every person in hands(chain) { is_back(person, page, deal, returned) }
}

spec fn is_exactly_complete(complete: Set<Id>, deal: Deal, pages: [Page]) -> Bool {
  every id: Id {
    complete.has(id)
      == (deal.documents.has(id)
        and every page in pages { page.document != id or page.has_all_back() })
  }
}

pub fn track(deal: Deal, returned: Returns) -> Progress {
  proved require is_coherent(deal)
  claim every page in result.pages { matches_the_list(page, deal, returned) }
  claim is_exactly_complete(result.complete, deal, result.pages)

  // No party to a complete document is overlooked, or has signed beyond today's records.
  claim every id, document in deal.documents {
    not result.complete.has(id) or every entry in document.parties {
      any page in result.pages {
        page.document == id
          and page.party == entry.party
          and has_allowed_block(page, deal)
          and has_every_sheet(page, deal, returned)
      }
    }
  }

  pages = all_pages(deal, returned)
  prove every page in pages {
    not page.has_all_back()
      or (has_allowed_block(page, deal) and has_every_sheet(page, deal, returned))
  }

  complete = complete_documents(deal, pages)
  uncounted = uncounted_lines(deal, pages, returned)
  Progress { pages, complete, uncounted }
}

fn complete_documents(deal: Deal, pages: [Page]) -> Set<Id> {
  claim is_exactly_complete(result, deal, pages)

  unfinished = Set.of(pages.filter(page => not page.is_signed()).map(page => page.document))
  Set.of(deal.documents.keys().filter(id => not unfinished.has(id)))
}

fn uncounted_lines(deal: Deal, pages: [Page], returned: Returns) -> List<(Line, Mismatch)> {
  // A page that's held up has no wording.
  wordings = Map.of(pages, page => {
    (page_prefix.of_page(page.document, page.party), word_page(deal, page))
  })

  given_up = Set.of(pages.flat_map(page => page.given_up))
  returned.lines.filter_map(line => {
    entry = wordings.get(page_prefix.of_reference(line.reference)) else return (line, :no_such_page)
    wording = entry else return (line, :held_up)
    if wording.reference != line.reference {
      return (line, if given_up.has(line.reference) { :given_up } else { :another_draft })
    }

    if wording.lines.any(signed => signed.person == line.signer) {
      none
    } else {
      (line, :not_its_signer)
    }
  })
}
