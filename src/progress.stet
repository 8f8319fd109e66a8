// How far the signing has come: what's complete, what's awaited, and which returns are of no use.
import ./chain { hands, is_allowed }
import ./authority { Occasion }
import ./deal { Deal, Id, is_coherent }
import ./pages { Page, all_pages }
import ./returns { Line, Returns, is_listed, page_prefix }
import ./wording { word_page }

pub data Progress {
  pages: List<Page>,
  complete: Set<Id>,  // The documents that have all their sheets back.
  uncounted: List<(Line, Mismatch)>,
}

pub type Mismatch = no_such_page | held_up | another_draft | not_its_signer

pub fn track(deal: Deal, returns: Returns) -> Progress {
  proved require is_coherent(deal)

  // A document is complete just if none of its pages is held up or lacks a sheet.
  claim every id, _ in deal.documents {
    result.complete.has(id) == every page in result.pages {
      page.document != id
        or (page.status is :ready(chain)
          and word_page(deal, page) is some(wording)
          and every person in hands(chain) { is_listed(returns.lines, wording.reference, person) })
    }
  }

  // No party to it is overlooked, and each signed in a way that today's records allow.
  claim every id, document in deal.documents {
    not result.complete.has(id) or every entry in document.parties {
      any page in result.pages {
        page.document == id
          and page.party == entry.party
          and page.status is :ready(chain)
          and is_allowed(chain, entry.party, deal, Occasion {
            document_id: id,
            document,
            date: deal.signing_date,
          })
      }
    }
  }

  pages = all_pages(deal, returns)
  unfinished = Set.of(pages.filter(page => not page.is_signed()).map(page => page.document))
  complete = Set.of(deal.documents.keys().filter(id => not unfinished.has(id)))
  uncounted = uncounted_lines(deal, pages, returns)
  Progress { pages, complete, uncounted }
}

fn uncounted_lines(deal: Deal, pages: [Page], returns: Returns) -> List<(Line, Mismatch)> {
  // A page that's held up has no wording.
  wordings = Map.of(pages, page => ("{page.document}/{page.party}/", word_page(deal, page)))
  returns.lines.filter_map(line => {
    entry = wordings.get(page_prefix(line.reference)) else return (line, :no_such_page)
    wording = entry else return (line, :held_up)
    if wording.reference != line.reference { return (line, :another_draft) }
    if wording.lines.any(signed => signed.person == line.signer) {
      none
    } else {
      (line, :not_its_signer)
    }
  })
}
