// What the commands print in a terminal.
import ./deal { Deal }
import ./pages { Page }
import ./wording { series }

// Lists who signs each page, or why it's held up.
pub fn overview(deal: Deal, pages: [Page]) -> Text {
  var text = "{deal.name}, to be signed on {deal.signing_date}\n"
  for group in pages.chunks_by(page => page.document) {
    text.add("\n{deal.documents[group[0].document].title}\n")
    for page in group {
      text.add("  {deal.name_of(page.party)}, as {series(page.roles)}: ")
      match page.status {
        :ready(chain) => text.add("{series(chain.people().map(id => Text(deal.name_of(id))))}\n")
        :held(reasons) => text.add("HELD UP\n{bullets(reasons)}")
      }
    }
  }

  "{text}\n{tally(pages)}\n"
}

fn tally(pages: [Page]) -> Text {
  held = pages.count(page => page.is_held())
  "{pages.size.with_noun("page", "pages")}: {pages.size - held} ready, {held} held up."
}

fn bullets(reasons: [Text]) -> Text { reasons.map(reason => "    - {reason}.\n").join("") }
