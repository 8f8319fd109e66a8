// What the commands print in a terminal.
import ./deal { Deal }
import ./pages { Page }
import ./wording { Wording, series, word_page }

// Lists who signs each page, or why it's held up.
pub fn overview(deal: Deal, pages: [Page]) -> Text {
  var text = "{deal.name}, to be signed on {deal.signing_date}\n"
  for group in pages.chunks_by(page => page.document) {
    text.add("\n{deal.documents[group[0].document].title}\n")
    for page in group {
      text.add("  {deal.name_of(page.party)}, as {series(page.roles)}: ")
      match page.status {
        :ready(chain) => text.add("{series(chain.people().map(id => Text(deal.name_of(id))))}\n")
        :held(reasons) => text.add("HELD UP\n{bullets(reasons)}")
      }
    }
  }

  "{text}\n{tally(pages)}\n"
}

// Prints the pages one after another, with a notice in place of any that's held up.
pub fn signature_pages(deal: Deal, pages: [Page]) -> Text {
  texts = pages.map(page => {
    if word_page(deal, page) is some(wording) { return signature_page(wording) }
    "HELD UP: the page for {deal.name_of(page.party)} to {deal.documents[page.document].title}\n"
  })

  texts.join("\n{"=".repeat(72)}\n\n")
}

fn signature_page(wording: Wording) -> Text {
  var text = "{wording.heading.join("\n")}\n"
  for line in wording.lines {
    by = if line.is_for_company() { "By: " } else { "" }
    text.add("\n\n{by}{"_".repeat(36)}\n")
    for depth, words in line.words { text.add("{" ".repeat(by.size + 2 * depth)}{words}\n") }
  }

  "{text}\n{wording.footer}\nRef. {wording.reference}\n"
}

pub fn tally(pages: [Page]) -> Text {
  held = pages.count(page => page.is_held())
  ready = pages.size - held
  "{pages.size.with_noun("page", "pages")}: {ready.with_commas()} ready, {held.with_commas()} held up."
}

fn bullets(reasons: [Text]) -> Text { reasons.map(reason => "    - {reason}.\n").join("") }
