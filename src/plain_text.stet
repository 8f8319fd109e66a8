// What the commands print in a terminal.
import printf
import ./deal { Deal }
import ./packets { collate }
import ./pages { Page }
import ./progress { Mismatch, Progress }
import ./wording { Wording, series, word_page }

fn headline(deal: Deal) -> Text { "{deal.name}, to be signed on {deal.signing_date}\n" }

// Lists who signs each page, or why it's held up.
pub fn overview(deal: Deal, pages: [Page]) -> Text {
  var text = headline(deal)
  for group in pages.chunks_by(page => page.document) {
    text.add("\n{deal.documents[group[0].document].title}\n")
    for page in group {
      text.add("  {deal.name_of(page.party)}, as {series(page.roles)}: ")
      match page.status {
        :ready(chain) => text.add("{series(chain.people().map(id => Text(deal.name_of(id))))}\n")
        :held(reasons) => text.add("HELD UP\n{bullets(reasons)}")
      }
    }
  }

  "{text}\n{tally(pages)}\n"
}

// Prints the pages one after another, with a notice in place of any that's held up.
pub fn signature_pages(deal: Deal, pages: [Page]) -> Text {
  texts = pages.map(page => {
    if word_page(deal, page) is some(wording) { return signature_page(wording) }
    "HELD UP: the page for {deal.name_of(page.party)} to {deal.documents[page.document].title}\n"
  })

  texts.join("\n{"=".repeat(72)}\n\n")
}

fn signature_page(wording: Wording) -> Text {
  var text = "{wording.heading.join("\n")}\n"
  for line in wording.lines {
    by = if line.is_for_another() { "By: " } else { "" }
    text.add("\n\n{by}{"_".repeat(36)}\n")
    for depth, words in line.words { text.add("{" ".repeat(by.size + 2 * depth)}{words}\n") }
  }

  "{text}\n{wording.footer}\nRef. {wording.reference}\n"
}

pub fn tally(pages: [Page]) -> Text {
  held = pages.count(page => page.is_held())
  ready = pages.size - held
  "{pages.size.with_noun("page", "pages")}: {ready.with_commas()} ready, {held.with_commas()} held up."
}

fn bullets(reasons: [Text]) -> Text { reasons.map(reason => "    - {reason}.\n").join("") }

// Says how far each document has come, whom to chase, and which lines of the list don't count.
pub fn status(deal: Deal, progress: Progress) -> Text {
  parts = [headline(deal), document_counts(deal, progress)]
    + awaited_sheets(deal, progress.pages)
    + [
      uncounted_lines(progress),
      "Documents complete: {out_of(progress.complete.size, deal.documents.size)}.\n",
    ]

  parts.filter(part => not part.is_empty()).join("\n")
}

fn out_of(count: Size, total: Size) -> Text { "{count.with_commas()} of {total.with_commas()}" }

fn document_counts(deal: Deal, progress: Progress) -> Text {
  var text = ""
  for group in progress.pages.chunks_by(page => page.document) {
    id = group[0].document
    signed = group.count(page => page.is_signed())
    held = group.count(page => page.is_held())
    state = if progress.complete.has(id) {
      "complete"
    } else {
      "{out_of(signed, group.size)} signed"
    }

    holds = if held == 0 { "" } else { ", {held.with_commas()} held up" }
    text.add("{deal.documents[id].title}: {state}{holds}\n")
  }

  text
}

// Returns a part for each person who has a packet. Its lines can be pasted into the list of
// returns.
fn awaited_sheets(deal: Deal, pages: [Page]) -> List<Text> {
  packets = collate(pages)
  var parts = List<Text>()
  for id, person in deal.people {
    packet = packets.get(id) else continue
    var part = "Awaited from {person.name}\n"
    for at in packet {
      wording = word_page(deal, pages[at]) else panic("a page that someone signs isn't held up")
      part.add("  {wording.reference} {id}\n")
    }

    parts.push(part)
  }

  parts
}

table describe(mismatch: Mismatch) -> Str {
  :no_such_page   => "no such page"
  :held_up        => "held up"
  :another_draft  => "another draft"
  :given_up       => "too many ways to check"
  :not_its_signer => "not its signer"
}

fn uncounted_lines(progress: Progress) -> Text {
  if progress.uncounted.is_empty() { return "" }
  var text = "Not counted\n"
  for (line, mismatch) in progress.uncounted {
    words = printf.replace_control_chars("{line.reference} {line.signer}")
    text.add("  line {line.number}: {words} ({describe(mismatch)})\n")
  }

  text
}
