// The packets and the checklist, as HTML files that print one signature page to a sheet.
import markup
import ./deal { Deal, Id }
import ./packets { Packets }
import ./pages { Page }
import ./plain_text
import ./wording { SignatureLine, Wording, full_name, series, word_page }

pub data File { name: Text, contents: Text }

const style: Html = embed "style.html"

// Returns the checklist, and then a file for each packet.
pub fn all_files(deal: Deal, pages: [Page], packets: Packets) -> List<File> {
  var files: List<File> = [
    File { name: "checklist.html", contents: checklist(deal, pages, packets) },
  ]
  for person, positions in packets {
    files.push(File { name: file_name(person), contents: packet(deal, person, pages, positions) })
  }

  files
}

fn file_name(person: Id) -> Text { "packet-{person}.html" }

fn html_file(title: Str, body: Html) -> Text {
  html: Html = """
    <!doctype html>
    <html lang="en">
    <meta charset="utf-8">
    <title>{title}</title>
    {style}
    {body}
    </html>

    """
  html.into_text()
}

fn ready_wording(deal: Deal, page: Page) -> Wording {
  word_page(deal, page) else panic("a page that someone signs isn't held up")
}

fn packet(deal: Deal, person: Id, pages: [Page], positions: [Size]) -> Text {
  var rows = List<Html>(), sheets = List<Html>()
  for index, at in positions {
    page = pages[at]
    rows.push("""
      <tr><td>{index + 1}</td><td>{deal.documents[page.document].title}</td><td>{party_in_roles(deal, page)}</td></tr>

      """)
    place = "Packet for {deal.name_of(person)}, page {index + 1} of {positions.size}"
    sheets.push(signature_page(ready_wording(deal, page), person, place))
  }

  html_file(
    "{deal.name}: packet for {deal.name_of(person)}",
    """
      <section>
      <h1>Signature packet for {full_name(deal, person)}</h1>
      <p>{deal.name}, to be signed on {deal.signing_date.text()}</p>
      <p>This packet has {positions.size.with_noun("signature page", "signature pages")}. Please sign
      each one on the marked line only, and return them all. If a page has another line, that person
      signs a copy of their own.</p>
      <table>
      <thead><tr><th>Page</th><th>Document</th><th>You sign for</th></tr></thead>
      {rows}</table>
      </section>
      {sheets}
      """,
  )
}

fn party_in_roles(deal: Deal, page: Page) -> Text {
  "{deal.name_of(page.party)}, as {series(page.roles)}"
}

fn signature_page(wording: Wording, signer: Id, place: Str) -> Html {
  var heading: List<Html> = ["<b>{wording.heading[0]}</b>"]
  for phrase in wording.heading[1..] { heading.push("<br>{phrase}") }

  lines = wording.lines.map(line => signature_line(line, signer))
  """
    <section>
    <div class="block">
    <p>{heading}</p>
    {lines}</div>
    <footer>{wording.footer}<small>Ref. {wording.reference}</small><small>{place}</small></footer>
    </section>

    """
}

fn signature_line(line: SignatureLine, signer: Id) -> Html {
  flag: Html = if line.person == signer { `<div class="flag">Sign here ►</div>` } else { "" }
  rule: Html = if line.is_for_company() {
    `<div class="line company">By:<span></span></div>`
  } else {
    `<div class="line"><span></span></div>`
  }

  var nested: Html = ""
  for capacity in reverse line.words[1..] {
    nested = "<div class=\"nested\">{capacity}{nested}</div>"
  }

  """
    <div class="signature">{flag}{rule}<div>{line.words[0]}{nested}</div></div>

    """
}

fn checklist(deal: Deal, pages: [Page], packets: Packets) -> Text {
  var packet_rows = List<Html>(), documents = List<Html>(), first = 0
  for person, positions in packets {
    packet_rows.push("""
      <tr><td>{full_name(deal, person)}</td><td>{file_name(person)}</td><td>{positions.size}</td><td>☐</td><td>☐</td></tr>

      """)
  }

  for group in pages.chunks_by(page => page.document) {
    var rows = List<Html>()
    for offset, page in group {
      rows.append(checklist_rows(deal, page, first + offset, packets))
    }

    first += group.size
    documents.push("""
      <h2>{deal.documents[group[0].document].title}</h2>
      <table>
      <thead><tr><th>Party</th><th>Signer</th><th>Packet page</th><th>Ref.</th><th>Attached</th></tr></thead>
      {rows}</table>

      """)
  }

  html_file(
    "{deal.name}: closing checklist",
    """
      <section>
      <h1>Closing checklist</h1>
      <p>{deal.name}, to be signed on {deal.signing_date.text()}. {plain_text.tally(pages)}</p>
      <p>As each page comes back, find its reference below and attach it to that document. A page
      whose reference isn't here is from another draft. A document is complete when all of its rows
      are ticked.</p>
      <h2>Packets</h2>
      <table>
      <thead><tr><th>Signer</th><th>File</th><th>Pages</th><th>Sent</th><th>Returned</th></tr></thead>
      {packet_rows}</table>
      {documents}</section>
      """,
  )
}

// Returns a row for each copy of the page that has to come back, or one that says why it's held up.
fn checklist_rows(deal: Deal, page: Page, position: Size, packets: Packets) -> List<Html> {
  party = party_in_roles(deal, page)
  if page.status is :held(reasons) {
    var items = List<Html>()
    for reason in reasons { items.push("<li>{reason}.</li>") }
    return [
      """
        <tr class="held"><td>{party}</td><td colspan="4"><b>HELD UP</b><ul>{items}</ul></td></tr>

        """,
    ]
  }

  wording = ready_wording(deal, page)
  var rows = List<Html>()
  for line in wording.lines {
    index =
      packets[line.person].find(position) else panic("a page is in each of its signers' packets")
    rows.push("""
      <tr><td>{party}</td><td>{full_name(deal, line.person)}</td><td>{index + 1}</td><td>{wording.reference}</td><td>☐</td></tr>

      """)
  }

  rows
}
