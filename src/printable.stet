// The packets and the checklist, as HTML files that print one signature page to a sheet.
import markup
import ./checklist { Item, all_items }
import ./deal { Deal, Id }
import ./packets { Packets, Sheet, is_collation, sheets_for }
import ./pages { Page, is_right }
import ./plain_text
import ./wording { SignatureLine, full_name, series }

pub data File { name: Text, contents: Text }

const style: Html = embed "style.html"

// Returns the checklist, and then a file for each packet.
pub fn all_files(deal: Deal, pages: [Page], packets: Packets) -> List<File> {
  proved require is_collation(packets, pages) and every page in pages { is_right(page, deal) }

  var files: List<File> = [
    File { name: "checklist.html", contents: checklist_file(deal, pages, packets) },
  ]
  for person, _ in packets {
    files.push(File {
      name: file_name(person),
      contents: packet_file(deal, person, pages, packets),
    })
  }

  files
}

fn file_name(person: Id) -> Text { "packet-{person}.html" }

fn html_file(title: Str, body: Html) -> Text {
  html: Html = """
    <!doctype html>
    <html lang="en">
    <meta charset="utf-8">
    <title>{title}</title>
    {style}
    {body}
    </html>

    """
  html.into_text()
}

fn packet_file(deal: Deal, person: Id, pages: [Page], packets: Packets) -> Text {
  proved require is_collation(packets, pages) and packets.has(person)
  proved require every page in pages { is_right(page, deal) }

  positions = packets[person]
  var rows = List<Html>(), sheets = List<Html>()
  for index, sheet in sheets_for(person, deal, pages, packets) {
    page = pages[positions[index]]
    rows.push("""
      <tr><td>{sheet.number}</td><td>{deal.documents[page.document].title}</td><td>{party_in_roles(deal, page)}</td></tr>

      """)
    place = "Packet for {deal.name_of(person)}, page {sheet.number} of {positions.size}"
    sheets.push(signature_page(sheet, place))
  }

  html_file(
    "{deal.name}: packet for {deal.name_of(person)}",
    """
      <section>
      <h1>Signature packet for {full_name(deal, person)}</h1>
      <p>{deal.name}, to be signed on {deal.signing_date.text()}</p>
      <p>This packet has {positions.size.with_noun("signature page", "signature pages")}. Please sign
      each one on the marked line only, and return them all. If a page has another line, that person
      signs a copy of their own.</p>
      <table>
      <thead><tr><th>Page</th><th>Document</th><th>You sign for</th></tr></thead>
      {rows}</table>
      </section>
      {sheets}
      """,
  )
}

fn party_in_roles(deal: Deal, page: Page) -> Text {
  "{deal.name_of(page.party)}, as {series(page.roles)}"
}

fn signature_page(sheet: Sheet, place: Str) -> Html {
  proved require sheet.has_one_line_to_sign()

  wording = sheet.wording
  var heading: List<Html> = ["<b>{wording.heading[0]}</b>"]
  for phrase in wording.heading[1..] { heading.push("<br>{phrase}") }

  lines = signature_lines(sheet)
  """
    <section>
    <div class="block">
    <p>{heading}</p>
    {lines}</div>
    <footer>{wording.footer}<small>Ref. {wording.reference}</small><small>{place}</small></footer>
    </section>

    """
}

spec fn is_marked(line: Html) -> Bool {
  line.text().starts_with(`<div class="signature"><div class="flag">Sign here`)
}

fn signature_lines(sheet: Sheet) -> List<Html> {
  proved require sheet.has_one_line_to_sign()
  claim result.size == sheet.wording.lines.size
  claim every at, line in sheet.wording.lines {
    is_marked(result[at]) == (line.person == sheet.signer)
  }

  // Nobody is left to guess where to sign, or asked to sign twice.
  claim any own in 0..result.size {
    every at in 0..result.size { is_marked(result[at]) == (at == own) }
  }

  sheet.wording.lines.map(line => signature_line(line, sheet.signer))
}

fn signature_line(line: SignatureLine, signer: Id) -> Html {
  claim is_marked(result) == (line.person == signer)

  flag: Html = if line.person == signer { `<div class="flag">Sign here ►</div>` } else { "" }
  rule: Html = if line.is_for_another() {
    `<div class="line company">By:<span></span></div>`
  } else {
    `<div class="line"><span></span></div>`
  }

  var nested: Html = ""
  for capacity in reverse line.words[1..] {
    nested = "<div class=\"nested\">{capacity}{nested}</div>"
  }

  html: Html = """
    <div class="signature">{flag}{rule}<div>{line.words[0]}{nested}</div></div>

    """

  // An unmarked line differs from a marked one at the first letter of its first inner class.
  prove line.person == signer or html.text()[`<div class="signature"><div class="`.size] == 'l'
  html
}

fn checklist_file(deal: Deal, pages: [Page], packets: Packets) -> Text {
  proved require is_collation(packets, pages) and every page in pages { is_right(page, deal) }

  var packet_rows = List<Html>(), documents = List<Html>()
  for person, positions in packets {
    packet_rows.push("""
      <tr><td>{full_name(deal, person)}</td><td>{file_name(person)}</td><td>{positions.size}</td><td>☐</td><td>☐</td></tr>

      """)
  }

  items = all_items(deal, pages, packets)
  for group in items.chunks_by(item => pages[item.position].document) {
    rows = group.flat_map(item => checklist_rows(deal, pages[item.position], item))
    documents.push("""
      <h2>{deal.documents[pages[group[0].position].document].title}</h2>
      <table>
      <thead><tr><th>Party</th><th>Signer</th><th>Packet page</th><th>Ref.</th><th>Attached</th></tr></thead>
      {rows}</table>

      """)
  }

  html_file(
    "{deal.name}: closing checklist",
    """
      <section>
      <h1>Closing checklist</h1>
      <p>{deal.name}, to be signed on {deal.signing_date.text()}. {plain_text.tally(pages)}</p>
      <p>As each page comes back, find its reference below and attach it to that document.
      A page whose reference isn't here may still be good: add it to the list of returns, and run status to see whether it counts.
      A document is complete when all of its rows are ticked.</p>
      <h2>Packets</h2>
      <table>
      <thead><tr><th>Signer</th><th>File</th><th>Pages</th><th>Sent</th><th>Returned</th></tr></thead>
      {packet_rows}</table>
      {documents}</section>
      """,
  )
}

// Returns a row for each signer's copy of the page, or one that says why it's held up.
fn checklist_rows(deal: Deal, page: Page, item: Item) -> List<Html> {
  party = party_in_roles(deal, page)
  if page.status is :held(reasons) {
    var items = List<Html>()
    for reason in reasons { items.push("<li>{reason}.</li>") }
    return [
      """
        <tr class="held"><td>{party}</td><td colspan="4"><b>HELD UP</b><ul>{items}</ul></td></tr>

        """,
    ]
  }

  var rows = List<Html>()
  for row in item.rows {
    (packet_page, box): (Text, Str) = match row.place {
      :back => ("", "☑")
      :in_packet(number) => ("{number}", "☐")
    }

    rows.push("""
      <tr><td>{party}</td><td>{full_name(deal, row.signer)}</td><td>{packet_page}</td><td>{row.reference}</td><td>{box}</td></tr>

      """)
  }

  rows
}
