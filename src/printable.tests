import ./deal { Document, Party }
import ./model { model_pages, name_and_description }
import ./packets { collate }
import ./pages { all_pages }
import ./returns { Returns }
import ./samples {
  as_returns, company_ids, deal_with, draw_returns, note, run_by, tangled_deal, two_of, varied_deal,
}
import ./wording { word_page }

fn files_for(deal: Deal, back: Returns = Returns.new()) -> Map<Text, Text> {
  pages = all_pages(deal, back)
  Map.of(all_files(deal, pages, collate(pages)), file => (file.name, file.contents))
}

// Returns each piece of the text that lies between the two marks.
fn between(text: Str, opening: Str, closing: Str) -> List<Text> {
  text.split_text(opening).list()[1..].map(rest => Text(rest.cut_text(closing).0))
}

test "each signer's copy of a joint page has both lines, and marks their own" {
  files = files_for(deal_with([("a", two_of(["ann", "b"])), ("b", run_by(["bob"]))]))
  expect files.keys() == ["checklist.html", "packet-ann.html", "packet-bob.html"]

  flag = `<div class="flag">Sign here ►</div>`
  rule = `<div class="line company">By:<span></span></div>`
  ann = rule + `<div>Ann,<div class="nested">as Director of A LLC</div></div></div>`
  bob = rule
    + `<div>Bob,<div class="nested">as Director of B LLC,`
    + `<div class="nested">acting as Director of A LLC</div></div></div></div>`
  expect between(files["packet-ann.html"], `<div class="signature">`, "\n") == [flag + ann, bob]
  expect between(files["packet-bob.html"], `<div class="signature">`, "\n") == [ann, flag + bob]
  expect files["packet-bob.html"].contains("<p><b>A LLC,</b><br>as Maker</p>")
}

test "a held page is on the checklist with its reasons, and in no packet" {
  files = files_for(deal_with([("a", run_by(["zoe"]))]))
  expect files.keys() == ["checklist.html"]
  expect between(files["checklist.html"], "<b>HELD UP</b>", "</td>")
    == ["<ul><li>Zoe, Director of A LLC, is away on the signing date.</li></ul>"]
}

test "a name can't add markup to a page" {
  var deal = deal_with([("a", run_by(["ann"]))])
  deal.people["ann"].name = "<i>Ann & Co"
  for _, html in files_for(deal) {
    expect html.contains("&lt;i&gt;Ann &amp; Co") and not html.contains("<i>")
  }
}

test "the checklist leads every page of every packet back to its document" (seed: u64) {
  var deal = tangled_deal(seed)
  parties = (company_ids + ["cy", "zoe"]).map(party => Party { party, roles: ["Maker"] })
  deal.documents["note"].parties = parties
  deal.documents["office"] = Document { title: "Lease", kind: "lease", parties }
  files = files_for(deal)

  // Each entry is a document, a signer, a page number in that signer's packet and a reference.
  var listed = List<List<Text>>(), sent = List<List<Text>>()
  for section in files["checklist.html"].split_text("<h2>").list()[2..] {
    for row in between(section, "<tr><td>", "</tr>") {
      listed.push([Text(section.cut_text("</h2>").0)] + between(row, "<td>", "</td>")[..3])
    }
  }

  for id, person in deal.people {
    html = files.get("packet-{id}.html") else continue
    for index, footer in between(html, "<footer>", "</footer>") {
      expect footer.contains("Packet for {person.name}, page {index + 1} of ")
      sent.push(
        between(footer, "Page to ", "]")
          + [person.name, "{index + 1}"]
          + between(footer, "Ref. ", "<")
      )
    }
  }

  expect listed.sorted() == sent.sorted()
  expect Set.of(listed.map(entry => entry[3])).size + files["checklist.html"].count("HELD UP") == 14
}

// Returns the pieces of text that a browser would show.
fn visible(html: Str) -> List<Text> {
  between("{html}<", ">", "<")
    .map(piece => Text(piece.trim()))
    .filter(piece => not piece.is_empty())
}

// Returns each row of the tables' bodies.
fn table_rows(html: Str) -> List<List<Text>> {
  between(html, "\n<tr", "</tr>").map(row => visible(row))
}

test "each packet reads as the model says, and marks only its signer's lines" (seed: u64) {
  deal = varied_deal(seed)
  back = each([], draw_returns(deal, seed))
  files = files_for(deal, as_returns(back))
  expected = model_pages(deal, back)
  for id, person in deal.people {
    awaited = expected.filter(
      page => page.lines.any(line => line.person == id) and not back.has((page.reference, id))
    )
    count = awaited.size
    expect files.has("packet-{id}.html") == (count > 0)
    html = files.get("packet-{id}.html") else continue

    var cover = List<List<Text>>(), sheets = List<List<Text>>()
    for page in awaited {
      var sheet = page.heading
      for line in page.lines {
        if line.person == id { sheet.push("Sign here ►") }
        if line.words.size > 1 { sheet.push("By:") }
        sheet.extend(line.words)
      }

      number = sheets.size + 1
      sheet.push("[Signature Page to {page.title}]")
      sheet.push("Ref. {page.reference}")
      sheet.push("Packet for {person.name}, page {number} of {count}")
      sheets.push(sheet)
      cover.push(["{number}", page.title, "{page.party}, as {page.roles}"])
    }

    expect between(html, "<h1>", "</h1>")
      == ["Signature packet for {name_and_description(id, deal).join(", ")}"]
    expect html.contains("<p>Project Elm, to be signed on 2027-03-15</p>")
    expect html.contains(`section + section { break-before: page; }`)
    expect html.contains("This packet has {count} signature page")
    expect table_rows(html) == cover
    expect between(html, "<section", "</section>")[1..].map(section => visible(section)) == sheets
  }
}

test "the checklist reads as the model says" (seed: u64) {
  deal = varied_deal(seed)
  back = each([], draw_returns(deal, seed))
  pages = all_pages(deal, as_returns(back))
  expected = model_pages(deal, back)
  var sent = Map<Id, Int>(), documents = Map<Text, List<List<Text>>>()
  for at, page in expected {
    edit rows = documents.get_or_insert(page.title, [])
    party = "{page.party}, as {page.roles}"
    if pages[at].status is :held(reasons) {
      rows.push([party, "HELD UP"] + reasons.map(reason => "{reason.replace("'", "&#39;")}."))
    }

    for line in page.lines {
      signer = name_and_description(line.person, deal).join(", ")
      if back.has((page.reference, line.person)) {
        rows.push([party, signer, page.reference, "☑"])
      } else {
        sent.increment(line.person)
        rows.push([party, signer, "{sent[line.person]}", page.reference, "☐"])
      }
    }
  }

  sections = files_for(deal, as_returns(back))["checklist.html"].split_text("<h2>").list()
  held = expected.count(page => page.lines.is_empty())

  // A checklist knows nothing of sheets that aren't listed yet, so it can't pass judgment on them.
  expect between(sections[0], "<p>", "</p>").map(paragraph => paragraph.replace("\n", " ")) == [
    "Project Elm, to be signed on 2027-03-15. 30 pages: {30 - held} ready, {held} held up.",
    "As each page comes back, find its reference below and attach it to that document. A page "
      + "whose reference isn't here may still be good: add it to the list of returns, and run "
      + "status to see whether it counts. A document is complete when all of its rows are ticked.",
  ]
  expect table_rows(sections[1]) == sent.map((id, count) => {
    signer = name_and_description(id, deal).join(", ")
    List<Text>() + [signer, "packet-{id}.html", "{count}", "☐", "☐"]
  })

  expect sections[2..].map(section => Text(section.cut_text("</h2>").0)) == documents.keys()
  expect sections[2..].map(section => table_rows(section)) == documents.values()
}

test "a sheet that's back is ticked and in no packet, and the rest are numbered from 1" {
  var deal = deal_with([("a", two_of(["ann", "bob"]))])
  deal.documents["note"].parties.push(Party { party: "ann", roles: ["Holder"] })
  [joint, own] = all_pages(deal).filter_map(page => word_page(deal, page)?.reference)
    else panic("expected two ready pages")

  files = files_for(deal, returns.parse("{joint} ann\n{own} bob"))
  expect between(files["packet-ann.html"], "<small>", "</small>")
    == ["Ref. {own}", "Packet for Ann, page 1 of 1"]
  expect table_rows(files["checklist.html"]) == [
    ["Bob", "packet-bob.html", "1", "☐", "☐"],
    ["Ann", "packet-ann.html", "1", "☐", "☐"],
    ["A LLC, as Maker", "Ann", joint, "☑"],
    ["A LLC, as Maker", "Bob", "1", joint, "☐"],
    ["Ann, as Holder", "Ann", "1", own, "☐"],
  ]

  expect files["checklist.html"].contains("<td>Ann</td><td></td><td>{joint}</td>")
}
