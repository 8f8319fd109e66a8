import ./model { in_words, model_pages }
import ./pages { all_pages }
import ./progress { track }
import ./returns
import ./samples { as_returns, deal_with, draw_returns, run_by, varied_deal }

fn filled_lines(text: Str) -> List<Text> {
  text.lines().filter(line => not line.is_empty()).map(line => Text(line))
}

test "the overview names the signers that the model does" (seed: u64) {
  deal = varied_deal(seed)
  pages = model_pages(deal)
  var expected: List<Text> = ["Project Elm, to be signed on 2027-03-15"]
  for page in pages {
    expected.push_unique(page.title)
    signers = in_words(page.lines.map(line => Text(deal.people[line.person].name)))
    expected.push(
      "  {page.party}, as {page.roles}: {if page.lines.is_empty() { "HELD UP" } else { signers }}"
    )
  }

  held = pages.count(page => page.lines.is_empty())
  expected.push("30 pages: {30 - held} ready, {held} held up.")

  // holds.tests checks the reasons, which are the bullets.
  printed = overview(deal, all_pages(deal))
  expect filled_lines(printed).filter(line => not line.starts_with("    - ")) == expected
}

test "the pages read as the model says" (seed: u64) {
  deal = varied_deal(seed)
  printed = signature_pages(deal, all_pages(deal))
  texts = printed.split_text("=".repeat(72)).list()
  expect texts.size == 30
  for at, page in model_pages(deal) {
    lines = filled_lines(texts[at])
    if page.lines.is_empty() {
      expect lines == ["HELD UP: the page for {page.party} to {page.title}"]
      continue
    }

    var expected = copy page.heading
    for line in page.lines {
      var indent = if line.words.size > 1 { 4 } else { 0 }
      expected.push("By: "[..indent] + "_".repeat(36))
      for words in line.words {
        expected.push(" ".repeat(indent) + words)
        indent += 2
      }
    }

    expected.push("[Signature Page to {page.title}]")
    expect lines[..lines.size - 1] == expected and lines[lines.size - 1].starts_with("Ref. ")
  }
}

test "a line belongs to a page only if it begins with the document, the party and both slashes" {
  back = returns.parse(
    "note/a ann\nnote/a/ ann\nnote/a/b/c ann\nnote/ab/1 ann\n// \u{1b}[2J\nnote/a ann"
  )
  deal = deal_with([("a", run_by(["ann"]))])
  expect status(deal, track(deal, back)).split_text("\n\n").list()[3] == """
    Not counted
      line 1: note/a ann (no such page)
      line 2: note/a/ ann (another draft)
      line 3: note/a/b/c ann (another draft)
      line 4: note/ab/1 ann (no such page)
      line 5: // \u{fffd}[2J (no such page)
      line 6: note/a ann (no such page)
    """
}

test "a deal with no documents has just a first and a last line" {
  var deal = deal_with([("a", run_by(["ann"]))])
  deal.documents.clear()
  expect status(deal, track(deal, returns.parse("")))
    == "Project Elm, to be signed on 2027-03-15\n\nDocuments complete: 0 of 0.\n"
}

test "the status reads as the model says" (seed: u64) {
  deal = varied_deal(seed)
  back = draw_returns(deal, seed)
  pages = model_pages(deal, back)
  var expected: List<Text> = ["Project Elm, to be signed on 2027-03-15"], complete = 0
  for _, document in deal.documents {
    own = pages.filter(page => page.title == document.title)
    held = own.count(page => page.lines.is_empty())
    signed =
      own.count(page => page.lines.all(line => back.has((page.reference, line.person)))) - held
    var state = "{signed} of 10 signed"
    if held > 0 { state.add(", {held} held up") }
    if signed == 10 { complete += 1 }
    expected.push("{document.title}: {if signed == 10 { "complete" } else { state }}")
  }

  for id, person in deal.people {
    for page in pages {
      if page.lines.any(line => line.person == id) and not back.has((page.reference, id)) {
        expected.push_unique("Awaited from {person.name}")
        expected.push("  {page.reference} {id}")
      }
    }
  }

  for at, (reference, signer) in back {
    reason = match pages.first_where(page => reference.starts_with(page.prefix)) {
      none => "no such page"
      some(page) if page.lines.is_empty() => "held up"
      some(page) if page.reference != reference => "another draft"
      some(page) if page.lines.all(line => line.person != signer) => "not its signer"
      some(_) => continue
    }

    expected.push_unique("Not counted")
    expected.push("  line {at + 1}: {reference} {signer} ({reason})")
  }

  expected.push("Documents complete: {complete} of 3.")
  expect filled_lines(status(deal, track(deal, as_returns(back)))) == expected
}
