// The list of signed sheets that have come back.
import ./page_prefix

// One sheet, as it was listed. Its words needn't refer to anything in the deal.
pub data Line { number: Size, reference: Text, signer: Text }

pub type Returns {
  pub readonly lines: List<Line> = [],
  signers: Map<Text, Set<Text>> = Map(),      // By reference.
  references: Map<Text, List<Text>> = Map(),  // By their pages' prefixes.
}
  claim every reference: Text {
    every signer: Text {
      (@signers.get(reference) is some(listed) and listed.has(signer))
        == is_listed(@lines, reference, signer)
    }
  }
  claim if @lines.is_empty() { @references.is_empty() }

pub data BadLine { number: Size }
pub data RunOnComment { number: Size }

pub spec fn is_listed(lines: [Line], reference: Str, signer: Str) -> Bool {
  any line in lines { line.reference == reference and line.signer == signer }
}

// Nothing is back.
pub fn Returns.new() -> Returns {
  claim result.lines.is_empty()

  Returns {}
}

pub fn parse(text: Str) -> Returns {
  var returned = Returns.new()
  for index, line in text.lines() {
    (sheet, comment) = line.cut('#')
    if comment is some(words) and hides_a_line(words) { fail RunOnComment { number: index + 1 } }
    match sheet.words().list() {
      [] => {}
      [reference, signer] => returned.add(Line { number: index + 1, reference, signer })
      else => fail BadLine { number: index + 1 }
    }
  }

  returned
}

// An editor may break a line at more than LF, and then show a sheet that's really in this comment.
fn hides_a_line(comment: Str) -> Bool {
  var is_new_line = false
  for char in comment.chars {
    match char {
      '\r' | '\u{b}' | '\u{c}' | '\u{85}' | '\u{2028}' | '\u{2029}' => is_new_line = true
      '#' => is_new_line = false
      else => if is_new_line and not char.is_space() { return true }
    }
  }

  false
}

fn Returns.add(edit self, take line: Line) {
  @signers.get_or_insert(line.reference, Set()).add(line.signer)
  @references.get_or_insert(page_prefix.of_reference(line.reference), []).push(line.reference)
  @lines.push(line)
}

pub fn Returns.has(self, reference: Str, signer: Str) -> Bool {
  claim result == is_listed(@lines, reference, signer)

  @signers.get(reference) is some(listed) and listed.has(signer)
}

pub fn Returns.signers_of(self, reference: Str) -> List<Text> {
  listed = @signers.get(reference) else return []
  listed.keys()
}

// Lists each of one page's references once, starting from the end of the list.
pub fn Returns.latest_references(self, document: Str, party: Str) -> List<Text> {
  claim if @lines.is_empty() { result.is_empty() }

  in_order = @references.get(page_prefix.of_page(document, party)) else return []
  Set.of(in_order.reversed()).keys()
}
