// Sorts the sheets that are still awaited into one packet for each signer.
import ./deal { Deal, Id }
import ./pages { Page, is_right, nobody_signs_twice, signs }
import ./wording { Wording, word_page }

// A packet lists its pages by their positions among all of the deal's pages.
pub type Packets = Map<Id, List<Size>>

spec fn owes(person: Id, page: Page) -> Bool { signs(person, page) and not page.back.has(person) }

spec fn is_rising(positions: [Size]) -> Bool {
  every i in 0..positions.size {
    every j in 0..i { positions[j] < positions[i] }
  }
}

// Nobody misses a page.
spec fn has_every_page(packets: Packets, pages: [Page]) -> Bool {
  every at in 0..pages.size {
    every person: Id {
      if owes(person, pages[at]) { packets.get(person) is some(packet) and packet.has(at) }
    }
  }
}

// Nobody is sent an empty packet, a page twice, or a page that isn't theirs, is held up or has come
// back from them.
spec fn has_no_stray_page(packets: Packets, pages: [Page]) -> Bool {
  every person, packet in packets {
    packet.size > 0
      and is_rising(packet)
      and every at in packet { at < pages.size and owes(person, pages[at]) }
  }
}

pub spec fn is_collation(packets: Packets, pages: [Page]) -> Bool {
  has_every_page(packets, pages) and has_no_stray_page(packets, pages)
}

// A page with several signers goes into each one's packet, to be signed in counterparts.
pub fn collate(pages: [Page]) -> Packets {
  claim is_collation(result, pages)

  // Every sheet of a ready page is either back or in its signer's packet, and never both.
  claim every at, page in pages {
    every person: Id {
      if signs(person, page) {
        page.back.has(person) != (result.get(person) is some(packet) and packet.has(at))
      }
    }
  }

  var packets: Packets = Map()
  for at, page in pages {
    invariant is_collation(packets, pages[..at])

    :ready(chain) = page.status else continue
    people = chain.people().filter(person => not page.back.has(person))
    for done, person in people {
      invariant has_every_page(packets, pages[..at]) and has_no_stray_page(packets, pages[..at + 1])
      invariant every earlier in people[..done] {
        packets.get(earlier) is some(packet) and packet.has(at)
      }

      packets.get_or_insert(person, []).push_unique(at)
    }
  }

  packets
}

// One signer's copy of a page. Its number is its place in that signer's packet, counting from 1.
pub data Sheet { signer: Id, number: Size, wording: Wording }

// Returns the sheets of one person's packet.
pub fn sheets_for(person: Id, deal: Deal, pages: [Page], packets: Packets) -> List<Sheet> {
  proved require is_collation(packets, pages) and packets.has(person)
  proved require every page in pages { is_right(page, deal) }
  claim result.size == packets[person].size
  claim every index, sheet in result {
    sheet.signer == person
      and sheet.number == index + 1
      and word_page(deal, pages[packets[person][index]]) == sheet.wording
  }

  // Every sheet has a line for its signer, and only one.
  claim every sheet in result { sheet.has_one_line_to_sign() }

  var sheets = List<Sheet>()
  for index, at in packets[person] {
    wording = word_page(deal, pages[at]) else panic("a page that someone signs isn't held up")
    sheet = Sheet { signer: person, number: index + 1, wording }
    proof each_signer_has_one_line(sheet, pages[at], deal)
    sheets.push(sheet)
  }

  sheets
}

pub spec fn Sheet.has_one_line_to_sign(self) -> Bool {
  lines = @wording.lines
  any own in 0..lines.size {
    every at in 0..lines.size { (lines[at].person == @signer) == (at == own) }
  }
}

proof fn each_signer_has_one_line(sheet: Sheet, page: Page, deal: Deal) {
  require is_right(page, deal) and signs(sheet.signer, page) and sheet.wording.is_for(page, deal)
  claim sheet.has_one_line_to_sign()

  nobody_signs_twice(page, deal)
}
