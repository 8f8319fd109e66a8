// Works out what the checklist says: which sheets have to come back for each page.
import ./chain { hands }
import ./deal { Deal, Id }
import ./packets { Packets, is_collation }
import ./pages { Page, is_right, nobody_signs_twice }
import ./wording { word_page }

// A page, by its position among the deal's pages. One that's held up has no rows.
pub data Item { position: Size, rows: List<Row> }

// One signer's sheet, and the reference that's printed on it.
pub data Row { signer: Id, place: Place, reference: Text }
pub type Place = back | in_packet(sheet_number: Size)

// The row names a sheet that's back or was really sent, and that sheet is the page at this
// position.
spec fn Row.leads_to(self, position: Int, page: Page, packets: Packets) -> Bool {
  match @place {
    :back => page.back.has(@signer)
    :in_packet(number) => packets.get(@signer) is some(packet)
      and 1 <= number <= packet.size
      and packet[number - 1] == position
  }
}

spec fn Row.is_sheet(self, person: Id, number: Int) -> Bool {
  @signer == person and @place is :in_packet(sheet_number) and sheet_number == number
}

spec fn Item.is_for(self, position: Int, pages: [Page], packets: Packets) -> Bool {
  @position == position
    and 0 <= position < pages.size
    and (every row in @rows { row.leads_to(position, pages[position], packets) })
    and match pages[position].status {
      :ready(chain) => @rows.map(row => row.signer) == hands(chain)
      :held(_) => @rows.is_empty()
    }
}

// Returns an item for each page, in order.
pub fn all_items(deal: Deal, pages: [Page], packets: Packets) -> List<Item> {
  proved require is_collation(packets, pages) and every page in pages { is_right(page, deal) }
  claim result.size == pages.size and every at, item in result { item.is_for(at, pages, packets) }
  claim every at, item in result {
    every row in item.rows { word_page(deal, pages[at])?.reference == row.reference }
  }

  // No sheet that goes out is forgotten, and nobody waits for one sheet twice.
  claim every person, packet in packets {
    every index, at in packet {
      any row in result[at].rows { row.is_sheet(person, index + 1) }
    }
  }

  claim every item in result { has_no_repeats(item.rows) }

  List.filled_by(pages.size, position => item_for(position, deal, pages, packets))
}

spec fn has_no_repeats(rows: [Row]) -> Bool {
  every i in 0..rows.size {
    every j in 0..i { rows[i].signer != rows[j].signer }
  }
}

fn item_for(position: Size, deal: Deal, pages: [Page], packets: Packets) -> Item {
  proved require is_collation(packets, pages)
    and position < pages.size
    and is_right(pages[position], deal)
  claim result.is_for(position, pages, packets) and has_no_repeats(result.rows)
  claim every row in result.rows { word_page(deal, pages[position])?.reference == row.reference }
  claim every person, packet in packets {
    every index, at in packet {
      if at == position {
        any row in result.rows { row.is_sheet(person, index + 1) }
      }
    }
  }

  proof nobody_signs_twice(pages[position], deal)
  wording = word_page(deal, pages[position]) else return Item { position, rows: [] }
  rows = wording.lines.map(line => {
    place: Place = if pages[position].back.has(line.person) {
      :back
    } else {
      index = packets[line.person].find(position) else panic("an awaited sheet is in its packet")
      :in_packet(index + 1)
    }

    Row { signer: line.person, place, reference: wording.reference }
  })

  Item { position, rows }
}
