// Sorts the pages into one packet for each signer.
import ./chain { hands }
import ./deal { Id }
import ./pages { Page }

// A packet lists its pages by their positions among all of the deal's pages.
pub type Packets = Map<Id, List<Size>>

spec fn signs(person: Id, page: Page) -> Bool {
  page.status is :ready(chain) and hands(chain).has(person)
}

spec fn is_rising(positions: [Size]) -> Bool {
  every i in 0..positions.size {
    every j in 0..i { positions[j] < positions[i] }
  }
}

// A page with several signers goes into each one's packet, to be signed in counterparts.
pub fn collate(pages: [Page]) -> Packets {
  // Nobody misses a page.
  claim every at in 0..pages.size {
    every person: Id {
      if signs(person, pages[at]) { result.get(person) is some(packet) and packet.has(at) }
    }
  }

  // Nobody is sent an empty packet, a page twice, a page that isn't theirs or one that's held up.
  claim every person, packet in result {
    packet.size > 0
      and is_rising(packet)
      and every at in packet { at < pages.size and signs(person, pages[at]) }
  }

  var packets: Packets = Map()
  for at, page in pages {
    :ready(chain) = page.status else continue
    for person in chain.people() { packets.get_or_insert(person, []).push_unique(at) }
  }

  packets
}
