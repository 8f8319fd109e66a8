// Finds the block that a page keeps because it has been signed. A reference ends in a hash, so the
// only way back to its block is to word each one that it could be, and compare.
import ./authority { Occasion, is_available, refusal }
import ./chain { Chain, hands, is_allowed, is_at_hand, is_sound }
import ./deal { Deal, Id, Phrase, is_known }
import ./cure { Cure }
import ./recall { GaveUp, Missing, Recall, max_steps }
import ./returns { Returns, is_listed }
import ./wording { word_block }

// A page whose block is still to be chosen.
pub data Slot {
  deal: read Deal,
  occasion: read Occasion,
  party: Id,
  roles: [Phrase],
  step_limit: Size = max_steps,
}

// The references that were given up on, each with what its search allowed to be missing.
pub type GivenUp = Map<Text, Missing>

pub spec fn Slot.is_in_the_deal(self) -> Bool {
  is_known(@party, @deal) and @deal.documents.has(@occasion.document_id)
}

// Lists the signers of this block whose sheets are back.
pub fn Slot.signers_back(self, chain: Chain, returned: Returns) -> List<Id> {
  proved require @is_in_the_deal()
  claim every person: Id {
    result.has(person)
      == (hands(chain).has(person) and is_listed(returned.lines, @reference(chain), person))
  }

  if returned.lines.is_empty() { return [] }
  reference = @reference(chain)
  chain.people().filter(person => returned.has(reference, person))
}

fn Slot.reference(self, chain: Chain) -> Text {
  word_block(@deal, @occasion.document_id, @party, @roles, chain).reference
}

pub fn Slot.has_sheet_from_someone_away(self, returned: Returns) -> Bool {
  returned.latest_references(@occasion.document_id, @party)
    .flat_map(reference => returned.signers_of(reference))
    .any(
      signer => @deal.people.get(signer) is some(person)
        and not is_available(person, @occasion.date)
    )
}

// At least one of the sheets is back, and at most one is missing.
spec fn is_nearly_signed(people: [Id], reference: Str, returned: Returns) -> Bool {
  back = people.count(person => is_listed(returned.lines, reference, person))
  back >= 1 and back >= people.size - 1
}

// What a search looks for: a block with this reference, and just so many of its sheets missing.
data Target { reference: Text, missing: Missing }

// A block with nothing missing comes first, and then the one whose reference is latest.
fn Slot.ranked_targets(self, returned: Returns) -> List<Target> {
  claim if returned.lines.is_empty() { result.is_empty() }
  claim every i in 0..result.size {
    every j in 0..i { result[j].missing.count <= result[i].missing.count }
  }

  references = returned.latest_references(@occasion.document_id, @party)
  references.map(reference => Target { reference, missing: :no_sheet })
    + references.map(reference => Target { reference, missing: :one_sheet })
}

pub data Kept { block: Chain?, given_up: GivenUp }

// `preferred` is the block that the page would have if nothing were back.
pub fn Slot.kept_block(self, preferred: Chain?, returned: Returns) -> Kept {
  proved require if preferred is some(chain) { is_sound(chain, @party, @deal, @occasion) }
  claim if result.block is some(chain) {
    is_allowed(chain, @party, @deal, @occasion)
      and is_nearly_signed(hands(chain), @reference(chain), returned)
      and every hand in hands(chain) {
        is_listed(returned.lines, @reference(chain), hand) or is_at_hand(hand, @deal, @occasion)
      }
  }

  claim if returned.lines.is_empty() { result.block is none }

  // It never gives up on the preferred block, or keeps one that it has given up on.
  claim if preferred is some(chain) { not result.given_up.has(@reference(chain)) }
  claim if result.block is some(chain) { not result.given_up.has(@reference(chain)) }

  var given_up: GivenUp = Map()
  targets = @ranked_targets(returned)
  if targets.is_empty() { return Kept { block: none, given_up } }
  preferred_reference = preferred.map(chain => @reference(chain))
  for at, target in targets {
    invariant every reference, missing in given_up {
      preferred_reference != reference
        and every later in targets[at..] { missing.count <= later.missing.count }
    }

    // Most sheets are of the preferred block, and those need no search.
    candidates: List<Chain> = if preferred is some(chain)
        and preferred_reference == target.reference {
      [copy chain]
    } else {
      @candidates(target, returned, none, edit given_up)
    }

    for chain in take candidates {
      if @fits(chain, target, returned) { return Kept { block: chain, given_up } }
    }
  }

  Kept { block: none, given_up }
}

// Says whether a page that's held up would keep a block after this cure. `given_up` is what
// `kept_block` gave up on without it.
pub fn Slot.would_keep_block(self, cure: Cure, returned: Returns, given_up: GivenUp) -> Bool {
  // A search can be long, so it's left out where there's nothing to lift.
  if cure is :limits(_, record) and refusal(record, @occasion) is none and not record.jointly {
    return false
  }

  var given_up_now = copy given_up
  @ranked_targets(returned).any(target => {
    @candidates(target, returned, cure, edit given_up_now)
      .any(chain => @fits(chain, target, returned))
  })
}

// Lists the blocks that the target could be, or if there are too many, records that it gave up and
// lists none. Such a search isn't repeated with a cure or a missing sheet, which only add blocks.
fn Slot.candidates(
  self,
  target: Target,
  returned: Returns,
  cure: read Cure?,
  edit given_up: GivenUp,
) -> List<Chain> {
  Target { reference, missing } = target
  if given_up.get(reference) is some(tried) and tried.count <= missing.count { return [] }
  search = Recall { deal: @deal, occasion: @occasion, returned, reference, missing, cure }
  search.blocks(@party, @step_limit) catch GaveUp {} {
    given_up[reference] = missing
    []
  }
}

// The block has the target's reference, and lacks just that many sheets.
fn Slot.fits(self, chain: Chain, target: Target, returned: Returns) -> Bool {
  people = chain.people()
  back = people.count(person => returned.has(target.reference, person))
  back > 0 and back + target.missing.count == people.size and @reference(chain) == target.reference
}
