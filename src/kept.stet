// Finds the block that a page keeps because it has been signed. A reference ends in a hash, so the
// only way back to its block is to word each one that it could be, and compare.
import ./authority { Occasion, is_available }
import ./chain { Chain, hands, is_allowed, is_at_hand, is_sound }
import ./deal { Deal, Id, Phrase, is_known }
import ./recall { Cure, GaveUp, Missing, Recall, max_steps }
import ./returns { Returns, is_listed }
import ./wording { word_block }

// A page whose block is still to be chosen.
pub data Slot {
  deal: read Deal,
  occasion: read Occasion,
  party: Id,
  roles: [Phrase],
  step_limit: Size = max_steps,
}

// The references that were given up on, each with what its search allowed to be missing.
pub type GivenUp = Map<Text, Missing>

pub spec fn Slot.is_in_the_deal(self) -> Bool {
  is_known(@party, @deal) and @deal.documents.has(@occasion.document_id)
}

// Lists the signers of this block whose sheets are back.
pub fn Slot.signers_back(self, chain: Chain, returned: Returns) -> List<Id> {
  proved require @is_in_the_deal()
  claim every person: Id {
    result.has(person)
      == (hands(chain).has(person) and is_listed(returned.lines, @reference(chain), person))
  }

  if returned.lines.is_empty() { return [] }
  reference = @reference(chain)
  chain.people().filter(person => returned.has(reference, person))
}

fn Slot.reference(self, chain: Chain) -> Text {
  word_block(@deal, @occasion.document_id, @party, @roles, chain).reference
}

pub fn Slot.has_sheet_from_someone_away(self, returned: Returns) -> Bool {
  returned.latest_references(@occasion.document_id, @party)
    .flat_map(reference => returned.signers_of(reference))
    .any(
      signer => @deal.people.get(signer) is some(person)
        and not is_available(person, @occasion.date)
    )
}

// At least one of the sheets is back, and at most one is missing.
spec fn is_nearly_signed(people: [Id], reference: Str, returned: Returns) -> Bool {
  back = people.count(person => is_listed(returned.lines, reference, person))
  back >= 1 and back >= people.size - 1
}

// None of these references will be searched for again, and none is the preferred one.
spec fn is_settled(given_up: GivenUp, count: Int, preferred: Text?) -> Bool {
  every reference, allowed in given_up { allowed.count <= count and preferred != reference }
}

// `preferred` is the block that the page would have if nothing were back. With a cure, this returns
// the block that would be kept if that were mended.
pub fn Slot.kept_block(
  self,
  preferred: Chain?,
  returned: Returns,
  edit given_up: GivenUp,
  cure: Cure? = none,
) -> Chain? {
  proved require if preferred is some(chain) { is_sound(chain, @party, @deal, @occasion) }
  claim if result is some(chain) and cure is none {
    is_allowed(chain, @party, @deal, @occasion)
      and is_nearly_signed(hands(chain), @reference(chain), returned)
      and every hand in hands(chain) {
        is_listed(returned.lines, @reference(chain), hand) or is_at_hand(hand, @deal, @occasion)
      }
  }

  claim if returned.lines.is_empty() { result is none }

  // It never gives up on the preferred block, or keeps one that it has given up on.
  claim if (old given_up).is_empty() {
    (if preferred is some(chain) { not given_up.has(@reference(chain)) })
      and if result is some(chain) { not given_up.has(@reference(chain)) }
  }

  references = returned.latest_references(@occasion.document_id, @party)
  if references.is_empty() { return none }
  preferred_reference = preferred.map(chain => @reference(chain))

  // A block with nothing missing comes first, and then the one whose reference is latest.
  for count, missing in Missing.all {
    invariant if (old given_up).is_empty() { is_settled(given_up, count, preferred_reference) }

    for reference in references {
      invariant if (old given_up).is_empty() { is_settled(given_up, count, preferred_reference) }

      if given_up.get(reference) is some(allowed) and allowed.count <= missing.count { continue }

      // Most sheets are of the preferred block, and those need no search.
      candidates: List<Chain> = if preferred is some(chain) and preferred_reference == reference {
        [copy chain]
      } else {
        Recall { deal: @deal, occasion: @occasion, returned, reference, missing, cure }.blocks(
          @party, @step_limit,
        ) catch GaveUp {} {
          given_up[reference] = missing
          continue
        }
      }

      for chain in candidates {
        people = chain.people()
        back = people.count(person => returned.has(reference, person))
        if back > 0 and back + missing.count == people.size and @reference(chain) == reference {
          return chain
        }
      }
    }
  }

  none
}
