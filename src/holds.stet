// Explains why a party can't sign, so that the legal team knows which record to look at.
import ./authority {
  Occasion, Refusal, is_authorized, is_enough_alone, is_present, is_true_of, is_available,
  needs_second_signature, refusal,
}
import ./chain { Chain, Link, cannot_sign, involves, is_sound }
import ./deal { Authority, Deal, Id, is_coherent, is_known }
import ./kept { GivenUp, Slot }
import ./cure { Cure }
import ./returns { Returns }
import ./search { DeadEnds, find_chain }

type Reason =
  | party_away(Id)
  | no_signers(company: Id)
  | record(company: Id, Authority, Obstacle)
  | signed_for(person: Id, attorney: Id)     // The attorney may be needed on another line.
  | attorney_away(person: Id, attorney: Id)  // A signed block may lack just this line.

// What keeps one of a company's records from being enough.
type Obstacle =
  | refused(Refusal)
  | loops
  | needs_second  // No second signer can be found, so the company is stuck.
  | not_alone     // The company can sign, but this signer would take a second person.
  | away
  | stuck

spec fn is_away(id: Id, deal: Deal, occasion: Occasion) -> Bool {
  deal.people.get(id) is some(person) and not is_present(person, occasion.date)
}

// The person is away, and so is their attorney if they have one.
spec fn is_out_of_reach(id: Id, deal: Deal, occasion: Occasion) -> Bool {
  is_away(id, deal, occasion) and every attorney: Id {
    not is_attorney_for(attorney, id, deal) or is_away(attorney, deal, occasion)
  }
}

spec fn is_attorney_for(attorney: Id, id: Id, deal: Deal) -> Bool {
  deal.people.get(id) is some(person) and person.attorney_id() == attorney
}

// Each company on the path is a recorded signer of the one before it.
spec fn is_trail(path: [Id], deal: Deal) -> Bool {
  every at in 1..path.size {
    deal.companies.get(path[at - 1]) is some(company)
      and any record in company.signers { record.signer == path[at] }
  }
}

spec fn leads_to(from: Id, to: Id, deal: Deal) -> Bool {
  any path: List<Id> {
    is_trail(path, deal) and path.has(from) and path.last() == to
  }
}

spec fn Obstacle.is_true(self, id: Id, record: Authority, deal: Deal, occasion: Occasion) -> Bool {
  deal.companies.get(id) is some(company) and company.signers.has(record) and match self {
    :refused(refused) => is_true_of(refused, record, occasion)
    :loops => leads_to(record.signer, id, deal)
    :needs_second => is_authorized(record, occasion)
      and not cannot_sign(record.signer, deal, occasion)
      and not is_enough_alone(company, record, occasion)
      and cannot_sign(id, deal, occasion)
    :not_alone => not is_enough_alone(company, record, occasion)
    :away => is_out_of_reach(record.signer, deal, occasion)
    :stuck => deal.companies.has(record.signer) and cannot_sign(record.signer, deal, occasion)
  }
}

spec fn Reason.is_true(self, deal: Deal, occasion: Occasion) -> Bool {
  match self {
    :party_away(id) => is_out_of_reach(id, deal, occasion)
    :no_signers(id) => deal.companies.get(id) is some(company) and company.signers.is_empty()
    :record(id, record, obstacle) => obstacle.is_true(id, record, deal, occasion)
    :signed_for(id, attorney) => is_attorney_for(attorney, id, deal) and is_away(id, deal, occasion)
    :attorney_away(id, attorney) =>
      is_attorney_for(attorney, id, deal) and is_away(attorney, deal, occasion)
  }
}

table describe(obstacle: Obstacle) -> Str {
  :refused(:out_of_scope)  => "has no authority for this document"
  :refused(:out_of_term)   => "has no authority on the signing date"
  :refused(:over_limit)    => "has a limit below this document's value"
  :refused(:value_unknown) => "has a limit, and this document states no value"
  :loops                   => "is already in this chain, which loops"
  :needs_second            => "can sign, but a second signer is needed, with a different person"
  :not_alone               => "can't sign alone"
  :away                    => "is away on the signing date"
  :stuck                   => "has no way to sign"
}

fn Reason.line(self, deal: Deal) -> Text {
  match self {
    :party_away(id) => "{deal.name_of(id)} {describe(:away)}{attorney_too(id, deal)}"
    :no_signers(id) => "{deal.name_of(id)} has no recorded signer"
    :record(id, record, obstacle) => {
      signer = "{deal.name_of(record.signer)}, {record.title} of {deal.name_of(id)}"
      ending = if obstacle is :away { attorney_too(record.signer, deal) } else { "" }
      "{signer}, {describe(obstacle)}{ending}"
    }
    :signed_for(id, attorney) => "{deal.name_of(id)} {describe(:away)}, "
      + "and their attorney, {deal.name_of(attorney)}, can't give two signatures"
    :attorney_away(id, attorney) =>
      "{deal.name_of(attorney)}, attorney-in-fact for {deal.name_of(id)}, {describe(:away)}"
  }
}

// Ends the sentence about someone who's out of reach.
fn attorney_too(id: Id, deal: Deal) -> Text {
  attorney = deal.people[id].attorney_id() else return ""
  ", and so is their attorney, {deal.name_of(attorney)}"
}

// Lists what a reader of this reason could try mending.
fn Reason.cures(self, deal: Deal) -> List<Cure> {
  match self {
    :party_away(id) => absences(id, deal)
    :no_signers(_) => []
    :record(id, record, :away) => absences(record.signer, deal) + [:limits(id, record)]
    :record(id, record, _) => [:limits(id, record)]
    :signed_for(id, _) => [:absence(id)]
    :attorney_away(_, attorney) => [:absence(attorney)]
  }
}

fn absences(id: Id, deal: Deal) -> List<Cure> {
  attorney = deal.people[id].attorney_id() else return [:absence(id)]
  [:absence(id), :absence(attorney)]
}

// Returns a line for each record in the way.
pub fn explain(
  slot: Slot,
  returned: Returns,
  edit dead_ends: DeadEnds,
  given_up: GivenUp = Map(),
) -> List<Text> {
  proved require is_coherent(slot.deal) and dead_ends.are_true(slot.deal, slot.occasion)
  proved require is_known(slot.party, slot.deal)
    and cannot_sign(slot.party, slot.deal, slot.occasion)
  claim dead_ends.are_true(slot.deal, slot.occasion)
  claim not result.is_empty()

  var reasons =
    find_reasons(slot.deal, slot.occasion, slot.party, is_thorough: false, edit dead_ends)

  // Nobody can stand in on a block that has the sheet of someone who's away. So a record that
  // otherwise makes no difference may be all that keeps that block from releasing the page.
  if slot.has_sheet_from_someone_away(returned) {
    var named = reasons.flat_map(reason => reason.cures(slot.deal))
    for reason in find_reasons(
      slot.deal,
      slot.occasion,
      slot.party,
      is_thorough: true,
      edit dead_ends,
    ) {
      cures = reason.cures(slot.deal)
      if cures.any(
        cure => not named.has(cure) and slot.would_keep_block(cure, returned, given_up)
      ) {
        reasons.push(reason)
        named.extend(cures)
      }
    }
  }

  // No claim can say this of the sentences, so it's proved here, where they're still reasons.
  prove every reason in reasons { reason.is_true(slot.deal, slot.occasion) }
  reasons.map(reason => reason.line(slot.deal))
}

// A thorough explanation goes on to every company that the usable records lead to.
data Explanation { is_thorough: Bool, reasons: List<Reason> = [], companies_seen: Set<Id> = Set() }

fn find_reasons(
  deal: Deal,
  occasion: Occasion,
  party: Id,
  is_thorough: Bool,
  edit dead_ends: DeadEnds,
) -> List<Reason> {
  proved require is_coherent(deal) and dead_ends.are_true(deal, occasion)
  proved require is_known(party, deal) and cannot_sign(party, deal, occasion)
  claim dead_ends.are_true(deal, occasion)
  claim not result.is_empty() and every reason in result { reason.is_true(deal, occasion) }

  if deal.people.has(party) {
    proof only_absence_stops_a_person(party, deal, occasion)
    return [:party_away(party)]
  }

  var explanation = Explanation { is_thorough }
  explanation.add_company(deal, occasion, [party], is_stuck: true, edit dead_ends)
  explanation.reasons
}

// Explains the last company on the path, and then the companies below it that could make a
// difference.
fn Explanation.add_company(
  edit self,
  deal: Deal,
  occasion: Occasion,
  path: [Id],
  is_stuck: Bool,
  edit dead_ends: DeadEnds,
) {
  proved require is_coherent(deal) and dead_ends.are_true(deal, occasion)
  proved require ends_in_a_company(path, is_stuck, deal, occasion)
  proved require every reason in @reasons { reason.is_true(deal, occasion) }
  claim dead_ends.are_true(deal, occasion)
  claim every reason in @reasons { reason.is_true(deal, occasion) }
  claim if (is_stuck and (old @companies_seen).is_empty()) or not (old @reasons).is_empty() {
    not @reasons.is_empty()
  }

  id = path[path.size - 1]
  if not @companies_seen.add(id) { return }
  company = deal.companies[id]
  if company.signers.is_empty() { @reasons.push(:no_signers(id)) }

  var stuck = List<Id>(), able = List<Id>()
  for authority in company.signers {
    invariant every signer in stuck { ends_in_a_company(path + [signer], true, deal, occasion) }
    invariant every signer in able { is_trail(path + [signer], deal) }

    found = find_obstacle(deal, occasion, path, is_stuck, authority, edit dead_ends)
    if found is some(obstacle) { @reasons.push(:record(id, authority, obstacle)) }
    match found {
      some(:stuck) => stuck.push(authority.signer)
      none | some(:needs_second | :not_alone) => able.push_unique(authority.signer)
      some(:refused(_) | :loops | :away) => {}
    }
  }

  for signer in stuck {
    @add_company(deal, occasion, path + [signer], is_stuck: true, edit dead_ends)
  }

  // If two signers can each sign and their company still can't, they need the same person. Then
  // whatever keeps other people from stepping in for them is in the way too, however far down.
  if is_stuck and able.size < 2 and not @is_thorough { return }
  for signer in able {
    if deal.companies.has(signer) {
      @add_company(deal, occasion, path + [signer], is_stuck: false, edit dead_ends)
    } else if find_absence(deal, occasion, signer, @is_thorough) is some(reason) {
      @reasons.push_unique(reason)
    }
  }
}

// Finds an absence that may be in the way, although this person's line can be signed.
fn find_absence(deal: Deal, occasion: Occasion, id: Id, is_thorough: Bool) -> Reason? {
  claim if result is some(reason) { reason.is_true(deal, occasion) }

  person = deal.people[id]
  attorney = try person.attorney_id()
  if not is_available(person, occasion.date) { return :signed_for(id, attorney) }
  if is_thorough and not is_available(deal.people[attorney], occasion.date) {
    return :attorney_away(id, attorney)
  }

  none
}

spec fn ends_in_a_company(path: [Id], is_stuck: Bool, deal: Deal, occasion: Occasion) -> Bool {
  is_trail(path, deal)
    and path.last() is some(id)
    and deal.companies.has(id)
    and (not is_stuck or cannot_sign(id, deal, occasion))
}

// `authority` is a record of the last company on the path. Returns none if it's enough by itself.
fn find_obstacle(
  deal: Deal,
  occasion: Occasion,
  path: [Id],
  is_stuck: Bool,
  authority: Authority,
  edit dead_ends: DeadEnds,
) -> Obstacle? {
  proved require is_coherent(deal) and dead_ends.are_true(deal, occasion)
  proved require ends_in_a_company(path, is_stuck, deal, occasion)
  proved require deal.companies[path[path.size - 1]].signers.has(authority)
  claim dead_ends.are_true(deal, occasion)
  claim if is_stuck { result is not none }
  claim if result is some(obstacle) {
    obstacle.is_true(path[path.size - 1], authority, deal, occasion)
  }

  id = path[path.size - 1]
  signer = authority.signer
  if refusal(authority, occasion) is some(refused) { return :refused(refused) }
  chain = find_chain(deal, occasion, signer, edit dead_ends) else {
    proof only_absence_stops_a_person(signer, deal, occasion)
    return if path.has(signer) { :loops } else if deal.people.has(signer) { :away } else { :stuck }
  }

  if is_stuck {
    proof never_through_a_hold(chain, signer, id, deal, occasion)
    prove not is_sound(:alone(id, Frozen.of(Link { authority, chain })), id, deal, occasion)
    return :needs_second
  }

  if needs_second_signature(deal.companies[id], authority, occasion) { :not_alone } else { none }
}

proof fn only_absence_stops_a_person(id: Id, deal: Deal, occasion: Occasion) {
  require is_coherent(deal) and cannot_sign(id, deal, occasion)
  claim if deal.people.has(id) { is_out_of_reach(id, deal, occasion) }

  prove not is_sound(:person(id), id, deal, occasion)

  if deal.people.get(id) is some(person) and person.attorney_id() is some(attorney) {
    prove not is_sound(:by_attorney(id, attorney), id, deal, occasion)
  }
}

proof fn never_through_a_hold(chain: Chain, id: Id, held: Id, deal: Deal, occasion: Occasion) {
  require is_sound(chain, id, deal, occasion) and cannot_sign(held, deal, occasion)
  claim not involves(chain, held)

  match chain {
    :person(_) | :by_attorney(_, _) => {}
    :alone(_, link) => never_through_a_hold(link.chain, link.authority.signer, held, deal, occasion)
    :jointly(_, first, second) => {
      never_through_a_hold(first.chain, first.authority.signer, held, deal, occasion)
      never_through_a_hold(second.chain, second.authority.signer, held, deal, occasion)
    }
  }
}
