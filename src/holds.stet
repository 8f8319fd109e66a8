// Explains why a party can't sign, so that the legal team knows which record to look at.
import ./authority {
  Occasion, Refusal, is_authorized, is_enough_alone, is_present, is_true_of, is_available,
  needs_second_signature, refusal,
}
import ./chain { Chain, Link, cannot_sign, involves, is_sound }
import ./deal { Authority, Deal, Id, is_coherent, is_known }
import ./kept { GivenUp, Slot }
import ./cure { Cure }
import ./returns { Returns }
import ./search { DeadEnds, find_chain }

type Reason =
  | party_away(Id)
  | no_signers(company: Id)
  | record(company: Id, Authority, Obstacle)
  | signed_for(person: Id, attorney: Id)     // The attorney may be needed on another line.
  | attorney_away(person: Id, attorney: Id)  // A signed block may lack just this line.

// What keeps one of a company's records from being enough.
type Obstacle =
  | refused(Refusal)
  | loops
  | needs_second  // No second signer can be found, so the company is stuck.
  | not_alone     // The company can sign, but this signer would take a second person.
  | away
  | stuck

spec fn is_away(id: Id, deal: Deal, occasion: Occasion) -> Bool {
  deal.people.get(id) is some(person) and not is_present(person, occasion.date)
}

// The person is away, and so is their attorney if they have one.
spec fn is_out_of_reach(id: Id, deal: Deal, occasion: Occasion) -> Bool {
  is_away(id, deal, occasion) and every attorney: Id {
    not is_attorney_for(attorney, id, deal) or is_away(attorney, deal, occasion)
  }
}

spec fn is_attorney_for(attorney: Id, id: Id, deal: Deal) -> Bool {
  deal.people.get(id) is some(person) and person.attorney_id() == attorney
}

// Each company on the path is a recorded signer of the one before it.
spec fn is_trail(path: [Id], deal: Deal) -> Bool {
  every at in 1..path.size {
    deal.companies.get(path[at - 1]) is some(company)
      and any record in company.signers { record.signer == path[at] }
  }
}

spec fn leads_to(from: Id, to: Id, deal: Deal) -> Bool {
  any path: List<Id> {
    is_trail(path, deal) and path.has(from) and path.last() == to
  }
}

spec fn Obstacle.is_true(self, id: Id, record: Authority, deal: Deal, occasion: Occasion) -> Bool {
  deal.companies.get(id) is some(company) and company.signers.has(record) and match self {
    :refused(refused) => is_true_of(refused, record, occasion)
    :loops => leads_to(record.signer, id, deal)
    :needs_second => is_authorized(record, occasion)
      and not cannot_sign(record.signer, deal, occasion)
      and not is_enough_alone(company, record, occasion)
      and cannot_sign(id, deal, occasion)
    :not_alone => not is_enough_alone(company, record, occasion)
    :away => is_out_of_reach(record.signer, deal, occasion)
    :stuck => deal.companies.has(record.signer) and cannot_sign(record.signer, deal, occasion)
  }
}

spec fn Reason.is_true(self, deal: Deal, occasion: Occasion) -> Bool {
  match self {
    :party_away(id) => is_out_of_reach(id, deal, occasion)
    :no_signers(id) => deal.companies.get(id) is some(company) and company.signers.is_empty()
    :record(id, record, obstacle) => obstacle.is_true(id, record, deal, occasion)
    :signed_for(id, attorney) => is_attorney_for(attorney, id, deal) and is_away(id, deal, occasion)
    :attorney_away(id, attorney) =>
      is_attorney_for(attorney, id, deal) and is_away(attorney, deal, occasion)
  }
}

table describe(obstacle: Obstacle) -> Str {
  :refused(:out_of_scope)  => "has no authority for this document"
  :refused(:out_of_term)   => "has no authority on the signing date"
  :refused(:over_limit)    => "has a limit below this document's value"
  :refused(:value_unknown) => "has a limit, and this document states no value"
  :loops                   => "is already in this chain, which loops"
  :needs_second            => "can sign, but a second signer is needed, with a different person"
  :not_alone               => "can't sign alone"
  :away                    => "is away on the signing date"
  :stuck                   => "has no way to sign"
}

fn Reason.line(self, deal: Deal) -> Text {
  match self {
    :party_away(id) => "{deal.name_of(id)} {describe(:away)}{attorney_too(id, deal)}"
    :no_signers(id) => "{deal.name_of(id)} has no recorded signer"
    :record(id, record, obstacle) => {
      signer = "{deal.name_of(record.signer)}, {record.title} of {deal.name_of(id)}"
      ending = if obstacle is :away { attorney_too(record.signer, deal) } else { "" }
      "{signer}, {describe(obstacle)}{ending}"
    }
    :signed_for(id, attorney) => "{deal.name_of(id)} {describe(:away)}, "
      + "and their attorney, {deal.name_of(attorney)}, can't give two signatures"
    :attorney_away(id, attorney) =>
      "{deal.name_of(attorney)}, attorney-in-fact for {deal.name_of(id)}, {describe(:away)}"
  }
}

// Ends the sentence about someone who's out of reach.
fn attorney_too(id: Id, deal: Deal) -> Text {
  attorney = deal.people[id].attorney_id() else return ""
  ", and so is their attorney, {deal.name_of(attorney)}"
}

// Lists what a reader of this reason could try mending.
fn Reason.cures(self, deal: Deal) -> List<Cure> {
  match self {
    :party_away(id) => absences(id, deal)
    :no_signers(_) => []
    :record(id, record, :away) => absences(record.signer, deal) + [:limits(id, record)]
    :record(id, record, _) => [:limits(id, record)]
    :signed_for(id, _) => [:absence(id)]
    :attorney_away(_, attorney) => [:absence(attorney)]
  }
}

fn absences(id: Id, deal: Deal) -> List<Cure> {
  attorney = deal.people[id].attorney_id() else return [:absence(id)]
  [:absence(id), :absence(attorney)]
}

// Returns a line for each record in the way.
pub fn explain(
  slot: Slot,
  returned: Returns,
  edit dead_ends: DeadEnds,
  given_up: GivenUp = Map(),
) -> List<Text> {
  proved require is_coherent(slot.deal) and dead_ends.are_true(slot.deal, slot.occasion)
  proved require is_known(slot.party, slot.deal)
    and cannot_sign(slot.party, slot.deal, slot.occasion)
  claim dead_ends.are_true(slot.deal, slot.occasion)
  claim not result.is_empty()

  reasons = find_reasons(slot, returned, given_up, edit dead_ends)

  // No claim can say this of the sentences, so it's proved here, where they're still reasons.
  prove every reason in reasons { reason.is_true(slot.deal, slot.occasion) }
  reasons.map(reason => reason.line(slot.deal))
}

fn find_reasons(
  slot: Slot,
  returned: Returns,
  given_up: GivenUp,
  edit dead_ends: DeadEnds,
) -> List<Reason> {
  proved require is_coherent(slot.deal) and dead_ends.are_true(slot.deal, slot.occasion)
  proved require is_known(slot.party, slot.deal)
    and cannot_sign(slot.party, slot.deal, slot.occasion)
  claim dead_ends.are_true(slot.deal, slot.occasion)
  claim not result.is_empty()
    and every reason in result { reason.is_true(slot.deal, slot.occasion) }

  if slot.deal.people.has(slot.party) {
    proof only_absence_stops_a_person(slot.party, slot.deal, slot.occasion)
    return [:party_away(slot.party)]
  }

  var walk = Walk {
    deal: slot.deal,
    occasion: slot.occasion,
    dead_ends: replace(edit dead_ends, DeadEnds.new()),
  }

  party = Stop { path: [slot.party], is_stuck: true }
  walk.add_causes(party)
  var reasons = walk.restart()

  // Nobody can stand in on a block that has the sheet of someone who's away. So a record that
  // otherwise makes no difference may be all that keeps that block from releasing the page.
  if slot.has_sheet_from_someone_away(returned) {
    walk.add_every_obstacle(party)
    reasons.append(with_new_cures(walk.reasons, reasons, slot, returned, given_up))
  }

  dead_ends = take walk.dead_ends
  reasons
}

// Picks the obstacles with a cure that would let the page keep a signed block, unless one of the
// causes or an earlier pick names that cure.
fn with_new_cures(
  obstacles: [Reason],
  causes: [Reason],
  slot: Slot,
  returned: Returns,
  given_up: GivenUp,
) -> List<Reason> {
  claim every reason in result { obstacles.has(reason) }

  var named = causes.flat_map(reason => reason.cures(slot.deal)), picked = List<Reason>()
  for reason in obstacles {
    cures = reason.cures(slot.deal)
    if cures.any(cure => not named.has(cure) and slot.would_keep_block(cure, returned, given_up)) {
      picked.push(reason)
      named.extend(cures)
    }
  }

  picked
}

// Goes down the records from a party that's held up, and visits each company once.
type Walk {
  deal: read Deal,
  occasion: read Occasion,
  dead_ends: DeadEnds,
  reasons: List<Reason> = [],
  companies_seen: Set<Id> = Set(),
}
  claim is_coherent(@deal) and @dead_ends.are_true(@deal, @occasion)
  claim every reason in @reasons { reason.is_true(@deal, @occasion) }

// A company that a walk has reached, which is the last on the path from the party. It's stuck if it
// has no way to sign.
data Stop { path: List<Id>, is_stuck: Bool }

fn Stop.company(self) -> read Id { @path[@path.size - 1] }

fn Stop.below(self, signer: Id, is_stuck: Bool) -> Stop {
  Stop { path: @path + [signer], is_stuck }
}

spec fn Walk.ends_in_a_company(self, path: [Id], is_stuck: Bool) -> Bool {
  is_trail(path, @deal)
    and path.last() is some(id)
    and @deal.companies.has(id)
    and (not is_stuck or cannot_sign(id, @deal, @occasion))
}

// The signers whose records cover the occasion: the companies that have no way to sign, and the
// people and companies that have one.
data Signers { stuck: List<Id> = [], able: List<Id> = [] }

// Returns the reasons so far, and forgets them and the companies that it has seen.
fn Walk.restart(edit self) -> List<Reason> {
  @companies_seen.clear()
  replace(edit @reasons, [])
}

// The walk for every hold. It adds the obstacles in this company's records, and in those of its
// stuck signers. It only goes on to signers who can sign if two of them need the same person.
fn Walk.add_causes(edit self, stop: Stop) {
  proved require @ends_in_a_company(stop.path, stop.is_stuck)
  claim if (stop.is_stuck and (old @companies_seen).is_empty()) or not (old @reasons).is_empty() {
    not @reasons.is_empty()
  }

  signers = @add_records(stop)
  for signer in signers.stuck { @add_causes(stop.below(signer, is_stuck: true)) }

  // If two signers can each sign and their company still can't, they need the same person. Then
  // whatever keeps other people from stepping in for them is in the way too, however far down.
  if stop.is_stuck and signers.able.size < 2 { return }
  for signer in signers.able {
    if @deal.companies.has(signer) {
      @add_causes(stop.below(signer, is_stuck: false))
    } else if @own_absence(signer) is some(reason) {
      @reasons.push_unique(reason)
    }
  }
}

// The walk for a page that may have a signed block. It adds the obstacles in every company that its
// signers lead to, and each absence of a signer or an attorney, whether or not they matter.
fn Walk.add_every_obstacle(edit self, stop: Stop) {
  proved require @ends_in_a_company(stop.path, stop.is_stuck)

  signers = @add_records(stop)
  for signer in signers.stuck { @add_every_obstacle(stop.below(signer, is_stuck: true)) }
  for signer in signers.able {
    if @deal.companies.has(signer) {
      @add_every_obstacle(stop.below(signer, is_stuck: false))
    } else if (@own_absence(signer) else @attorney_absence(signer)) is some(reason) {
      @reasons.push_unique(reason)
    }
  }
}

// Adds the obstacle in each of the company's own records, and returns the signers that a walk could
// go on to. For a company that has been seen already, it adds nothing and returns nobody.
fn Walk.add_records(edit self, stop: Stop) -> Signers {
  proved require @ends_in_a_company(stop.path, stop.is_stuck)
  claim if (stop.is_stuck and (old @companies_seen).is_empty()) or not (old @reasons).is_empty() {
    not @reasons.is_empty()
  }

  claim every signer in result.stuck { @ends_in_a_company(stop.path + [signer], true) }
  claim every signer in result.able { is_trail(stop.path + [signer], @deal) }

  id = stop.company()
  var signers = Signers {}
  if not @companies_seen.add(id) { return signers }
  company = @deal.companies[id]
  if company.signers.is_empty() { @reasons.push(:no_signers(id)) }
  for authority in company.signers {
    found = @find_obstacle(stop, authority)
    if found is some(obstacle) { @reasons.push(:record(id, authority, obstacle)) }
    match found {
      some(:stuck) => signers.stuck.push(authority.signer)
      none | some(:needs_second | :not_alone) => signers.able.push_unique(authority.signer)
      some(:refused(_) | :loops | :away) => {}
    }
  }

  signers
}

// `authority` is one of the company's records. Returns none if it's enough by itself.
fn Walk.find_obstacle(edit self, stop: Stop, authority: Authority) -> Obstacle? {
  proved require @ends_in_a_company(stop.path, stop.is_stuck)
  proved require @deal.companies[stop.company()].signers.has(authority)
  claim if stop.is_stuck { result is not none }
  claim if result is some(obstacle) {
    obstacle.is_true(stop.company(), authority, @deal, @occasion)
  }

  id = stop.company()
  signer = authority.signer
  if refusal(authority, @occasion) is some(refused) { return :refused(refused) }
  chain = find_chain(@deal, @occasion, signer, edit @dead_ends) else {
    proof only_absence_stops_a_person(signer, @deal, @occasion)
    return if stop.path.has(signer) {
      :loops
    } else if @deal.people.has(signer) {
      :away
    } else {
      :stuck
    }
  }

  if stop.is_stuck {
    proof never_through_a_hold(chain, signer, id, @deal, @occasion)
    prove not is_sound(:alone(id, Frozen.of(Link { authority, chain })), id, @deal, @occasion)
    return :needs_second
  }

  if needs_second_signature(@deal.companies[id], authority, @occasion) { :not_alone } else { none }
}

// The person is away, and their attorney signs for them.
fn Walk.own_absence(self, id: Id) -> Reason? {
  claim if result is some(reason) { reason.is_true(@deal, @occasion) }

  person = @deal.people[id]
  attorney = try person.attorney_id()
  if is_available(person, @occasion.date) { none } else { :signed_for(id, attorney) }
}

// The person's attorney is away.
fn Walk.attorney_absence(self, id: Id) -> Reason? {
  claim if result is some(reason) { reason.is_true(@deal, @occasion) }

  attorney = try @deal.people[id].attorney_id()
  if is_available(@deal.people[attorney], @occasion.date) {
    none
  } else {
    :attorney_away(id, attorney)
  }
}

proof fn only_absence_stops_a_person(id: Id, deal: Deal, occasion: Occasion) {
  require is_coherent(deal) and cannot_sign(id, deal, occasion)
  claim if deal.people.has(id) { is_out_of_reach(id, deal, occasion) }

  prove not is_sound(:person(id), id, deal, occasion)

  if deal.people.get(id) is some(person) and person.attorney_id() is some(attorney) {
    prove not is_sound(:by_attorney(id, attorney), id, deal, occasion)
  }
}

proof fn never_through_a_hold(chain: Chain, id: Id, held: Id, deal: Deal, occasion: Occasion) {
  require is_sound(chain, id, deal, occasion) and cannot_sign(held, deal, occasion)
  claim not involves(chain, held)

  match chain {
    :person(_) | :by_attorney(_, _) => {}
    :alone(_, link) => never_through_a_hold(link.chain, link.authority.signer, held, deal, occasion)
    :jointly(_, first, second) => {
      never_through_a_hold(first.chain, first.authority.signer, held, deal, occasion)
      never_through_a_hold(second.chain, second.authority.signer, held, deal, occasion)
    }
  }
}
