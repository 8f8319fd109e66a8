import random
import ./deal { Period }
import ./model { Model }
import ./samples {
  add_attorneys, company_ids, company_with, crowded_deal, deal_with, deal_with_attorney, director,
  march, note, run_by, tangled_deal, two_of,
}

fn sketch(chain: Chain) -> Text {
  match chain {
    :person(id) => id
    :by_attorney(id, attorney) => "{attorney} for {id}"
    :alone(id, link) => "{id} > {sketch(link.chain)}"
    :jointly(id, first, second) => "{id} > ({sketch(first.chain)} + {sketch(second.chain)})"
  }
}

// Sketches how `party` signs the note.
fn signing_in(deal: Deal, party: Id) -> Text {
  var dead_ends = DeadEnds.new()
  sketch(find_chain(deal, note(), party, edit dead_ends) else return "held")
}

fn signing(party: Id, companies: [(Id, Company)]) -> Text {
  signing_in(deal_with_attorney(companies), party)
}

test "people sign for themselves, unless they're away" {
  expect signing("ann", []) == "ann"
  expect signing("zoe", []) == "held"
}

test "a chain is followed down to the first signer who is available" {
  expect signing("a", [("a", run_by(["b", "cy"])), ("b", run_by(["zoe", "bob", "ann"]))])
    == "a > b > bob"
}

test "a limit counts at every link" {
  limited = Authority { ..director("b"), up_to: 999 }
  expect signing("a", [("a", company_with([limited])), ("b", run_by(["ann"]))]) == "held"
  expect signing("a", [("a", company_with([limited, director("bob")])), ("b", run_by(["ann"]))])
    == "a > bob"
}

test "a chain that loops or ends without a person isn't used" {
  expect signing("a", [("a", run_by(["a"]))]) == "held"
  expect signing("a", [("a", run_by(["b"])), ("b", run_by(["a"]))]) == "held"
  expect signing("a", [("a", run_by(["b"])), ("b", run_by([]))]) == "held"
  expect signing("a", [("a", run_by(["b", "ann"])), ("b", run_by(["a"]))]) == "a > ann"
}

test "a company that led back to one party can still sign as the next" {
  deal = deal_with([("a", run_by(["b", "ann"])), ("b", run_by(["a"]))])
  var dead_ends = DeadEnds.new()
  expect find_chain(deal, note(), "a", edit dead_ends).map(chain => sketch(chain)) == "a > ann"
  expect find_chain(deal, note(), "b", edit dead_ends).map(chain => sketch(chain)) == "b > a > ann"
}

test "forty companies that all sign for each other don't stall the search" {
  ids = List<Id>.filled_by(40, n => "c{n}")
  expect signing("c0", ids.map(id => (id, run_by(ids)))) == "held"
  expect signing("c0", ids.map(id => (id, two_of(ids + ["ann"])))) == "held"
}

test "two signatures come from the first two signers who can give them" {
  expect signing("a", [("a", two_of(["ann", "zoe", "bob", "cy"]))]) == "a > (ann + bob)"
  expect signing("a", [("a", two_of(["ann", "zoe"]))]) == "held"
}

test "one person can't give both, with two titles or through another company" {
  secretary = Authority { ..director("ann"), title: "Secretary" }
  expect signing("a", [("a", Company { ..two_of([]), signers: [director("ann"), secretary] })])
    == "held"
  expect signing("a", [("a", two_of(["ann", "b"])), ("b", run_by(["ann"]))]) == "held"
}

test "one company can't give both" {
  expect signing("a", [("a", two_of(["b", "b"])), ("b", two_of(["ann", "bob"]))]) == "held"
  expect signing("a", [("a", two_of(["b", "b"])), ("b", run_by(["ann", "bob"]))]) == "held"
}

test "whichever side has another signer gives way" {
  b = run_by(["ann", "bob"])
  expect signing("a", [("a", two_of(["ann", "b"])), ("b", b)]) == "a > (ann + b > bob)"
  expect signing("a", [("a", two_of(["b", "ann"])), ("b", b)]) == "a > (b > bob + ann)"
}

test "nested requirements each get their own people" {
  a = two_of(["b", "ann"])
  expect signing("a", [("a", a), ("b", two_of(["ann", "bob", "cy"]))])
    == "a > (b > (bob + cy) + ann)"
  expect signing("a", [("a", a), ("b", two_of(["ann", "bob"]))]) == "held"
}

test "one manager can act for both signers, by two of its officers" {
  companies: [(Id, Company)] = [
    ("a", two_of(["b", "c"])),
    ("b", run_by(["m"])),
    ("c", run_by(["m"])),
    ("m", run_by(["ann", "bob"])),
  ]
  expect signing("a", companies) == "a > (b > m > ann + c > m > bob)"
}

test "a joint signer waits for another, and a sole signer doesn't" {
  ann = Authority { ..director("ann"), jointly: true }
  bob = Authority { ..director("bob"), jointly: true }
  expect signing("a", [("a", company_with([ann]))]) == "held"
  expect signing("a", [("a", company_with([ann, bob, director("cy")]))]) == "a > (ann + bob)"
  expect signing("a", [("a", company_with([ann, director("cy"), bob]))]) == "a > cy"
}

test "an attorney signs in the absent person's place, as a party or for a company" {
  expect signing("xan", []) == "cy for xan"
  expect signing("a", [("a", run_by(["xan", "ann"]))]) == "a > cy for xan"
  expect signing("a", [("a", two_of(["xan", "ann", "bob"]))]) == "a > (cy for xan + ann)"
}

test "an attorney has the absent person's authority, and none of their own" {
  var a = run_by(["xan", "cy"])
  match each(0..4) {
    0 => a.signers[0].may_sign = ["lease"]
    1 => a.signers[0].up_to = 999.99
    2 => a.signers[0].term = Period { until: march(14) }
    else => a.signers[0].jointly = true
  }

  expect signing("a", [("a", a)]) == "a > cy"

  a.signers.reverse()
  a.signers[0].up_to = 1
  expect signing("a", [("a", a)]) == "held"
}

test "someone who isn't away signs for themselves, and their attorney is no second signer" {
  var deal = deal_with_attorney([("a", two_of(["xan", "b"])), ("b", run_by(["xan"]))])
  deal.people["xan"].away = []
  expect signing_in(deal, "xan") == "xan" and signing_in(deal, "a") == "held"
}

test "an attorney who's away can't act, and their own attorney doesn't step in" {
  var deal = deal_with_attorney([("a", run_by(["xan", "bob"]))])
  deal.people["cy"] = Person { name: "Cy", away: [Period {}], attorney: "ann" }
  expect signing_in(deal, "xan") == "held" and signing_in(deal, "a") == "a > bob"
}

test "an attorney can't give both of two signatures" {
  other: Id = each("cy", "yul")
  expect signing("a", [("a", two_of(["xan", other]))]) == "held"
  expect signing("a", [("a", two_of(["xan", other, "ann"]))]) == "a > (cy for xan + ann)"
  expect signing("a", [("a", two_of(["b", other])), ("b", run_by(["xan", "bob"]))])
    .starts_with("a > (b > bob + cy")
}

test "a party is held up only if a search of every possibility finds no way to sign" (seed: u64) {
  deal = tangled_deal(seed)
  var dead_ends = DeadEnds.new()
  for party in company_ids {
    groups = Model { deal, document: "note" }.ways(party).map(way => way.people)
    match find_chain(deal, note(), party, edit dead_ends) {
      some(found) => expect groups.has(found.people().sorted())
      none => expect groups.is_empty()
    }
  }
}

test "a signer that gave way goes back to its first choice if the other side no longer needs them" {
  companies: [(Id, Company)] = [
    ("a", two_of(["b", "c"])),
    ("b", run_by(["d", "cy"])),
    ("c", run_by(["ann", "bob"])),
    ("d", two_of(["ann", "bob"])),
  ]
  expect signing("a", companies) == "a > (b > cy + c > ann)"
}

test "where people are contested, each side still signs in the way that the model prefers" (
  seed: u64,
) {
  var rng = random.new(seed)
  for round in 0..20 {
    var deal = crowded_deal(edit rng)
    if round >= 10 { add_attorneys(edit deal, edit rng) }
    var dead_ends = DeadEnds.new()
    preferred = Model { deal, document: "note" }.ways("a").first().map(way => sketch(way.chain))
    expect find_chain(deal, note(), "a", edit dead_ends).map(chain => sketch(chain)) == preferred
  }
}
