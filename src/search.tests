import ./deal { Authority }
import ./samples { company_with, deal_with, director, note, run_by }

fn sketch(chain: Chain) -> Text {
  match chain {
    :person(id) => id
    :alone(id, link) => "{id} > {sketch(link.chain)}"
  }
}

// Sketches how `party` signs the note.
fn signing(party: Id, companies: [(Id, Company)]) -> Text {
  var dead_ends = DeadEnds.new()
  sketch(find_chain(deal_with(companies), note(), party, edit dead_ends) else return "held")
}

test "people sign for themselves, unless they're away" {
  expect signing("ann", []) == "ann"
  expect signing("zoe", []) == "held"
}

test "a chain is followed down to the first signer who is available" {
  expect signing("a", [("a", run_by(["b", "cy"])), ("b", run_by(["zoe", "bob", "ann"]))])
    == "a > b > bob"
}

test "a limit counts at every link" {
  limited = Authority { ..director("b"), up_to: 999 }
  expect signing("a", [("a", company_with([limited])), ("b", run_by(["ann"]))]) == "held"
  expect signing("a", [("a", company_with([limited, director("bob")])), ("b", run_by(["ann"]))])
    == "a > bob"
}

test "a chain that loops or ends without a person isn't used" {
  expect signing("a", [("a", run_by(["a"]))]) == "held"
  expect signing("a", [("a", run_by(["b"])), ("b", run_by(["a"]))]) == "held"
  expect signing("a", [("a", run_by(["b"])), ("b", run_by([]))]) == "held"
  expect signing("a", [("a", run_by(["b", "ann"])), ("b", run_by(["a"]))]) == "a > ann"
}

test "a company that led back to one party can still sign as the next" {
  deal = deal_with([("a", run_by(["b", "ann"])), ("b", run_by(["a"]))])
  var dead_ends = DeadEnds.new()
  expect find_chain(deal, note(), "a", edit dead_ends).map(chain => sketch(chain)) == "a > ann"
  expect find_chain(deal, note(), "b", edit dead_ends).map(chain => sketch(chain)) == "b > a > ann"
}

test "forty companies that all sign for each other don't stall the search" {
  ids = List<Id>.filled_by(40, n => "c{n}")
  expect signing("c0", ids.map(id => (id, run_by(ids)))) == "held"
}
