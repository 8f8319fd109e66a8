import ./deal { Company, Period }
import ./samples {
  company_ids, company_with, deal_with, director, march, note, run_by, tangled_deal, two_of,
}

fn why_held(party: Id, companies: [(Id, Company)], occasion: Occasion = note()) -> Text {
  var dead_ends = DeadEnds.new()
  explain(deal_with(companies), occasion, party, edit dead_ends).join("\n")
}

test "a party who is away" {
  expect why_held("zoe", []) == "Zoe is away on the signing date"
}

test "each record says what it lacks" {
  a = company_with([
    Authority { ..director("ann"), may_sign: ["lease"] },
    Authority { ..director("bob"), term: Period { until: march(14) } },
    Authority { ..director("cy"), up_to: 999 },
    director("zoe"),
  ])

  expect why_held("a", [("a", a)]) == """
    Ann, Director of A LLC, has no authority for this document
    Bob, Director of A LLC, has no authority on the signing date
    Cy, Director of A LLC, has a limit below this document's value
    Zoe, Director of A LLC, is away on the signing date
    """
  expect why_held("a", [("a", a)], note(none)).lines()[2]
    == "Cy, Director of A LLC, has a limit, and this document states no value"
}

test "a loop is followed to where it closes" {
  expect why_held("a", [("a", run_by(["b"])), ("b", run_by(["a"]))]) == """
    B LLC, Director of A LLC, has nobody to sign for it
    A LLC, Director of B LLC, is already in this chain, which loops
    """
}

test "a dead end that's reached twice is explained once, and isn't called a loop" {
  expect why_held("a", [("a", run_by(["b", "c"])), ("b", run_by(["c"])), ("c", run_by([]))]) == """
    B LLC, Director of A LLC, has nobody to sign for it
    C LLC, Director of A LLC, has nobody to sign for it
    C LLC, Director of B LLC, has nobody to sign for it
    C LLC has no recorded signer
    """
}

test "two signatures that lead to the same person" {
  expect why_held("a", [("a", two_of(["ann", "b"])), ("b", run_by(["ann"]))]) == """
    Ann, Director of A LLC, can sign, but a second signer is needed, with a different person
    B LLC, Director of A LLC, can sign, but a second signer is needed, with a different person
    """
}

test "every hold is traced to a cause" (seed: u64) {
  deal = tangled_deal(seed)
  var dead_ends = DeadEnds.new()
  for party in company_ids {
    if find_chain(deal, note(), party, edit dead_ends) is not none { continue }
    lines = explain(deal, note(), party, edit dead_ends)
    expect lines.any(line => not line.ends_with("has nobody to sign for it"))
  }
}
