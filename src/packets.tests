import ./deal { Party }
import ./pages { all_pages }
import ./samples { deal_with, run_by, two_of }

test "a joint page goes to both signers, and a held page to nobody" {
  var deal =
    deal_with([("a", two_of(["ann", "bob"])), ("b", two_of(["cy", "zoe"])), ("c", run_by(["ann"]))])
  deal.documents["note"].parties.extend([
    Party { party: "b", roles: ["Holder"] },
    Party { party: "c", roles: ["Agent"] },
  ])
  expect collate(all_pages(deal)) == Map.of_pairs([("ann", [0, 2]), ("bob", [0])])
}
