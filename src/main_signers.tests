// Who signs each page and in what words, as `check` and `show` print it.
import server/scenarios { CommandResult, run_command }
import ./deal { Person }
import ./main { harbor_deal, held_deal, with_deal }

test "check lists who signs each page" with scenarios {
  with_deal(harbor_deal(), () => {
    expect run_command("check deal.json") == CommandResult {
      stdout: """
        Project Harbor, to be signed on 2027-03-01

        Share Purchase Agreement
          Harbor Holdings LP, as Buyer: Ann Lee
          Dana Ruiz, as Seller and Sellers' Representative: Dana Ruiz
          Ruiz & Daughters Boatworks LLC, as the Company: Dana Ruiz

        Credit Agreement
          Harbor Holdings LP, as Borrower and Pledgor: Ann Lee
          Ruiz & Daughters Boatworks LLC, as Guarantor: Dana Ruiz
          Northgate Bank plc, as Lender, Administrative Agent and Collateral Agent: Émile Roux and Farah Khan

        Consulting Agreement
          Harbor Holdings LP, as Client: Chidi Okafor
          Dana Ruiz, as Consultant: Dana Ruiz

        8 pages: 8 ready, 0 held up.

        """,
    }
  })
}

test "check explains a hold, and exits with 1" with scenarios {
  with_deal(held_deal(), () => {
    checked = run_command("check deal.json")
    expect checked.exit_code == 1 and checked.stdout.ends_with("8 pages: 7 ready, 1 held up.\n")
    expect checked.stdout.contains("""
      Collateral Agent: HELD UP
          - Émile Roux, Director of Northgate Bank plc, can sign, but a second signer is needed, with a different person.
          - Farah Khan, Director of Northgate Bank plc, has no authority on the signing date.
      """)
  })
}

test "show prints a document's pages, with the nested wording under each line" with scenarios {
  with_deal(harbor_deal(), () => {
    expect run_command("show deal.json consulting") == CommandResult {
      stdout: """
        Harbor Holdings LP,
        a Delaware limited partnership,
        as Client


        By: ____________________________________
            Chidi Okafor,
              as Vice President of Harbor Capital, Inc.,
                acting as Managing Member of Harbor GP LLC, a Delaware limited liability company,
                  acting as General Partner of Harbor Holdings LP

        [Signature Page to Consulting Agreement]
        Ref. consulting/holdings/16eabb9c

        ========================================================================

        Dana Ruiz,
        an individual,
        as Consultant


        ____________________________________
        Dana Ruiz

        [Signature Page to Consulting Agreement]
        Ref. consulting/dana/2067fdeb

        """,
    }

    expect run_command("show deal.json").stdout.count("[Signature Page to") == 8
    expect run_command("show deal.json lease") == CommandResult {
      exit_code: 2,
      stderr: "packets: deal.json: no document has the id \"lease\"\n",
    }
  })
}

test "show prints no signature line for a page that's held up" with scenarios {
  with_deal(held_deal(), () => {
    shown = run_command("show deal.json credit")
    expect shown.exit_code == 1 and not shown.stdout.contains("Émile")
    expect shown.stdout.ends_with("HELD UP: the page for Northgate Bank plc to Credit Agreement\n")
    expect run_command("show deal.json spa").exit_code == 0
  })
}

test "namesakes with their own descriptions are printed as they were typed" with scenarios {
  var deal = harbor_deal()
  deal.people["emile"] = Person { name: "Émile Roy", description: "of Lyon" }
  deal.people["farah"] = Person { name: "Emile Roy", description: "of Leeds" }
  with_deal(deal, () => {
    checked = run_command("check deal.json")
    expect checked.exit_code == 0 and checked.stdout.contains("Agent: Émile Roy and Emile Roy\n")
  })
}
