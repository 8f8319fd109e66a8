// Who signs each page and in what words, as `check` and `show` print it.
import server/scenarios { CommandResult, run_command }
import ./deal { Authority, Person, TwoSignatureRule }
import ./main { elm_deal, finance_document, harbor_deal, held_deal, with_deal }
import ./samples { company_with, director, run_by }

test "check lists who signs each page" with scenarios {
  with_deal(harbor_deal(), () => {
    expect run_command("check deal.json") == CommandResult {
      stdout: """
        Project Harbor, to be signed on 2027-03-01

        Share Purchase Agreement
          Harbor Holdings LP, as Buyer: Ann Lee
          Dana Ruiz, as Seller and Sellers' Representative: Dana Ruiz
          Ruiz & Daughters Boatworks LLC, as the Company: Dana Ruiz

        Credit Agreement
          Harbor Holdings LP, as Borrower and Pledgor: Ann Lee
          Ruiz & Daughters Boatworks LLC, as Guarantor: Dana Ruiz
          Northgate Bank plc, as Lender, Administrative Agent and Collateral Agent: Émile Roux and Farah Khan

        Consulting Agreement
          Harbor Holdings LP, as Client: Chidi Okafor
          Dana Ruiz, as Consultant: Dana Ruiz

        8 pages: 8 ready, 0 held up.

        """,
    }
  })
}

test "check explains a hold, and exits with 1" with scenarios {
  with_deal(held_deal(), () => {
    checked = run_command("check deal.json")
    expect checked.exit_code == 1 and checked.stdout.ends_with("8 pages: 7 ready, 1 held up.\n")
    expect checked.stdout.contains("""
      Collateral Agent: HELD UP
          - Émile Roux, Director of Northgate Bank plc, can sign, but a second signer is needed, with a different person.
          - Farah Khan, Director of Northgate Bank plc, has no authority on the signing date.
      """)
  })
}

test "a loop or a company with no signer holds up only the pages with no other way" with scenarios {
  var deal = elm_deal([
    ("ash", "Ash LP", company_with([Authority { ..director("birch"), title: "General Partner" }])),
    ("birch", "Birch LLC", company_with([Authority { ..director("ash"), title: "Member" }])),
    ("cedar", "Cedar Ltd", run_by([])),
    ("oak", "Oak Ltd", run_by(["ash", "ann"])),
  ])

  deal.documents["loan"] = finance_document("Loan Agreement", [
    ("ash", "Borrower"),
    ("cedar", "Guarantor"),
    ("oak", "Lender"),
  ])
  with_deal(deal, () => {
    expect run_command("check deal.json") == CommandResult {
      exit_code: 1,
      stdout: """
        Project Elm, to be signed on 2027-03-01

        Loan Agreement
          Ash LP, as Borrower: HELD UP
            - Birch LLC, General Partner of Ash LP, has no way to sign.
            - Ash LP, Member of Birch LLC, is already in this chain, which loops.
          Cedar Ltd, as Guarantor: HELD UP
            - Cedar Ltd has no recorded signer.
          Oak Ltd, as Lender: Ann Lee

        3 pages: 1 ready, 2 held up.

        """,
    }
  })
}

test "a document with no value is over every limit and every threshold" with scenarios {
  var deal =
    elm_deal([("ash", "Ash Ltd", run_by(["cy"])), ("oak", "Oak Ltd", run_by(["ann", "bo"]))])
  deal.companies["ash"].signers[0].up_to = 1000
  deal.companies["oak"].two_signatures = [TwoSignatureRule { scope: ["finance"], above: 1000 }]
  deal.documents["note"] =
    finance_document("Promissory Note", [("ash", "Maker"), ("oak", "Holder")])
  deal.documents["note"].value = 1000
  deal.documents["pledge"] =
    finance_document("Pledge Agreement", [("ash", "Pledgor"), ("oak", "Pledgee")])
  with_deal(deal, () => {
    expect run_command("check deal.json") == CommandResult {
      exit_code: 1,
      stdout: """
        Project Elm, to be signed on 2027-03-01

        Promissory Note
          Ash Ltd, as Maker: Cy Park
          Oak Ltd, as Holder: Ann Lee

        Pledge Agreement
          Ash Ltd, as Pledgor: HELD UP
            - Cy Park, Director of Ash Ltd, has a limit, and this document states no value.
          Oak Ltd, as Pledgee: Ann Lee and Bo Marsh

        4 pages: 3 ready, 1 held up.

        """,
    }
  })
}

test "show prints a document's pages, with the nested wording under each line" with scenarios {
  with_deal(harbor_deal(), () => {
    expect run_command("show deal.json consulting") == CommandResult {
      stdout: """
        Harbor Holdings LP,
        a Delaware limited partnership,
        as Client


        By: ____________________________________
            Chidi Okafor,
              as Vice President of Harbor Capital, Inc.,
                acting as Managing Member of Harbor GP LLC, a Delaware limited liability company,
                  acting as General Partner of Harbor Holdings LP

        [Signature Page to Consulting Agreement]
        Ref. consulting/holdings/16eabb9c

        ========================================================================

        Dana Ruiz,
        an individual,
        as Consultant


        ____________________________________
        Dana Ruiz

        [Signature Page to Consulting Agreement]
        Ref. consulting/dana/2067fdeb

        """,
    }

    expect run_command("show deal.json").stdout.count("[Signature Page to") == 8
    expect run_command("show deal.json lease") == CommandResult {
      exit_code: 2,
      stderr: "packets: deal.json: no document has the id \"lease\"\n",
    }
  })
}

test "show gives a party one block for all of its roles, and a line for each signer"
    with scenarios {
  with_deal(harbor_deal(), () => {
    expect run_command("show deal.json credit") == CommandResult {
      stdout: """
        Harbor Holdings LP,
        a Delaware limited partnership,
        as Borrower and Pledgor


        By: ____________________________________
            Ann Lee,
              as Treasurer of Harbor Capital, Inc.,
                acting as Managing Member of Harbor GP LLC, a Delaware limited liability company,
                  acting as General Partner of Harbor Holdings LP

        [Signature Page to Credit Agreement]
        Ref. credit/holdings/e55cd2d0

        ========================================================================

        Ruiz & Daughters Boatworks LLC,
        as Guarantor


        By: ____________________________________
            Dana Ruiz,
              as Manager of Ruiz & Daughters Boatworks LLC

        [Signature Page to Credit Agreement]
        Ref. credit/works/919b87d2

        ========================================================================

        Northgate Bank plc,
        as Lender, Administrative Agent and Collateral Agent


        By: ____________________________________
            Émile Roux,
              as Director of Northgate Bank plc


        By: ____________________________________
            Farah Khan,
              as Director of Northgate Bank plc

        [Signature Page to Credit Agreement]
        Ref. credit/bank/8e532b0b

        """,
    }
  })
}

test "show prints no signature line for a page that's held up" with scenarios {
  with_deal(held_deal(), () => {
    shown = run_command("show deal.json credit")
    expect shown.exit_code == 1 and not shown.stdout.contains("Émile")
    expect shown.stdout.ends_with("HELD UP: the page for Northgate Bank plc to Credit Agreement\n")
    expect run_command("show deal.json spa").exit_code == 0
  })
}

test "namesakes with their own descriptions are printed as they were typed" with scenarios {
  var deal = harbor_deal()
  deal.people["emile"] = Person { name: "Émile Roy", description: "of Lyon" }
  deal.people["farah"] = Person { name: "Emile Roy", description: "of Leeds" }
  with_deal(deal, () => {
    checked = run_command("check deal.json")
    expect checked.exit_code == 0 and checked.stdout.contains("Agent: Émile Roy and Emile Roy\n")
  })
}
