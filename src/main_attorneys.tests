// Attorneys, through each command: when they sign, and when their sheets count.
import server/scenarios { CommandResult, run_command }
import ./deal { Period }
import ./main { attorney_deal, signed_on, with_deal }
import ./samples { march }

test "an attorney signs for those who are away, up to their limits" with scenarios {
  with_deal(attorney_deal(), () => {
    expect run_command("check deal.json") == CommandResult {
      stdout: """
        Project Quay, to be signed on 2027-03-01

        Loan Agreement
          Quay Fund LP, as Borrower: Ann Lee

        Promissory Note
          Quay Fund LP, as Maker: Cy Park

        Advisory Agreement
          Quay Fund LP, as Client: Cy Park
          Dana Ruiz, as Adviser: Cy Park

        4 pages: 4 ready, 0 held up.

        """,
    }
  })
}

test "an attorney's line names the absent person, without a description" with scenarios {
  with_deal(attorney_deal(), () => {
    expect run_command("show deal.json advice") == CommandResult {
      stdout: """
        Quay Fund LP,
        as Client


        By: ____________________________________
            Cy Park,
              as attorney-in-fact for Bo Marsh,
                acting as President of Quay GP LLC,
                  acting as General Partner of Quay Fund LP

        [Signature Page to Advisory Agreement]
        Ref. advice/fund/c1942cad

        ========================================================================

        Dana Ruiz,
        an individual,
        as Adviser


        By: ____________________________________
            Cy Park,
              as attorney-in-fact for Dana Ruiz

        [Signature Page to Advisory Agreement]
        Ref. advice/dana/7bb86543

        """,
    }
  })
}

test "people who are back sign for themselves" with scenarios {
  with_deal(signed_on(march(6), attorney_deal()), () => {
    expect run_command("check deal.json") == CommandResult {
      stdout: """
        Project Quay, to be signed on 2027-03-06

        Loan Agreement
          Quay Fund LP, as Borrower: Ann Lee

        Promissory Note
          Quay Fund LP, as Maker: Bo Marsh

        Advisory Agreement
          Quay Fund LP, as Client: Bo Marsh
          Dana Ruiz, as Adviser: Dana Ruiz

        4 pages: 4 ready, 0 held up.

        """,
    }
  })
}

test "a hold says when the attorney is away too" with scenarios {
  var deal = attorney_deal()
  deal.people["cy"].away = [Period {}]
  deal.people["cy"].attorney = "ann"
  with_deal(deal, () => {
    expect run_command("check deal.json") == CommandResult {
      exit_code: 1,
      stdout: """
        Project Quay, to be signed on 2027-03-01

        Loan Agreement
          Quay Fund LP, as Borrower: Ann Lee

        Promissory Note
          Quay Fund LP, as Maker: Ann Lee

        Advisory Agreement
          Quay Fund LP, as Client: HELD UP
            - Quay GP LLC, General Partner of Quay Fund LP, has no way to sign.
            - Bo Marsh, President of Quay GP LLC, is away on the signing date, and so is their attorney, Cy Park.
            - Ann Lee, Treasurer of Quay GP LLC, has no authority for this document.
          Dana Ruiz, as Adviser: HELD UP
            - Dana Ruiz is away on the signing date, and so is their attorney, Cy Park.

        4 pages: 2 ready, 2 held up.

        """,
    }
  })
}

test "the attorney is the signer in the list of returns" with scenarios {
  with_deal(attorney_deal(), "advice/dana/7bb86543 cy\nadvice/fund/c1942cad bo\n", () => {
    expect run_command("status deal.json --returned back.txt") == CommandResult {
      exit_code: 1,
      stdout: """
        Project Quay, to be signed on 2027-03-01

        Loan Agreement: 0 of 1 signed
        Promissory Note: 0 of 1 signed
        Advisory Agreement: 1 of 2 signed

        Awaited from Ann Lee
          loan/fund/9c1dbfd5 ann

        Awaited from Cy Park
          note/fund/94f6128f cy
          advice/fund/c1942cad cy

        Not counted
          line 2: advice/fund/c1942cad bo (not its signer)

        Documents complete: 0 of 3.

        """,
    }
  })
}

test "an attorney's sheets are kept once the absent people are back" with scenarios {
  back = "advice/fund/c1942cad cy\nadvice/dana/7bb86543 cy\n"
  with_deal(signed_on(march(6), attorney_deal()), back, () => {
    expect run_command("status deal.json --returned back.txt") == CommandResult {
      exit_code: 1,
      stdout: """
        Project Quay, to be signed on 2027-03-06

        Loan Agreement: 0 of 1 signed
        Promissory Note: 0 of 1 signed
        Advisory Agreement: complete

        Awaited from Ann Lee
          loan/fund/9c1dbfd5 ann

        Awaited from Bo Marsh
          note/fund/d7c545ad bo

        Documents complete: 1 of 3.

        """,
    }
  })
}

test "an attorney's sheet doesn't count once the deal stops naming them" with scenarios {
  var deal = signed_on(march(6), attorney_deal())
  deal.people["dana"].attorney = none
  with_deal(deal, "advice/fund/c1942cad cy\nadvice/dana/7bb86543 cy\n", () => {
    expect run_command("status deal.json --returned back.txt") == CommandResult {
      exit_code: 1,
      stdout: """
        Project Quay, to be signed on 2027-03-06

        Loan Agreement: 0 of 1 signed
        Promissory Note: 0 of 1 signed
        Advisory Agreement: 1 of 2 signed

        Awaited from Ann Lee
          loan/fund/9c1dbfd5 ann

        Awaited from Bo Marsh
          note/fund/d7c545ad bo

        Awaited from Dana Ruiz
          advice/dana/2b48cd8d dana

        Not counted
          line 2: advice/dana/7bb86543 cy (another draft)

        Documents complete: 0 of 3.

        """,
    }
  })
}
