// Which returned sheets count, and what `status` says of the others.
import server/scenarios { CommandResult, run_command, write_file }
import ./deal { Company, Deal, Id, Period, Person, Phrase }
import ./main { attorney_deal, elm_deal, finance_document, lending_deal, signed_on, with_deal }
import ./samples { march, two_of }

test "without a list, status awaits every sheet" with scenarios {
  with_deal(lending_deal(), () => {
    expect run_command("status deal.json") == CommandResult {
      exit_code: 1,
      stdout: """
        Project Quay, to be signed on 2027-03-01

        Loan Agreement: 0 of 2 signed
        Advisory Agreement: 0 of 2 signed

        Awaited from Ann Lee
          loan/fund/9c1dbfd5 ann
          advice/fund/50a8a198 ann

        Awaited from Dana Ruiz
          advice/dana/86c3008c dana

        Awaited from Emile Roux
          loan/bank/82abda09 emile

        Awaited from Farah Khan
          loan/bank/82abda09 farah

        Documents complete: 0 of 2.

        """,
    }
  })
}

test "status counts a sheet once, and says why other lines don't count" with scenarios {
  back =
    "# Monday's post\r\n  advice/fund/50a8a198 ann\r\nadvice/dana/86c3008c\tdana  # by courier\r\n"
      + "\r\nloan/bank/82abda09 emile\r\nloan/bank/82abda09 emile\r\nloan/bank/82abda09 ann\r\n"
      + "loan/fund/00000000 ann\r\nlease/fund/00000000 ann\r\n"

  with_deal(lending_deal(), back, () => {
    expect run_command("status deal.json --returned back.txt") == CommandResult {
      exit_code: 1,
      stdout: """
        Project Quay, to be signed on 2027-03-01

        Loan Agreement: 0 of 2 signed
        Advisory Agreement: complete

        Awaited from Ann Lee
          loan/fund/9c1dbfd5 ann

        Awaited from Farah Khan
          loan/bank/82abda09 farah

        Not counted
          line 7: loan/bank/82abda09 ann (not its signer)
          line 8: loan/fund/00000000 ann (another draft)
          line 9: lease/fund/00000000 ann (no such page)

        Documents complete: 1 of 2.

        """,
    }
  })
}

test "a sheet doesn't count once the value is over its signer's limit" with scenarios {
  back = """
    loan/fund/9c1dbfd5 ann
    loan/bank/82abda09 emile
    loan/bank/82abda09 farah
    advice/fund/50a8a198 ann
    advice/dana/86c3008c dana
    """

  var deal = lending_deal()
  deal.documents["loan"].value = 1000000.01
  with_deal(deal, back, () => {
    expect run_command("status deal.json --returned back.txt") == CommandResult {
      exit_code: 1,
      stdout: """
        Project Quay, to be signed on 2027-03-01

        Loan Agreement: 1 of 2 signed, 1 held up
        Advisory Agreement: complete

        Not counted
          line 1: loan/fund/9c1dbfd5 ann (held up)

        Documents complete: 1 of 2.

        """,
    }
  })
}

test "one signature doesn't count where two are needed now" with scenarios {
  back = """
    loan/fund/9c1dbfd5 ann
    loan/bank/ef29fe68 emile
    """

  with_deal(lending_deal(), back, () => {
    expect run_command("status deal.json --returned back.txt") == CommandResult {
      exit_code: 1,
      stdout: """
        Project Quay, to be signed on 2027-03-01

        Loan Agreement: 1 of 2 signed
        Advisory Agreement: 0 of 2 signed

        Awaited from Ann Lee
          advice/fund/50a8a198 ann

        Awaited from Dana Ruiz
          advice/dana/86c3008c dana

        Awaited from Emile Roux
          loan/bank/82abda09 emile

        Awaited from Farah Khan
          loan/bank/82abda09 farah

        Not counted
          line 2: loan/bank/ef29fe68 emile (another draft)

        Documents complete: 0 of 2.

        """,
    }
  })
}

test "when the signing slips a week, the signed pages are kept" with scenarios {
  back = """
    loan/fund/9c1dbfd5 ann
    loan/bank/82abda09 emile
    loan/bank/82abda09 farah
    advice/fund/50a8a198 ann
    advice/dana/86c3008c dana
    """

  with_deal(signed_on(march(8), lending_deal()), back, () => {
    expect run_command("status deal.json --returned back.txt") == CommandResult {
      stdout: """
        Project Quay, to be signed on 2027-03-08

        Loan Agreement: complete
        Advisory Agreement: complete

        Documents complete: 2 of 2.

        """,
    }
  })
}

test "a block with nothing missing is kept first, and then the one that's listed last"
    with scenarios {
  back = """
    loan/bank/82abda09 emile
    loan/bank/82abda09 farah
    loan/bank/0b1e1860 gus
    loan/fund/c8064acb bo
    loan/fund/9c1dbfd5 ann
    advice/fund/50a8a198 ann
    advice/fund/e4f2841f bo
    """

  with_deal(signed_on(march(8), lending_deal()), back, () => {
    expect run_command("status deal.json --returned back.txt") == CommandResult {
      exit_code: 1,
      stdout: """
        Project Quay, to be signed on 2027-03-08

        Loan Agreement: complete
        Advisory Agreement: 1 of 2 signed, 1 held up

        Not counted
          line 3: loan/bank/0b1e1860 gus (another draft)
          line 4: loan/fund/c8064acb bo (another draft)
          line 6: advice/fund/50a8a198 ann (another draft)

        Documents complete: 1 of 2.

        """,
    }
  })
}

test "a pair is kept though it was reordered, one would do, and the one who signed is away"
    with scenarios {
  var deal = signed_on(march(8), lending_deal())
  deal.documents["loan"].value = 400000
  deal.people["emile"].away = [Period {}]
  deal.companies["bank"].signers.reverse()
  back = """
    loan/bank/82abda09 emile
    advice/fund/50a8a198 ann
    advice/dana/86c3008c dana
    """

  with_deal(deal, back, () => {
    expect run_command("build deal.json --returned back.txt --out out") == CommandResult {
      stdout: """
        Project Quay, to be signed on 2027-03-08

        Loan Agreement
          Quay Fund LP, as Borrower: Bo Marsh
          Northgate Bank plc, as Lender: Emile Roux and Farah Khan

        Advisory Agreement
          Quay Fund LP, as Client: Ann Lee
          Dana Ruiz, as Adviser: Dana Ruiz

        4 pages: 4 ready, 0 held up.
        Wrote 2 packets and the checklist.

        """,
    }
  })
}

test "no signed sheet counts once the deal is renamed" with scenarios {
  back = """
    loan/fund/9c1dbfd5 ann
    note/fund/94f6128f cy
    advice/fund/c1942cad cy
    advice/dana/7bb86543 cy
    """

  with_deal(Deal { ..attorney_deal(), name: "Project Key" }, back, () => {
    expect run_command("status deal.json --returned back.txt") == CommandResult {
      exit_code: 1,
      stdout: """
        Project Key, to be signed on 2027-03-01

        Loan Agreement: 0 of 1 signed
        Promissory Note: 0 of 1 signed
        Advisory Agreement: 0 of 2 signed

        Awaited from Ann Lee
          loan/fund/691f1de1 ann

        Awaited from Cy Park
          note/fund/cdacb9ff cy
          advice/fund/e1a47949 cy
          advice/dana/c3707213 cy

        Not counted
          line 1: loan/fund/9c1dbfd5 ann (another draft)
          line 2: note/fund/94f6128f cy (another draft)
          line 3: advice/fund/c1942cad cy (another draft)
          line 4: advice/dana/7bb86543 cy (another draft)

        Documents complete: 0 of 3.

        """,
    }
  })
}

test "a page of three lines is held up when its first signer leaves, until another sheet is back"
    with scenarios {
  var deal = elm_deal([
    ("ash", "Ash Ltd", two_of(["ann", "birch"])),
    ("birch", "Birch Ltd", two_of(["bo", "cy"])),
  ])
  deal.people["ann"].away = [Period {}]
  deal.documents["loan"] = finance_document("Loan Agreement", [("ash", "Borrower")])
  deal.documents["note"] = finance_document("Promissory Note", [("ash", "Maker")])
  back = """
    loan/ash/7752f3ef ann
    note/ash/2e31ab19 ann
    note/ash/2e31ab19 bo
    """

  with_deal(deal, back, () => {
    expect run_command("status deal.json --returned back.txt") == CommandResult {
      exit_code: 1,
      stdout: """
        Project Elm, to be signed on 2027-03-01

        Loan Agreement: 0 of 1 signed, 1 held up
        Promissory Note: 0 of 1 signed

        Awaited from Cy Park
          note/ash/2e31ab19 cy

        Not counted
          line 1: loan/ash/7752f3ef ann (held up)

        Documents complete: 0 of 2.

        """,
    }
  })
}

// Three layers of companies that each need two signatures, over the same nine directors.
fn tiered_deal() -> Deal {
  directors = List<Id>.filled_by(9, n => "p{n + 1}")
  var companies: List<(Id, Phrase, Company)> = [
    ("c1", "Tier 1 Ltd", two_of(["c2", "c3"])),
    ("c2", "Tier 2 Ltd", two_of(["c4", "c5"])),
    ("c3", "Tier 3 Ltd", two_of(["c6", "c7"])),
  ]

  for n in 4..=7 { companies.push(("c{n}", "Tier {n} Ltd", two_of(directors))) }
  var deal = Deal { ..elm_deal(companies), name: "Project Tier" }
  deal.people = Map.of(directors, id => (id, Person { name: "Director {id[1..]}" }))
  deal.documents["loan"] = finance_document("Amended Loan Agreement", [("c1", "Borrower")])
  deal
}

test "a reference with too many ways to check is reported, and changes nothing" with scenarios {
  back = List<Text>.filled_by(8, n => "loan/c1/9e0fba5f p{n + 1}")
  with_deal(tiered_deal(), back.join("\n"), () => {
    expect run_command("check deal.json --returned back.txt") == CommandResult {
      stdout: """
        Project Tier, to be signed on 2027-03-01

        Amended Loan Agreement
          Tier 1 Ltd, as Borrower: Director 1, Director 2, Director 3, Director 4, Director 5, Director 6, Director 7 and Director 8

        1 page: 1 ready, 0 held up.

        """,
    }

    var report = "Not counted\n"
    for at, line in back {
      report.add("  line {at + 1}: {line} (too many ways to check)\n")
    }

    var unlisted =
      "Project Tier, to be signed on 2027-03-01\n\nAmended Loan Agreement: 0 of 1 signed\n\n"
    for n in 1..=8 {
      unlisted.add("Awaited from Director {n}\n  loan/c1/bb694506 p{n}\n\n")
    }

    unlisted.add("Documents complete: 0 of 1.\n")
    expect run_command("status deal.json").stdout == unlisted
    expect run_command("status deal.json --returned back.txt") == CommandResult {
      exit_code: 1,
      stdout: unlisted.replace("Documents complete", "{report}\nDocuments complete"),
    }

    // The preferred block's sheets still count.
    awaited = unlisted.lines().filter(line => line.starts_with("  "))
    write_file("back.txt", "{awaited.join("\n")}\n{back.join("\n")}")
    expect run_command("status deal.json --returned back.txt").exit_code == 0
  })
}
