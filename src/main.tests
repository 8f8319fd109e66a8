// These tests run the real main on a simulated machine.
import json
import server/scenarios {
  CommandResult, check_all_or_nothing, check_concurrent, read_file, run_command, write_file,
}
import time
import ./deal { Amount, Deal, Document, Id, Party, Period, Person, Phrase }
import ./samples { deal_with, march, two_of }

const harbor_file: [u8] = embed "../examples/harbor.json"
const attorney_file: [u8] = embed "../examples/attorney.json"
const lending_file: [u8] = embed "../examples/quay.json"

fn parse_deal(file: [u8]) -> Deal {
  deal_file.parse(file.utf8_lossy()) catch e { panic("{e.lines.join("\n")}") }
}

fn harbor_deal() -> Deal { parse_deal(harbor_file) }
fn attorney_deal() -> Deal { parse_deal(attorney_file) }
fn lending_deal() -> Deal { parse_deal(lending_file) }

// Farah's term has ended, which leaves the bank one signer short.
fn held_deal() -> Deal {
  var deal = harbor_deal()
  deal.companies["bank"].signers[1].term.until = time.Date.of(2026, 12, 31)
  deal
}

fn signed_on(date: time.Date, take deal: Deal) -> Deal { Deal { ..deal, signing_date: date } }

// Plays the scene on a machine that has this deal in deal.json, and this list in back.txt.
fn with_deal(deal: Deal, back: Str = "", scene: fn()) {
  with_deal_file(json.encode(deal), back, scene)
}

fn with_deal_file(text: Str, back: Str = "", scene: fn()) {
  files: [(Str, [u8])] = [("deal.json", text.bytes), ("back.txt", back.bytes)]
  scenarios.run(main, autostart: false, files: files, scene)
}

// A Deal doesn't keep the spelling of its amounts. So a test gives an amount this value, and then
// `spelled_as` writes the file with other characters in its place.
const respelled: Amount = 123456.78

fn spelled_as(spelling: Str, deal: Deal) -> Text {
  text = json.pretty(json.encode(deal))
  expect text.contains("{respelled}")
  text.replace("{respelled}", spelling)
}

test "check lists who signs each page" with scenarios {
  with_deal(harbor_deal(), () => {
    expect run_command("check deal.json") == CommandResult {
      stdout: """
        Project Harbor, to be signed on 2027-03-01

        Share Purchase Agreement
          Harbor Holdings LP, as Buyer: Ann Lee
          Dana Ruiz, as Seller and Sellers' Representative: Dana Ruiz
          Ruiz & Daughters Boatworks LLC, as the Company: Dana Ruiz

        Credit Agreement
          Harbor Holdings LP, as Borrower and Pledgor: Ann Lee
          Ruiz & Daughters Boatworks LLC, as Guarantor: Dana Ruiz
          Northgate Bank plc, as Lender, Administrative Agent and Collateral Agent: Émile Roux and Farah Khan

        Consulting Agreement
          Harbor Holdings LP, as Client: Chidi Okafor
          Dana Ruiz, as Consultant: Dana Ruiz

        8 pages: 8 ready, 0 held up.

        """,
    }
  })
}

test "check explains a hold, and exits with 1" with scenarios {
  with_deal(held_deal(), () => {
    checked = run_command("check deal.json")
    expect checked.exit_code == 1 and checked.stdout.ends_with("8 pages: 7 ready, 1 held up.\n")
    expect checked.stdout.contains("""
      Collateral Agent: HELD UP
          - Émile Roux, Director of Northgate Bank plc, can sign, but a second signer is needed, with a different person.
          - Farah Khan, Director of Northgate Bank plc, has no authority on the signing date.
      """)
  })
}

test "a deal file that can't be used exits with 2" with scenarios {
  var deal = harbor_deal()
  deal.documents["spa"].parties[2].party = "work"
  deal.documents["credit"].parties[1].party = "work"
  with_deal(deal, () => {
    expect run_command("check none.json")
      == CommandResult { exit_code: 2, stderr: "packets: none.json: no such file or folder\n" }
    expect run_command("check deal.json") == CommandResult {
      exit_code: 2,
      stderr: """
        packets: deal.json: documents.spa.parties[2].party: no person or company has the id "work"
        packets: deal.json: documents.credit.parties[1].party: no person or company has the id "work"

        """,
    }

    expect run_command("check").exit_code == 2
  })
}

test "show prints a document's pages, with the nested wording under each line" with scenarios {
  with_deal(harbor_deal(), () => {
    expect run_command("show deal.json consulting") == CommandResult {
      stdout: """
        Harbor Holdings LP,
        a Delaware limited partnership,
        as Client


        By: ____________________________________
            Chidi Okafor,
              as Vice President of Harbor Capital, Inc.,
                acting as Managing Member of Harbor GP LLC, a Delaware limited liability company,
                  acting as General Partner of Harbor Holdings LP

        [Signature Page to Consulting Agreement]
        Ref. consulting/holdings/16eabb9c

        ========================================================================

        Dana Ruiz,
        an individual,
        as Consultant


        ____________________________________
        Dana Ruiz

        [Signature Page to Consulting Agreement]
        Ref. consulting/dana/2067fdeb

        """,
    }

    expect run_command("show deal.json").stdout.count("[Signature Page to") == 8
    expect run_command("show deal.json lease") == CommandResult {
      exit_code: 2,
      stderr: "packets: deal.json: no document has the id \"lease\"\n",
    }
  })
}

test "show prints no signature line for a page that's held up" with scenarios {
  with_deal(held_deal(), () => {
    shown = run_command("show deal.json credit")
    expect shown.exit_code == 1 and not shown.stdout.contains("Émile")
    expect shown.stdout.ends_with("HELD UP: the page for Northgate Bank plc to Credit Agreement\n")
    expect run_command("show deal.json spa").exit_code == 0
  })
}

test "build writes a packet for each signer, and the checklist" with scenarios {
  with_deal(harbor_deal(), () => {
    overview = run_command("check deal.json").stdout
    expect run_command("build deal.json --out closing")
      == CommandResult { stdout: "{overview}Wrote 5 packets and the checklist.\n" }

    for (person, page_count) in [
      ("ann", 2),
      ("chidi", 1),
      ("dana", 4),
      ("emile", 1),
      ("farah", 1),
    ] {
      expect read_file("closing/packet-{person}.html")?.count("Sign here") == page_count
    }

    expect read_file("closing/packet-bo.html") is none
    expect read_file("closing/checklist.html")?.contains("consulting/holdings/16eabb9c") == true
  })
}

test "build sends out the other pages when one is held up" with scenarios {
  with_deal(held_deal(), () => {
    expect run_command("build deal.json --out closing").exit_code == 1
    expect read_file("closing/packet-emile.html") is none
    expect read_file("closing/packet-ann.html") is not none
    expect read_file("closing/checklist.html")?.count("HELD UP") == 1
  })
}

test "build leaves out the sheets that are back, and ticks them" with scenarios {
  back = "consulting/holdings/16eabb9c chidi\nconsulting/dana/2067fdeb dana\n"
  with_deal(harbor_deal(), back, () => {
    overview = run_command("check deal.json").stdout
    expect run_command("build deal.json --returned back.txt --out closing")
      == CommandResult { stdout: "{overview}Wrote 4 packets and the checklist.\n" }
    expect read_file("closing/packet-chidi.html") is none
    expect read_file("closing/packet-dana.html")?.count("Sign here") == 3
    expect read_file("closing/checklist.html")?.count("☑") == 2
  })
}

test "a list of returns that can't be used exits with 2, and nothing is written" with scenarios {
  with_deal(harbor_deal(), () => {
    command = each("check deal.json", "show deal.json", "build deal.json --out closing")
    expect run_command("{command} --returned none.txt")
      == CommandResult { exit_code: 2, stderr: "packets: none.txt: no such file or folder\n" }

    write_file("back.txt", "consulting/dana/2067fdeb dana\n\nconsulting/holdings/16eabb9c\n")
    expect run_command("{command} --returned back.txt") == CommandResult {
      exit_code: 2,
      stderr: "packets: back.txt: line 3: expected a reference and a signer's id\n",
    }

    expect read_file("closing/checklist.html") is none
  })
}

test "build leaves alone a folder that has files in it" with scenarios {
  with_deal(harbor_deal(), () => {
    write_file("closing/signed.pdf", "scan")
    expect run_command("build deal.json --out closing") == CommandResult {
      exit_code: 3,
      stderr: "packets: can't write the --out folder: it already exists, so name a new or empty one\n",
    }

    expect read_file("closing/signed.pdf") == "scan" and read_file("closing/checklist.html") is none
  })
}

test "whatever fails, the folder is whole or missing" with scenarios {
  with_deal(harbor_deal(), () => check_all_or_nothing("build deal.json --out closing"))
}

test "two builds at once never mix their packets" with scenarios {
  with_deal(harbor_deal(), () => {
    write_file("held.json", json.encode(held_deal()))
    check_concurrent("build deal.json --out closing", "build held.json --out closing", busy: [
      "busy",
    ])
  })
}

test "without a list, status awaits every sheet" with scenarios {
  with_deal(lending_deal(), () => {
    expect run_command("status deal.json") == CommandResult {
      exit_code: 1,
      stdout: """
        Project Quay, to be signed on 2027-03-01

        Loan Agreement: 0 of 2 signed
        Advisory Agreement: 0 of 2 signed

        Awaited from Ann Lee
          loan/fund/9c1dbfd5 ann
          advice/fund/50a8a198 ann

        Awaited from Dana Ruiz
          advice/dana/86c3008c dana

        Awaited from Emile Roux
          loan/bank/82abda09 emile

        Awaited from Farah Khan
          loan/bank/82abda09 farah

        Documents complete: 0 of 2.

        """,
    }
  })
}

test "status counts a sheet once, and says why other lines don't count" with scenarios {
  back =
    "# Monday's post\r\n  advice/fund/50a8a198 ann\r\nadvice/dana/86c3008c\tdana  # by courier\r\n"
      + "\r\nloan/bank/82abda09 emile\r\nloan/bank/82abda09 emile\r\nloan/bank/82abda09 ann\r\n"
      + "loan/fund/00000000 ann\r\nlease/fund/00000000 ann\r\n"

  with_deal(lending_deal(), back, () => {
    expect run_command("status deal.json --returned back.txt") == CommandResult {
      exit_code: 1,
      stdout: """
        Project Quay, to be signed on 2027-03-01

        Loan Agreement: 0 of 2 signed
        Advisory Agreement: complete

        Awaited from Ann Lee
          loan/fund/9c1dbfd5 ann

        Awaited from Farah Khan
          loan/bank/82abda09 farah

        Not counted
          line 7: loan/bank/82abda09 ann (not its signer)
          line 8: loan/fund/00000000 ann (another draft)
          line 9: lease/fund/00000000 ann (no such page)

        Documents complete: 1 of 2.

        """,
    }
  })
}

test "a sheet doesn't count once the value is over its signer's limit" with scenarios {
  back = """
    loan/fund/9c1dbfd5 ann
    loan/bank/82abda09 emile
    loan/bank/82abda09 farah
    advice/fund/50a8a198 ann
    advice/dana/86c3008c dana
    """

  var deal = lending_deal()
  deal.documents["loan"].value = 1000000.01
  with_deal(deal, back, () => {
    expect run_command("status deal.json --returned back.txt") == CommandResult {
      exit_code: 1,
      stdout: """
        Project Quay, to be signed on 2027-03-01

        Loan Agreement: 1 of 2 signed, 1 held up
        Advisory Agreement: complete

        Not counted
          line 1: loan/fund/9c1dbfd5 ann (held up)

        Documents complete: 1 of 2.

        """,
    }
  })
}

test "one signature doesn't count where two are needed now" with scenarios {
  back = """
    loan/fund/9c1dbfd5 ann
    loan/bank/ef29fe68 emile
    """

  with_deal(lending_deal(), back, () => {
    expect run_command("status deal.json --returned back.txt") == CommandResult {
      exit_code: 1,
      stdout: """
        Project Quay, to be signed on 2027-03-01

        Loan Agreement: 1 of 2 signed
        Advisory Agreement: 0 of 2 signed

        Awaited from Ann Lee
          advice/fund/50a8a198 ann

        Awaited from Dana Ruiz
          advice/dana/86c3008c dana

        Awaited from Emile Roux
          loan/bank/82abda09 emile

        Awaited from Farah Khan
          loan/bank/82abda09 farah

        Not counted
          line 2: loan/bank/ef29fe68 emile (another draft)

        Documents complete: 0 of 2.

        """,
    }
  })
}

test "a line with one word is refused, by its number" with scenarios {
  with_deal(lending_deal(), "loan/fund/9c1dbfd5 ann\n\nloan/bank/82abda09\n", () => {
    refused = run_command("{each("check", "status")} deal.json --returned back.txt")
    expect refused.exit_code == 2 and refused.stdout == "" and refused.stderr.contains("line 3")
  })
}

test "when the signing slips a week, the signed pages are kept" with scenarios {
  back = """
    loan/fund/9c1dbfd5 ann
    loan/bank/82abda09 emile
    loan/bank/82abda09 farah
    advice/fund/50a8a198 ann
    advice/dana/86c3008c dana
    """

  with_deal(signed_on(march(8), lending_deal()), back, () => {
    expect run_command("status deal.json --returned back.txt") == CommandResult {
      stdout: """
        Project Quay, to be signed on 2027-03-08

        Loan Agreement: complete
        Advisory Agreement: complete

        Documents complete: 2 of 2.

        """,
    }
  })
}

test "a block with nothing missing is kept first, and then the one that's listed last"
    with scenarios {
  back = """
    loan/bank/82abda09 emile
    loan/bank/82abda09 farah
    loan/bank/0b1e1860 gus
    loan/fund/c8064acb bo
    loan/fund/9c1dbfd5 ann
    advice/fund/50a8a198 ann
    advice/fund/e4f2841f bo
    """

  with_deal(signed_on(march(8), lending_deal()), back, () => {
    expect run_command("status deal.json --returned back.txt") == CommandResult {
      exit_code: 1,
      stdout: """
        Project Quay, to be signed on 2027-03-08

        Loan Agreement: complete
        Advisory Agreement: 1 of 2 signed, 1 held up

        Not counted
          line 3: loan/bank/0b1e1860 gus (another draft)
          line 4: loan/fund/c8064acb bo (another draft)
          line 6: advice/fund/50a8a198 ann (another draft)

        Documents complete: 1 of 2.

        """,
    }
  })
}

test "a pair is kept though it was reordered, one would do, and the one who signed is away"
    with scenarios {
  var deal = signed_on(march(8), lending_deal())
  deal.documents["loan"].value = 400000
  deal.people["emile"].away = [Period {}]
  deal.companies["bank"].signers.reverse()
  back = """
    loan/bank/82abda09 emile
    advice/fund/50a8a198 ann
    advice/dana/86c3008c dana
    """

  with_deal(deal, back, () => {
    expect run_command("build deal.json --returned back.txt --out out") == CommandResult {
      stdout: """
        Project Quay, to be signed on 2027-03-08

        Loan Agreement
          Quay Fund LP, as Borrower: Bo Marsh
          Northgate Bank plc, as Lender: Emile Roux and Farah Khan

        Advisory Agreement
          Quay Fund LP, as Client: Ann Lee
          Dana Ruiz, as Adviser: Dana Ruiz

        4 pages: 4 ready, 0 held up.
        Wrote 2 packets and the checklist.

        """,
    }
  })
}

test "an attorney signs for those who are away, up to their limits" with scenarios {
  with_deal(attorney_deal(), () => {
    expect run_command("check deal.json") == CommandResult {
      stdout: """
        Project Quay, to be signed on 2027-03-01

        Loan Agreement
          Quay Fund LP, as Borrower: Ann Lee

        Promissory Note
          Quay Fund LP, as Maker: Cy Park

        Advisory Agreement
          Quay Fund LP, as Client: Cy Park
          Dana Ruiz, as Adviser: Cy Park

        4 pages: 4 ready, 0 held up.

        """,
    }
  })
}

test "an attorney's line names the absent person, without a description" with scenarios {
  with_deal(attorney_deal(), () => {
    expect run_command("show deal.json advice") == CommandResult {
      stdout: """
        Quay Fund LP,
        as Client


        By: ____________________________________
            Cy Park,
              as attorney-in-fact for Bo Marsh,
                acting as President of Quay GP LLC,
                  acting as General Partner of Quay Fund LP

        [Signature Page to Advisory Agreement]
        Ref. advice/fund/c1942cad

        ========================================================================

        Dana Ruiz,
        an individual,
        as Adviser


        By: ____________________________________
            Cy Park,
              as attorney-in-fact for Dana Ruiz

        [Signature Page to Advisory Agreement]
        Ref. advice/dana/7bb86543

        """,
    }
  })
}

test "people who are back sign for themselves" with scenarios {
  with_deal(signed_on(march(6), attorney_deal()), () => {
    expect run_command("check deal.json") == CommandResult {
      stdout: """
        Project Quay, to be signed on 2027-03-06

        Loan Agreement
          Quay Fund LP, as Borrower: Ann Lee

        Promissory Note
          Quay Fund LP, as Maker: Bo Marsh

        Advisory Agreement
          Quay Fund LP, as Client: Bo Marsh
          Dana Ruiz, as Adviser: Dana Ruiz

        4 pages: 4 ready, 0 held up.

        """,
    }
  })
}

test "the attorney is the signer in the list of returns" with scenarios {
  with_deal(attorney_deal(), "advice/dana/7bb86543 cy\nadvice/fund/c1942cad bo\n", () => {
    expect run_command("status deal.json --returned back.txt") == CommandResult {
      exit_code: 1,
      stdout: """
        Project Quay, to be signed on 2027-03-01

        Loan Agreement: 0 of 1 signed
        Promissory Note: 0 of 1 signed
        Advisory Agreement: 1 of 2 signed

        Awaited from Ann Lee
          loan/fund/9c1dbfd5 ann

        Awaited from Cy Park
          note/fund/94f6128f cy
          advice/fund/c1942cad cy

        Not counted
          line 2: advice/fund/c1942cad bo (not its signer)

        Documents complete: 0 of 3.

        """,
    }
  })
}

test "a company can't be an attorney" with scenarios {
  var deal = attorney_deal()
  deal.people["bo"].attorney = "gp"
  with_deal(deal, () => {
    expect run_command("check deal.json") == CommandResult {
      exit_code: 2,
      stderr: "packets: deal.json: people.bo.attorney: must be another person's id\n",
    }
  })
}

test "an attorney's sheets are kept once the absent people are back" with scenarios {
  back = "advice/fund/c1942cad cy\nadvice/dana/7bb86543 cy\n"
  with_deal(signed_on(march(6), attorney_deal()), back, () => {
    expect run_command("status deal.json --returned back.txt") == CommandResult {
      exit_code: 1,
      stdout: """
        Project Quay, to be signed on 2027-03-06

        Loan Agreement: 0 of 1 signed
        Promissory Note: 0 of 1 signed
        Advisory Agreement: complete

        Awaited from Ann Lee
          loan/fund/9c1dbfd5 ann

        Awaited from Bo Marsh
          note/fund/d7c545ad bo

        Documents complete: 1 of 3.

        """,
    }
  })
}

test "an attorney's sheet doesn't count once the deal stops naming them" with scenarios {
  var deal = signed_on(march(6), attorney_deal())
  deal.people["dana"].attorney = none
  with_deal(deal, "advice/fund/c1942cad cy\nadvice/dana/7bb86543 cy\n", () => {
    expect run_command("status deal.json --returned back.txt") == CommandResult {
      exit_code: 1,
      stdout: """
        Project Quay, to be signed on 2027-03-06

        Loan Agreement: 0 of 1 signed
        Promissory Note: 0 of 1 signed
        Advisory Agreement: 1 of 2 signed

        Awaited from Ann Lee
          loan/fund/9c1dbfd5 ann

        Awaited from Bo Marsh
          note/fund/d7c545ad bo

        Awaited from Dana Ruiz
          advice/dana/2b48cd8d dana

        Not counted
          line 2: advice/dana/7bb86543 cy (another draft)

        Documents complete: 0 of 3.

        """,
    }
  })
}

test "a hold says when the attorney is away too" with scenarios {
  var deal = attorney_deal()
  deal.people["cy"].away = [Period {}]
  deal.people["cy"].attorney = "ann"
  with_deal(deal, () => {
    expect run_command("check deal.json") == CommandResult {
      exit_code: 1,
      stdout: """
        Project Quay, to be signed on 2027-03-01

        Loan Agreement
          Quay Fund LP, as Borrower: Ann Lee

        Promissory Note
          Quay Fund LP, as Maker: Ann Lee

        Advisory Agreement
          Quay Fund LP, as Client: HELD UP
            - Quay GP LLC, General Partner of Quay Fund LP, has no way to sign.
            - Bo Marsh, President of Quay GP LLC, is away on the signing date, and so is their attorney, Cy Park.
            - Ann Lee, Treasurer of Quay GP LLC, has no authority for this document.
          Dana Ruiz, as Adviser: HELD UP
            - Dana Ruiz is away on the signing date, and so is their attorney, Cy Park.

        4 pages: 2 ready, 2 held up.

        """,
    }
  })
}

test "a value of 900.000 is refused, and not read as nine hundred" with scenarios {
  var deal = attorney_deal()
  deal.documents["loan"].value = respelled
  text = spelled_as("900.000", deal)
  line_number = text.cut_text("900.000").0.lines().size
  with_deal_file(text, () => {
    expect run_command("check deal.json") == CommandResult {
      exit_code: 2,
      stderr: "packets: deal.json: line {line_number}: documents.loan.value: "
        + "must have at most 2 digits after the point\n",
    }
  })
}

test "a threshold of 5.000 is refused in quotes too" with scenarios {
  var deal = harbor_deal()
  deal.companies["bank"].two_signatures[0].above = respelled
  with_deal_file(spelled_as(`"5.000"`, deal), () => {
    refused = run_command("check deal.json")
    expect refused.exit_code == 2 and refused.stdout == ""
    expect refused.stderr.contains("companies.bank.two_signatures[0].above: must have at most 2")
  })
}

test "amounts with two digits after the point are read to the cent" with scenarios {
  var deal = attorney_deal()
  deal.documents["loan"].value = 900
  deal.documents["note"].value = 500000.10
  text = json.encode(deal)
  expect ["900.00", "500000.00", "500000.10"].all(amount => text.contains(amount))
  with_deal_file(text, () => {
    expect run_command("check deal.json") == CommandResult {
      stdout: """
        Project Quay, to be signed on 2027-03-01

        Loan Agreement
          Quay Fund LP, as Borrower: Cy Park

        Promissory Note
          Quay Fund LP, as Maker: Ann Lee

        Advisory Agreement
          Quay Fund LP, as Client: Cy Park
          Dana Ruiz, as Adviser: Cy Park

        4 pages: 4 ready, 0 held up.

        """,
    }
  })
}

test "a director who's entered again in capitals can't give both signatures" with scenarios {
  (first, second): (Phrase, Phrase) =
    each(("Ayşe Yılmaz", "AYŞE YILMAZ"), ("Νίκος Παππάς", "ΝΙΚΟΣ ΠΑΠΠΑΣ"))
  var deal = harbor_deal()
  deal.people["emile"].name = first
  deal.people["farah"].name = second
  with_deal(deal, () => {
    expect run_command("check deal.json") == CommandResult {
      exit_code: 2,
      stderr: "packets: deal.json: people.emile, people.farah: these have the same name, "
        + "so merge them or give each its own description\n",
    }
  })
}

test "namesakes with their own descriptions are printed as they were typed" with scenarios {
  var deal = harbor_deal()
  deal.people["emile"] = Person { name: "Émile Roy", description: "of Lyon" }
  deal.people["farah"] = Person { name: "Emile Roy", description: "of Leeds" }
  with_deal(deal, () => {
    checked = run_command("check deal.json")
    expect checked.exit_code == 0 and checked.stdout.contains("Agent: Émile Roy and Emile Roy\n")
  })
}

test "the checklist doesn't disown sheets that were signed before an absence ended" with scenarios {
  with_deal(harbor_deal(), () => {
    awaited = run_command("status deal.json").stdout
    signed = awaited.lines().filter(line => line.contains("/holdings/"))
    write_file("back.txt", signed.join("\n"))
    var later = harbor_deal()
    later.people["bo"].away[0].until = time.Date.of(2027, 2, 21)
    write_file("later.json", json.encode(later))
    expect run_command("build later.json --out closing").exit_code == 0

    checklist = read_file("closing/checklist.html") else panic("it was built")
    expect signed.size == 3 and not signed.any(line => checklist.contains(line.trim().cut(' ').0))
    expect not run_command("status later.json --returned back.txt").stdout.contains("Not counted")
    expect not checklist.contains("another draft")
    expect checklist.contains(
      "A page whose reference isn't here may still be good: add it to the list of returns, "
        + "and run status to see whether it counts."
    )
  })
}

test "a second list of returns is refused, and doesn't replace the first" with scenarios {
  with_deal(attorney_deal(), () => {
    write_file("monday.txt", "loan/fund/9c1dbfd5 ann\nnote/fund/94f6128f cy\n")
    write_file("tuesday.txt", "advice/fund/c1942cad cy\nadvice/dana/7bb86543 cy\n")
    refused = run_command("status deal.json --returned monday.txt --returned tuesday.txt")
    expect refused.exit_code == 2 and refused.stdout == "" and refused.stderr.contains("--returned")
  })
}

test "a repeated option is refused, however it's spelled or placed" with scenarios {
  with_deal(harbor_deal(), () => {
    write_file("one.txt", "")
    write_file("two.txt", "")
    var cases = List<(Text, Text)>()
    for first in ["--returned one.txt", "--returned=one.txt"] {
      for second in ["--returned two.txt", "--returned=two.txt", first] {
        for command in ["check", "show", "status", "build --out one"] {
          cases.push(("--returned", "{first} {second} {command} deal.json"))
          cases.push(("--returned", "{first} {command} deal.json {second}"))
          cases.push(("--returned", "{command} {first} deal.json {second}"))
        }
      }
    }

    for first in ["--out one", "--out=one", "-o one", "-oone"] {
      for second in ["--out two", "--out=two", "-o two", "-otwo", first] {
        cases.push(("--out", "build {first} deal.json {second}"))
      }
    }

    for (option, command) in cases {
      refused = run_command(command)
      expect refused.exit_code == 2 and refused.stdout == ""
      expect refused.stderr.contains("{option} was given twice")
      expect read_file("one/checklist.html") is none and read_file("two/checklist.html") is none
    }
  })
}

test "a list whose lines end in a bare CR isn't taken for one long comment" with scenarios {
  with_deal(attorney_deal(), "# Monday\rloan/fund/9c1dbfd5 ann\r", () => {
    expect run_command("status deal.json --returned back.txt") == CommandResult {
      exit_code: 2,
      stderr: "packets: back.txt: line 1: a comment runs on into the next line, "
        + "so end each line with LF or CR LF\n",
    }
  })
}

// Three layers of companies that each need two signatures, over the same nine directors.
fn tiered_deal() -> Deal {
  directors = List<Id>.filled_by(9, n => "p{n + 1}")
  var deal = deal_with([("c1", two_of(["c2", "c3"])), ("c2", two_of(["c4", "c5"]))])
  deal.companies["c3"] = two_of(["c6", "c7"])
  for n in 4..=7 { deal.companies["c{n}"] = two_of(directors) }
  for id, edit company in deal.companies { company.name = "Tier {id[1..]} Ltd" }
  deal.people = Map.of(directors, id => (id, Person { name: "Director {id[1..]}" }))
  deal.name = "Project Tier"
  deal.signing_date = march(1)
  deal.kinds = ["finance"]
  deal.documents = Map.of_pairs([
    (
      "loan",
      Document {
        title: "Amended Loan Agreement",
        kind: "finance",
        parties: [Party { party: "c1", roles: ["Borrower"] }],
      },
    ),
  ])

  deal
}

test "a reference with too many ways to check is reported, and changes nothing" with scenarios {
  back = List<Text>.filled_by(8, n => "loan/c1/9e0fba5f p{n + 1}")
  with_deal(tiered_deal(), back.join("\n"), () => {
    expect run_command("check deal.json --returned back.txt") == CommandResult {
      stdout: """
        Project Tier, to be signed on 2027-03-01

        Amended Loan Agreement
          Tier 1 Ltd, as Borrower: Director 1, Director 2, Director 3, Director 4, Director 5, Director 6, Director 7 and Director 8

        1 page: 1 ready, 0 held up.

        """,
    }

    var report = "Not counted\n"
    for at, line in back {
      report.add("  line {at + 1}: {line} (too many ways to check)\n")
    }

    unlisted = run_command("status deal.json").stdout
    expect run_command("status deal.json --returned back.txt") == CommandResult {
      exit_code: 1,
      stdout: unlisted.replace("Documents complete", "{report}\nDocuments complete"),
    }

    // The preferred block's sheets still count.
    awaited = unlisted.lines().filter(line => line.starts_with("  "))
    write_file("back.txt", "{awaited.join("\n")}\n{back.join("\n")}")
    expect run_command("status deal.json --returned back.txt").exit_code == 0
  })
}
