// How the deal file, the list of returns and the command line are read, and what is refused.
import json
import server/scenarios { CommandResult, read_file, run_command, write_file }
import ./deal { Amount, Deal, Phrase }
import ./main { attorney_deal, harbor_deal, lending_deal, with_deal, with_deal_file }

test "a deal file that can't be used exits with 2" with scenarios {
  var deal = harbor_deal()
  deal.documents["spa"].parties[2].party = "work"
  deal.documents["credit"].parties[1].party = "work"
  with_deal(deal, () => {
    expect run_command("check none.json")
      == CommandResult { exit_code: 2, stderr: "packets: none.json: no such file or folder\n" }
    expect run_command("check deal.json") == CommandResult {
      exit_code: 2,
      stderr: """
        packets: deal.json: documents.spa.parties[2].party: no person or company has the id "work"
        packets: deal.json: documents.credit.parties[1].party: no person or company has the id "work"

        """,
    }

    expect run_command("check").exit_code == 2
  })
}

test "a company can't be an attorney" with scenarios {
  var deal = attorney_deal()
  deal.people["bo"].attorney = "gp"
  with_deal(deal, () => {
    expect run_command("check deal.json") == CommandResult {
      exit_code: 2,
      stderr: "packets: deal.json: people.bo.attorney: must be another person's id\n",
    }
  })
}

test "a director who's entered again in capitals can't give both signatures" with scenarios {
  (first, second): (Phrase, Phrase) =
    each(("Ayşe Yılmaz", "AYŞE YILMAZ"), ("Νίκος Παππάς", "ΝΙΚΟΣ ΠΑΠΠΑΣ"))
  var deal = harbor_deal()
  deal.people["emile"].name = first
  deal.people["farah"].name = second
  with_deal(deal, () => {
    expect run_command("check deal.json") == CommandResult {
      exit_code: 2,
      stderr: "packets: deal.json: people.emile, people.farah: these have the same name, "
        + "so merge them or give each its own description\n",
    }
  })
}

// A Deal doesn't keep the spelling of its amounts. So a test gives an amount this value, and then
// `spelled_as` writes the file with other characters in its place.
const respelled: Amount = 123456.78

fn spelled_as(spelling: Str, deal: Deal) -> Text {
  text = json.pretty(json.encode(deal))
  expect text.contains("{respelled}")
  text.replace("{respelled}", spelling)
}

test "a value of 900.000 is refused, and not read as nine hundred" with scenarios {
  var deal = attorney_deal()
  deal.documents["loan"].value = respelled
  text = spelled_as("900.000", deal)
  line_number = text.cut_text("900.000").0.lines().size
  with_deal_file(text, () => {
    expect run_command("check deal.json") == CommandResult {
      exit_code: 2,
      stderr: "packets: deal.json: line {line_number}: documents.loan.value: "
        + "must have at most 2 digits after the point\n",
    }
  })
}

test "a threshold of 5.000 is refused in quotes too" with scenarios {
  var deal = harbor_deal()
  deal.companies["bank"].two_signatures[0].above = respelled
  with_deal_file(spelled_as(`"5.000"`, deal), () => {
    refused = run_command("check deal.json")
    expect refused.exit_code == 2 and refused.stdout == ""
    expect refused.stderr.contains("companies.bank.two_signatures[0].above: must have at most 2")
  })
}

test "amounts with two digits after the point are read to the cent" with scenarios {
  var deal = attorney_deal()
  deal.documents["loan"].value = 900
  deal.documents["note"].value = 500000.10
  text = json.encode(deal)
  expect ["900.00", "500000.00", "500000.10"].all(amount => text.contains(amount))
  with_deal_file(text, () => {
    expect run_command("check deal.json") == CommandResult {
      stdout: """
        Project Quay, to be signed on 2027-03-01

        Loan Agreement
          Quay Fund LP, as Borrower: Cy Park

        Promissory Note
          Quay Fund LP, as Maker: Ann Lee

        Advisory Agreement
          Quay Fund LP, as Client: Cy Park
          Dana Ruiz, as Adviser: Cy Park

        4 pages: 4 ready, 0 held up.

        """,
    }
  })
}

test "a list of returns that can't be used exits with 2, and nothing is written" with scenarios {
  with_deal(harbor_deal(), () => {
    command = each("check deal.json", "show deal.json", "build deal.json --out closing")
    expect run_command("{command} --returned none.txt")
      == CommandResult { exit_code: 2, stderr: "packets: none.txt: no such file or folder\n" }

    write_file("back.txt", "consulting/dana/2067fdeb dana\n\nconsulting/holdings/16eabb9c\n")
    expect run_command("{command} --returned back.txt") == CommandResult {
      exit_code: 2,
      stderr: "packets: back.txt: line 3: expected a reference and a signer's id\n",
    }

    expect read_file("closing/checklist.html") is none
  })
}

test "a line with one word is refused, by its number" with scenarios {
  with_deal(lending_deal(), "loan/fund/9c1dbfd5 ann\n\nloan/bank/82abda09\n", () => {
    refused = run_command("{each("check", "status")} deal.json --returned back.txt")
    expect refused.exit_code == 2 and refused.stdout == "" and refused.stderr.contains("line 3")
  })
}

test "a list whose lines end in a bare CR isn't taken for one long comment" with scenarios {
  with_deal(attorney_deal(), "# Monday\rloan/fund/9c1dbfd5 ann\r", () => {
    expect run_command("status deal.json --returned back.txt") == CommandResult {
      exit_code: 2,
      stderr: "packets: back.txt: line 1: a comment runs on into the next line, "
        + "so end each line with LF or CR LF\n",
    }
  })
}

test "a second list of returns is refused, and doesn't replace the first" with scenarios {
  with_deal(attorney_deal(), () => {
    write_file("monday.txt", "loan/fund/9c1dbfd5 ann\nnote/fund/94f6128f cy\n")
    write_file("tuesday.txt", "advice/fund/c1942cad cy\nadvice/dana/7bb86543 cy\n")
    refused = run_command("status deal.json --returned monday.txt --returned tuesday.txt")
    expect refused.exit_code == 2 and refused.stdout == "" and refused.stderr.contains("--returned")
  })
}

test "a repeated option is refused, however it's spelled or placed" with scenarios {
  with_deal(harbor_deal(), () => {
    write_file("one.txt", "")
    write_file("two.txt", "")
    var cases = List<(Text, Text)>()
    for first in ["--returned one.txt", "--returned=one.txt"] {
      for second in ["--returned two.txt", "--returned=two.txt", first] {
        for command in ["check", "show", "status", "build --out one"] {
          cases.push(("--returned", "{first} {second} {command} deal.json"))
          cases.push(("--returned", "{first} {command} deal.json {second}"))
          cases.push(("--returned", "{command} {first} deal.json {second}"))
        }
      }
    }

    for first in ["--out one", "--out=one", "-o one", "-oone"] {
      for second in ["--out two", "--out=two", "-o two", "-otwo", first] {
        cases.push(("--out", "build {first} deal.json {second}"))
      }
    }

    for (option, command) in cases {
      refused = run_command(command)
      expect refused.exit_code == 2 and refused.stdout == ""
      expect refused.stderr.contains("{option} was given twice")
      expect read_file("one/checklist.html") is none and read_file("two/checklist.html") is none
    }
  })
}
