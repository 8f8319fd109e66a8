// The folder that `build` writes.
import json
import time
import server/scenarios {
  CommandResult, check_all_or_nothing, check_concurrent, main_host, read_file, run_command,
  write_file,
}
import ./main { attorney_deal, harbor_deal, held_deal, with_deal }

test "build writes a packet for each signer, and the checklist" with scenarios {
  with_deal(harbor_deal(), () => {
    overview = run_command("check deal.json").stdout
    expect run_command("build deal.json --out closing")
      == CommandResult { stdout: "{overview}Wrote 5 packets and the checklist.\n" }

    for (person, page_count) in [
      ("ann", 2),
      ("chidi", 1),
      ("dana", 4),
      ("emile", 1),
      ("farah", 1),
    ] {
      expect read_file("closing/packet-{person}.html")?.count("Sign here") == page_count
    }

    expect read_file("closing/packet-bo.html") is none
    expect read_file("closing/checklist.html")?.contains("consulting/holdings/16eabb9c") == true
  })
}

test "build sends out the other pages when one is held up" with scenarios {
  with_deal(held_deal(), () => {
    expect run_command("build deal.json --out closing").exit_code == 1
    expect read_file("closing/packet-emile.html") is none
    expect read_file("closing/packet-ann.html") is not none
    expect read_file("closing/checklist.html")?.count("HELD UP") == 1
  })
}

test "build leaves out the sheets that are back, and ticks them" with scenarios {
  back = "consulting/holdings/16eabb9c chidi\nconsulting/dana/2067fdeb dana\n"
  with_deal(harbor_deal(), back, () => {
    overview = run_command("check deal.json").stdout
    expect run_command("build deal.json --returned back.txt --out closing")
      == CommandResult { stdout: "{overview}Wrote 4 packets and the checklist.\n" }
    expect read_file("closing/packet-chidi.html") is none
    expect read_file("closing/packet-dana.html")?.count("Sign here") == 3
    expect read_file("closing/checklist.html")?.count("☑") == 2
  })
}

test "the checklist doesn't disown sheets that were signed before an absence ended" with scenarios {
  with_deal(harbor_deal(), () => {
    awaited = run_command("status deal.json").stdout
    signed = awaited.lines().filter(line => line.contains("/holdings/"))
    write_file("back.txt", signed.join("\n"))
    var later = harbor_deal()
    later.people["bo"].away[0].until = time.Date.of(2027, 2, 21)
    write_file("later.json", json.encode(later))
    expect run_command("build later.json --out closing").exit_code == 0

    checklist = read_file("closing/checklist.html") else panic("it was built")
    expect signed.size == 3 and not signed.any(line => checklist.contains(line.trim().cut(' ').0))
    expect not run_command("status later.json --returned back.txt").stdout.contains("Not counted")
    expect not checklist.contains("another draft")
    expect checklist.contains(
      "A page whose reference isn't here may still be good: add it to the list of returns, "
        + "and run status to see whether it counts."
    )
  })
}

test "build leaves alone a folder that has files in it" with scenarios {
  with_deal(each(harbor_deal(), attorney_deal()), () => {
    write_file("closing/signed.txt", "A signed page.\n")
    expect run_command("build deal.json --out closing") == CommandResult {
      exit_code: 3,
      stderr: "packets: can't write the --out folder: it already exists, so name a new or empty one\n",
    }

    expect read_file("closing/signed.txt") == "A signed page.\n"
    main_host().edit_disk(disk => {
      expect disk.files.keys().filter(path => path.contains("closing")) == ["closing/signed.txt"]
    })
  })
}

test "whatever fails, the folder is whole or missing" with scenarios {
  with_deal(harbor_deal(), () => check_all_or_nothing("build deal.json --out closing"))
}

test "two builds at once never mix their packets" with scenarios {
  with_deal(harbor_deal(), () => {
    write_file("held.json", json.encode(held_deal()))
    check_concurrent("build deal.json --out closing", "build held.json --out closing", busy: [
      "busy",
    ])
  })
}
