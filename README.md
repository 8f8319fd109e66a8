# Closing Signature Packets

`packets` is a command for a legal team that's closing a deal with many documents. You list the
documents, their parties, and your records of who may sign for each company. It follows each party's
chain of companies down to people who may sign, and words the signature pages. Then it makes a packet
for each signer, and a checklist for putting the signed pages back. As they come back, it tells you
whom to chase.

Each party to a document gets one *page*. The page has one *block* of signature lines, with a line for
each person who signs. Each of them signs their own copy of the page, which is called a *sheet*. A page
that nobody can sign is *held up*.

## A closing from start to finish

Run `stet build` in this folder, which writes the program to tmp/main. The steps below use the deal in
[examples/harbor.json](examples/harbor.json).

**1. Check who signs.** If a page is held up, `check` says which records are in the way.

```console
$ tmp/main check examples/harbor.json
Project Harbor, to be signed on 2027-03-01

Share Purchase Agreement
  Harbor Holdings LP, as Buyer: Ann Lee
  Dana Ruiz, as Seller and Sellers' Representative: Dana Ruiz
  Ruiz & Daughters Boatworks LLC, as the Company: Dana Ruiz

Credit Agreement
  Harbor Holdings LP, as Borrower and Pledgor: Ann Lee
  Ruiz & Daughters Boatworks LLC, as Guarantor: Dana Ruiz
  Northgate Bank plc, as Lender, Administrative Agent and Collateral Agent: Émile Roux and Farah Khan

Consulting Agreement
  Harbor Holdings LP, as Client: Chidi Okafor
  Dana Ruiz, as Consultant: Dana Ruiz

8 pages: 8 ready, 0 held up.
```

**2. Read the pages.** `show` prints one document's pages, or all of them if you name no document. At
the foot of each page is its *reference*, which changes with its wording.

```console
$ tmp/main show examples/harbor.json consulting
Harbor Holdings LP,
a Delaware limited partnership,
as Client


By: ____________________________________
    Chidi Okafor,
      as Vice President of Harbor Capital, Inc.,
        acting as Managing Member of Harbor GP LLC, a Delaware limited liability company,
          acting as General Partner of Harbor Holdings LP

[Signature Page to Consulting Agreement]
Ref. consulting/holdings/16eabb9c

========================================================================

Dana Ruiz,
an individual,
as Consultant


____________________________________
Dana Ruiz

[Signature Page to Consulting Agreement]
Ref. consulting/dana/2067fdeb
```

**3. Build the packets.** `build` prints the same list as `check`, and writes files that you print from
a browser. A page with two signers is in both of their packets, to be signed in counterparts. A page
that's held up is in no packet, and the checklist says why.

```console
$ tmp/main build examples/harbor.json --out tmp/closing | tail -n 2
8 pages: 8 ready, 0 held up.
Wrote 5 packets and the checklist.
$ ls -1 tmp/closing
checklist.html
packet-ann.html
packet-chidi.html
packet-dana.html
packet-emile.html
packet-farah.html
```

The folder has to be new or empty, so that drafts never mix, and the folder above it has to exist. An
empty folder is replaced, so it can't be `.` or a link, and it can lose a team's shared access.

**4. List the sheets that come back, and see whom to chase.** Each line of the list has a sheet's
reference and its signer's id. You can paste the lines that `status` awaits into it as they arrive.

```console
$ cat examples/harbor-returns.txt
# Monday's post
consulting/holdings/16eabb9c chidi
consulting/dana/2067fdeb dana   # by courier
credit/bank/8e532b0b emile
$ tmp/main status examples/harbor.json --returned examples/harbor-returns.txt
Project Harbor, to be signed on 2027-03-01

Share Purchase Agreement: 0 of 3 signed
Credit Agreement: 0 of 3 signed
Consulting Agreement: complete

Awaited from Ann Lee
  spa/holdings/af4ae17d ann
  credit/holdings/e55cd2d0 ann

Awaited from Dana Ruiz
  spa/dana/6a836c21 dana
  spa/works/9a9f14db dana
  credit/works/919b87d2 dana

Awaited from Farah Khan
  credit/bank/8e532b0b farah

Documents complete: 1 of 3.
```

Every command exits with one of these codes.

| Code | Meaning |
|-|-|
| 0 | All the pages are ready. For `status`, every document is complete. |
| 1 | A page is held up, though the others are still written. For `status`, a document isn't complete yet. |
| 2 | There's a mistake in the deal file, the list of returns or the command line. |
| 3 | The output couldn't be written. |
| 141 | The output went to a pipe that was closed, as with `head`. |

## The deal file

The deal file is JSON, and you can start from a copy of the example. Fields marked ? are optional, and
an unknown field is refused.

| Record | Fields |
|-|-|
| The deal | `name`, `signing_date`, `kinds` (a list of the kinds of documents), and `people`, `companies`? and `documents`, each by id |
| A person | `name`, `description`?, `away`? (a list of periods), `attorney`? (another person's id) |
| A company | `name`, `description`?, `signers` (the preferred one first), `two_signatures`? (a list of rules) |
| A signer | `signer` (a person's or a company's id), `title`, `may_sign` (a scope), `up_to`? (the largest value), `term`? (a period), `jointly`? (true if they never sign alone) |
| A two-signature rule | `for` (a scope), `above`? (it only applies to larger values) |
| A document | `title`, `kind`, `value`?, `parties` (a list, each with a `party` id and its `roles`) |

- Ids and kinds are made of lower-case letters, digits, `-` and `_`.
- A scope is a list of kinds and document ids, or `["everything"]`.
- A period has `from`? and `until`?, and includes both days. `{}` means always.
- Amounts are all in one currency, with up to two digits after the point. More are refused, even zeros,
  since `900.000` may mean 900,000.
- People or companies with the same name each need a different `description`, so that nobody is
  entered twice by mistake. Case and accents don't count, in names or in descriptions, and I, i, İ and ı
  are one letter. So "Émile Roy" and "EMILE ROY" are namesakes. Other spellings, such as "Søren" and
  "Soren", still make two people. Everything is printed as it was typed.
- A name that's pasted with an invisible direction mark, such as U+200E, is refused with "must be one
  line of text, and not blank". Type the name again to get rid of the mark.

## Attorneys

A person may name another as their `attorney`, as in [examples/attorney.json](examples/attorney.json).
While they're away, the attorney signs their lines, in their place among a company's signers and within
their scope, limit and term:

    By: ____________________________________
        Cy Park,
          as attorney-in-fact for Bo Marsh,
            acting as President of Quay GP LLC,
              acting as General Partner of Quay Fund LP

The attorney is that sheet's signer, so it goes in their packet and comes back under their id. An
attorney who's away can't act, and their own attorney doesn't step in. Nor can an attorney give both of
two signatures. Other signers are then tried, and if there are none, the page is held up.

## Pages that come back

Every command takes the list of returns, as `--returned FILE`. Blank lines in it are ignored, and so is
anything from `#` on. All the sheets go in one list, so a second `--returned` is refused, as is a second
`--out`. `build` leaves the sheets that are back out of the packets, and ticks them on the checklist.

A page keeps a block that's been signed, even if someone else is preferred now or its signers have gone
away. All of these have to hold:

- Its wording is unchanged, so it still has the reference that's in the list.
- Today's records allow it, by every scope, limit, term and need for two signatures along its chain.
- At least one of its sheets is back and at most one is missing, from someone who isn't away.
- The deal still names each attorney who has a line. The absent person may be back.
- The program doesn't give up on its reference (see [Limits and times](#limits-and-times)).

A line of the list counts if it has the reference of its page's block, and one of that block's signers.
`status` lists each line that doesn't count, with one of these reasons.

| Reason | Meaning |
|-|-|
| no such page | The reference doesn't begin with any page's `document/party/`. |
| held up | That page is held up. |
| another draft | That page's block has a different reference. |
| too many ways to check | That page's block has a different reference, but the program gave up on finding this one's block, so the sheet may be good. |
| not its signer | The reference is right, but this person doesn't sign that block. |

Take care with these once signing has begun:

- Changing any word on a page changes its reference. So does changing the deal's name, or the id of a
  person who signs it, though neither is among its words. Those signed sheets then stop counting.
- Changing a document's value or the signing date doesn't change a reference. A sheet that was signed
  before the change still counts if the records allow it.
- If someone signs a page of three lines and then goes away, the page can be held up until another of
  its sheets is back, since two are missing.
- A good sheet from a signer who's no longer preferred won't match the checklist until it's in the list
  of returns.
- An attorney's sheet can count for a namesake of the absent person, with the same title and attorney.

[NOTES.md](NOTES.md) has the finer rules, such as how signers are paired and which of several signed
blocks is kept.

## What's proved

The compiler proves that these hold for any deal and any list of returns, on every run that finishes.

- **Ids.** A deal is accepted only if every id in it refers to something, and to one thing only,
  every attorney is another person, and no period ends before it begins. Nothing else is refused, apart
  from what the JSON reader rejects and namesakes. The check for namesakes is never skipped.
- **Pages.** Each party to a document gets exactly one page, which has all of its roles there and no
  others.
- **Authority.** On a page that's ready, every link of the chain is one of that company's own records,
  and covers the document's kind or id, its value and the signing date. The chain doesn't loop.
  Each line goes to someone who isn't away, or whose sheet is back.
- **Attorneys.** A line is signed by the person whom the chain leads to, or by the attorney that the
  deal names for them. An attorney signs only what the absent person could have signed. Until a sheet
  of the block is back, an attorney is chosen only for someone who's away.
- **Two signatures.** Wherever the records ask for two, two different signers give them, and nobody
  gets two lines of one block, even as an attorney. The page has one line for each of those people.
  People are told apart by their ids, and noticing that one was entered twice is only tested.
- **Holds.** A page is held up only if the records give no way at all to sign it with the people who
  aren't away, attorneys included. Every hold has at least one reason, and what the reasons say of
  records and absences is true. Whether a reason is what stops the page isn't proved. A hold may say
  that an attorney "can't give two signatures" when it's someone else who's needed twice.
- **Wording.** The heading has the party's name, its description and all of its roles. The words under
  each line are that person's name, whom they're attorney for if anyone, and then each title and
  company of that line's chain, in order, up to the party. The footer names the document.
- **Returns.** A sheet counts as back if the list has its page's reference with its own signer, and not
  otherwise. A block is kept only if at least one of its sheets is back and at most one is missing.
  Finding every block that should be kept is only tested.
- **Giving up.** The program never gives up on the preferred block's reference. One that it gives up on
  is never its page's reference, so none of those lines count.
- **Complete documents.** A document is complete when none of its pages is held up and every sheet of
  those pages is back, and not before. Today's records allow each of its blocks.
- **Packets.** Every sheet of a ready page is either back or in its signer's packet, once, and never
  both. A packet has nothing else. Its sheets are numbered from 1, and on each sheet exactly one line
  is marked "Sign here", which is its signer's.
- **The checklist.** It has exactly one row for each sheet of a ready page, and no other row to tick.
  The row belongs to that sheet's page, and has its signer and its reference. It's marked as back if
  the sheet is, and otherwise has the sheet's number in its packet.

The proofs stop short of reading the command line, the deal file and the list, and of printing the
results and putting them into files. Whether a sheet is back, and so whether a document is complete,
also rests on its reference, and the reference is only tested.

## What's only tested

Many of the tests compare the program with a slow model that tries every possibility, on small random
deals with several documents and every kind of rule.

- Signers are chosen in the model's order of preference.
- A block is kept whenever the model keeps one, and it's the same block, for random lists of returns.
- Where the program gives up, a page is as if those lines weren't listed. That's compared with the model
  under small limits.
- The limit on a search is high enough for the deals that it has to finish, and low enough to end a
  search in seconds.
- A page's reference changes with its wording. It ends in a 32-bit hash, so a sheet from another draft
  has one chance in four billion of counting for each block that it's compared with. An ordinary page
  has a few hundred blocks at most.
- References are what earlier versions of the program gave.
- Each reason for a hold is worded truly, and the right records are named. One test mends each absence
  and each record in turn, and expects the hold to name any that would release the page.
- The HTML files and what the commands print are read back and compared with the model. That covers
  their layout, which packet goes in which file, and why a line of the list isn't counted. No test shows
  them in a browser.
- The JSON, its amounts and the list are read correctly, and namesakes and blank names are found. Each
  mistake gets the right message and exit code.
- The searches finish, and the program doesn't crash.
- The folder is whole or missing after a crash, a failing disk or two builds at once.

To check all of this, run `stet prove --thorough` and then `stet test --thorough --scripts`.

## Limits and times

Building 30,000 pages takes about two seconds, and `status` takes about a second with all their sheets
back. Scopes that list documents one by one take much memory in a huge deal, about 0.5 GB for 10,000
pages, so name kinds where you can.

**The search for the preferred block has no limit.** One block can stall the whole run if it nests many
two-signature companies with too few people between them. Nine that are all directors of each other are
very slow, and so are seven that each list the others before twelve shared directors. So is a chain of
25 companies that each list the next twice, first as a joint signer. Explaining a hold searches again
for each record that it looks at.

**The search for a returned reference gives up after 50,000,000 steps.** The preferred block's sheets
need no search, so they're always recognized. Any other reference has to be compared with every block
that it could stand for. There's one search for a block with all its sheets back, and then one for a
block that lacks a sheet, and each has the whole limit. If one gives up, the page is treated as if that
reference's lines weren't listed.

The limit is in steps so that every machine gives the same answer. Trying two ways to sign as a pair is
one step. It takes ten for each link of each way that's built, and for each word of a `may_sign` that's
read or copied.

A search takes longest if its reference is from another draft or lacks a sheet. The program finishes
these deals, and never gives up on them. In a *layer*, the companies can all sign through the same two
others, and each layer multiplies the time by about five.

| Deal | Time for such references |
|-|-|
| Each company has ten signers. | 30,000 take about 2 seconds. |
| Each company has fifty signers. | 30,000 take about 10 seconds. |
| A company's ten signers all name the same attorney, whose sheet could be for any of them. | 30,000 take about 5 seconds. |
| A company's fifty signers all name the same attorney. | 30,000 take about two minutes. |
| There are three layers of companies. | 30,000 take about 32 seconds. |
| There are six layers of companies. | Each takes about a tenth of a second. |

It does give up on eight layers, and on seven companies that all sign for each other through three
officers. In the deals that were tried, giving up took under a second for each reference, and at most
about 110 MB.
