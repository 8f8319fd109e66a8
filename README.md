# Closing Signature Packets

`packets` builds the signature pages for a deal with many documents. It follows each party's chain of
companies down to people who may sign, writes the nested wording under every signature line, and makes
a packet for each signer and a checklist for putting the signed pages back. As they come back, it says
whom to chase.

Build it with `stet build`, which writes tmp/main. Then:

    tmp/main check examples/harbor.json                     # who signs each page, and what's held up
    tmp/main show examples/harbor.json consulting           # one document's pages as text, or all
    tmp/main build examples/harbor.json --out tmp/closing   # the packets and the checklist
    tmp/main status examples/harbor.json                    # what's complete, and whom to chase

A page looks like this:

    Harbor Holdings LP,
    a Delaware limited partnership,
    as Client


    By: ____________________________________
        Chidi Okafor,
          as Vice President of Harbor Capital, Inc.,
            acting as Managing Member of Harbor GP LLC, a Delaware limited liability company,
              acting as General Partner of Harbor Holdings LP

    [Signature Page to Consulting Agreement]
    Ref. consulting/holdings/16eabb9c

`build` writes checklist.html, and packet-ID.html for each signer, to print from a browser. The folder
has to be new or empty, so that drafts never mix. An empty one is replaced, so it can't be `.` or a
link, and the folder above it has to exist.

A page with two signers is in both packets, to be signed in counterparts. A page that's held up is in
no packet, and the checklist says which records are in the way. A page's reference changes with its
wording, so a page that was worded differently in an earlier draft won't match the checklist. Nor
will a good sheet from a signer who's no longer preferred, until it's in the list of returns.

The exit code is 0 if all pages are ready, 1 if any is held up (the others are still written), 2 for
a mistake in the deal file, the list of returns or the command line, and 3 if the output couldn't be
written. `status` exits with 0 only if every document is complete, and with 1 until then. A closed
pipe, as with `| head`, ends it quietly with 141.

## Attorneys

A person may name another as their `attorney`, as in [examples/attorney.json](examples/attorney.json).
While they're away, the attorney signs their lines, in their place among a company's signers and within
their scope, limit and term:

    By: ____________________________________
        Cy Park,
          as attorney-in-fact for Bo Marsh,
            acting as President of Quay GP LLC,
              acting as General Partner of Quay Fund LP

The attorney is that sheet's signer, so it goes in their packet and comes back under their id. An
attorney who's away can't act, and their own attorney doesn't step in. Nor can an attorney give both of
two signatures. Other signers are then tried, and if there are none, the page is held up.

## Pages that come back

Every command takes `--returned FILE`, a list of the signed sheets that are back. Each line has a
sheet's reference and its signer's id. Blank lines, and anything from `#` on, are ignored. All the
sheets go in one list: a second `--returned` is refused, as is a second `--out`.

    # Monday's post
    consulting/holdings/16eabb9c chidi
    consulting/dana/2067fdeb dana   # by courier

A page keeps a block that's been signed, even if someone else is preferred now or its signers have
gone away. Its wording has to be unchanged, today's records have to allow it, and at most one of its
sheets can be missing, from someone who isn't away. An attorney's line stands even once the absent
person is back, so long as the deal still names that attorney. NOTES.md has the finer points.

`build` leaves the sheets that are back out of the packets, and ticks them on the checklist. `status`
counts each document's signed pages, and lists what each person still owes, ready to paste into the
list. It also lists each line that doesn't count, with one of these reasons:

| Reason | Meaning |
|-|-|
| no such page | The reference doesn't begin with any page's `document/party/` |
| held up | That page is held up |
| another draft | That page's block has a different reference |
| too many ways to check | The same, but the program gave up on finding this reference's block, so it may be good |
| not its signer | The reference is right, but this person doesn't sign that block |

A reference that isn't the preferred block's has to be compared with every block that it could stand
for. There's one search for a block with all its sheets back, and then one for a block that lacks a
sheet. Each gives up after **50,000,000 steps**, so every machine gives the same answer, and the page is
then treated as if that reference's lines weren't listed. Trying two ways to sign as a pair is one
step. It takes ten for each link of each way that's built, and for each word of a `may_sign` that's
read or copied. The preferred block needs no search, so its sheets are always recognized.

## The deal file

It's JSON, and [examples/harbor.json](examples/harbor.json) is one to start from. Fields marked ? are
optional, and an unknown field is refused.

| Record | Fields |
|-|-|
| The deal | `name`, `signing_date`, `kinds` (a list of the kinds of documents), and `people`, `companies`? and `documents`, each by id |
| A person | `name`, `description`?, `away`? (a list of periods), `attorney`? (another person's id) |
| A company | `name`, `description`?, `signers` (the preferred one first), `two_signatures`? (a list of rules) |
| A signer | `signer` (a person's or a company's id), `title`, `may_sign` (a scope), `up_to`? (the largest value), `term`? (a period), `jointly`? (true if they never sign alone) |
| A two-signature rule | `for` (a scope), `above`? (it only applies to larger values) |
| A document | `title`, `kind`, `value`?, `parties` (a list, each with a `party` id and its `roles`) |

- Ids and kinds are made of lower-case letters, digits, `-` and `_`.
- A scope is a list of kinds and document ids, or `["everything"]`.
- A period has `from`? and `until`?, and includes both days. `{}` means always.
- Amounts are all in one currency, with up to two digits after the point. More are refused, even zeros,
  since `900.000` may mean 900,000.
- People or companies with the same name each need a different `description`, so that nobody is
  entered twice by mistake. Case and accents don't count, in names or in descriptions, and I, i, İ and ı
  are one letter. So "Émile Roy" and "EMILE ROY" are namesakes. Other spellings, such as "Søren" and
  "Soren", still make two people. Everything is printed as it was typed.

## What's proved

These hold for any deal and any list of returns, on every run that finishes.

- **Ids.** A deal is accepted only if every id in it refers to something, and to one thing only,
  every attorney is another person, and no period ends before it begins. Nothing else is refused, apart
  from what the JSON reader rejects and namesakes. The check for namesakes is never skipped.
- **Pages.** Each party to a document gets exactly one page, which has all of its roles there and no
  others.
- **Authority.** On a page that's ready, every link of the chain is one of that company's own records,
  and covers the document's kind or id, its value and the signing date. The chain doesn't loop.
  Each line goes to someone who isn't away, or whose sheet is back.
- **Attorneys.** A line is signed by the person whom the chain leads to, or by the attorney that the
  deal names for them. An attorney signs only what the absent person could have signed. Until a sheet
  of the block is back, an attorney is chosen only for someone who's away.
- **Two signatures.** Wherever the records ask for two, two different signers give them, and nobody
  gets two lines of one block, even as an attorney. The page has one line for each of those people.
  People are told apart by their ids, and noticing that one was entered twice is only tested.
- **Holds.** A page is held up only if the records give no way at all to sign it with the people who
  aren't away, attorneys included. Every hold has at least one reason, and what the reasons say of
  records and absences is true. Whether a reason is what stops the page isn't proved. A hold may say
  that an attorney "can't give two signatures" when it's someone else who's needed twice.
- **Wording.** The heading has the party's name, its description and all of its roles. The words under
  each line are that person's name, whom they're attorney for if anyone, and then each title and
  company of that line's chain, in order, up to the party. The footer names the document.
- **Returns.** A sheet counts as back if the list has its page's reference with its own signer, and not
  otherwise. A block is kept only if at least one of its sheets is back and at most one is missing.
  Finding every block that should be kept is only tested.
- **Giving up.** The program never gives up on the preferred block's reference. One that it gives up on
  is never its page's reference, so none of those lines count.
- **Complete documents.** A document is complete when none of its pages is held up and every sheet of
  those pages is back, and not before. Today's records allow each of its blocks.
- **Packets.** Every sheet of a ready page is either back or in its signer's packet, once, and never
  both. A packet has nothing else. Its sheets are numbered from 1, and on each sheet exactly one line
  is marked "Sign here", which is its signer's.
- **The checklist.** It has exactly one row for each sheet of a ready page, and no other row to tick.
  The row belongs to that sheet's page, and has its signer and its reference. It's marked as back if
  the sheet is, and otherwise has the sheet's number in its packet.

Whether a sheet is back, and so whether a document is complete, rests on its reference. That a
reference changes with the page's wording is only tested. It doesn't change with the document's value
or the signing date, so a sheet that was signed before those changed can still count. An attorney's
sheet can also count for a namesake of the absent person, with the same title and attorney.

Reading the command line, the deal file and the list is only tested. So is printing the pages, packets,
checklist and status, and putting them into files.

## What's only tested

- The order in which signers are preferred. The chosen chain is compared with that of a model that
  tries every possibility, on small random deals with several documents and every kind of rule.
- That a block is kept whenever the rule says so, and which of several is. The model lists every block
  that the records allow, on the same deals with random lists of returns.
- That a page is otherwise as if the lines that were given up on weren't listed, which is compared with
  the model under small limits.
- That the limit is high enough for the deals below, and low enough to end a search in seconds.
- That with nothing back, the answers and references are what they were before returns were tracked,
  and that with no attorney, they're what they were before there were attorneys.
- The sentence that states each reason for a hold, and which records a hold names. One test mends each
  absence and each record in turn, and expects the hold to name any that would release the page.
- The layout of the HTML files and of what the commands print, which packet goes in which file, and
  why a line of the list isn't counted. They are read back and compared with the model. No test shows
  them in a browser.
- Decoding the JSON and its amounts, reading the list, finding namesakes and blank names, the
  messages for mistakes, and the exit codes.
- That a page's reference changes with its wording. It ends in a 32-bit hash, so two wordings could
  share one by rare chance, and a sheet of one would then count for the other.
- That the searches finish, and that the program doesn't crash.
- That the folder is whole or missing after a crash, a failing disk or two builds at once.

Building 30,000 pages takes about two seconds. The search for the preferred block never gives up, so it
can be very slow on a single block that nests many two-signature companies with too few people between
them, such as nine that are all directors of each other, or seven that each list the others before
twelve shared directors. So can a chain of 25 companies that each list the next twice, first as a joint
signer. Explaining a hold searches again for each record that it looks at.

`status` takes about a second for 30,000 pages with all their sheets back. A reference that isn't the
preferred block's takes longest if it's from another draft or lacks a sheet. For 30,000 of those, that's
about 2 seconds if each company has ten signers, and 10 if it has fifty. Each layer of companies that
can all sign through the same two others multiplies the time by about five: three layers took 32
seconds, and six took a tenth of a second for each page. It gives up on eight layers, or on seven
companies that all sign for each other through three officers. In the deals that were tried, giving up
took under a second for each reference, and at most about 110 MB.

An attorney's sheet could be for anyone who names them. If all of a company's signers name the same
one, 30,000 such references take about 5 seconds with ten signers, and two minutes with fifty.
