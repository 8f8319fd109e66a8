# Notes

## Open questions
- **May another block's sheets count when the program gives up on a reference?** The ticket treats the
  page as if those lines weren't listed, but also says that giving up never makes a sheet count. If the
  list has a second good block, it's kept, though the one that was given up on might have come first.
  We assume that's meant: no sheet counts that wouldn't count without those lines.

## Rules that must always hold
1. Every party gets exactly one signature block per document, and it names all of that party's roles.
2. Nobody is chosen beyond their recorded authority, at any link of a chain. Nobody who's away is
   chosen, unless their sheet of that block is back.
3. Where two signatures are needed, two different people give them. That goes for attorneys too.
4. A chain that loops or ends without a person holds up its page, and nobody is sent that page.
5. A page isn't held up if the records allow some way to sign it.
6. Every sheet of a ready page is either back or in its signer's one packet, never both. A packet has
   nothing else, and the checklist accounts for every sheet. On each, only the signer's own line is
   marked.
7. The words under a line give each title and company of that person's chain, in order.
8. Every reason that's given for a hold is true. If ending one absence or lifting one record's limits
   would release the page, the reasons name that person or record.
9. Every id in a deal refers to something, and to one thing only.
10. A document is never called complete unless each of its pages has a block that today's records
    allow, with a sheet back from every one of its signers.
11. With nothing back, every answer and reference is as it was before returns were tracked.
12. An attorney never signs beyond the recorded authority of the person they act for.
13. A deal that names no attorney gets the same answers and references as before there were attorneys.
14. Nobody signs beyond their authority because an amount was misread.
15. Every sheet that's listed is counted, or reported by `status`, or else the run is refused.
16. The program never gives up on the preferred block's reference, or on a deal that README.md gives
    times for. Giving up changes no reference, and never makes a sheet count.

## Other rules
- If a company's first signer loops or leads to nobody, its next recorded signer is tried. The page is
  held up when no choice of signers works.
- One company can't give both of another's two signatures, even if two of its officers sign. It takes
  two different recorded signers, and nobody may sign for both of them.
- If a document states no value, a signer with a money limit can't sign it, and a rule that asks for
  two signatures above some amount applies to it.
- Namesakes need different descriptions, but `check`, `status`, the reasons for a hold, the checklist's
  Party column and the name under a line show only the name. Two documents may share a title too, and
  then only the id in a reference tells them apart.
- A new value or signing date doesn't change a reference, since neither is on the page.
- The search for the preferred block never gives up, so a contrived one (see README.md) stalls the
  whole run.
- `status` says "too many ways to check" only where it would have said "another draft". A line for a
  page that's held up still says "held up", even if its reference was given up on. Its hold still
  names a record that alone keeps that block from counting, if mending it would release the page (rule 8).
- A block that doesn't fit on one sheet runs on to the next, and only the last has the footer and the
  reference. By the style's measures, that takes about four lines with long chains.
- Names count as the same if they differ only in case, accents (U+0300 to U+036F, alone or within a
  letter), spaces, commas, periods, invisible characters, the style of their quotes, apostrophes or
  dashes, or forms such as wide letters. So do descriptions. Other differences make two people, even a
  Latin and a Cyrillic A. A Greek ᾳ matches both α and its capitals, ΑΙ.
- A name, title, role or description is one line of text, with no control characters. It can't be
  only spaces and invisible characters.
- Two signers are paired as soon as the list allows: the first and second, then the first and third,
  the second and third, and so on. If both lead to one person, the later signer gives way first:
  the earlier one signs in its most preferred way that leaves the later one any way to sign, and the
  later one in its most preferred way with the people who are left.
- The list of signers is in order of preference, and is read only until it gives a way to sign. So a
  signer who may sign alone is used alone, even if one joint signer is listed before them. But if two
  who are listed before them can sign together, that pair is used.
- A hold gives one obstacle for each record of the party, and of each company below it that has no way
  to sign. Where two signers need the same person, it also lists the records below them that can't be
  used, or not alone, since mending one may free that person. The list doesn't say which will.
- A hold also names any other absence or record that alone keeps a signed block from being kept. That
  can only add a line if a sheet of that page is back from someone who's away. The absence may be an
  attorney's, even though the person they act for is back.
- A person's `attorney` has to be another person's id. Even `null` is refused.
- Someone who isn't away signs for themselves. While they're away, their attorney signs their lines, as
  a party or for a company, with their place among the signers and their scope, limit and term.
- Nobody is on two lines of a block, whether they sign them or are signed for. So an attorney can't give
  both of two signatures, even for two people.
- An attorney who's away can't act, and their own attorney doesn't step in. A hold that says a person is
  away then adds that their attorney is too.
- An attorney's line begins "By:", and names the absent person without a description. The attorney is
  that sheet's signer everywhere, including the list of returns. If two namesakes have the same
  attorney and title in one company, their lines share a reference, and the sheet counts for whichever
  has the authority.
- Where two signers need the same person, a hold also names each absent person there whose attorney
  would sign, since their return may free that attorney.
- Pages follow the order of the documents and their parties. A role that's repeated is named once.
- A page keeps a block, whoever is preferred now, if all of these hold. Other pages are chosen as if
  nothing were back.
  - Worded as the deal now stands, it has a returned reference.
  - At least one of its sheets is back, and at most one is missing.
  - Today's records allow it: every link's scope, limit and term, and every need for two signatures. A
    pair stays good if the signers were reordered, or if one would now do.
  - The deal still names each attorney who has a line. The absent person may be back, and the attorney
    is then still the one who's asked for a missing sheet.
  - The person whose sheet is missing isn't away.
  - Its reference doesn't have too many ways to check (see README.md).
- Among several such blocks, one with nothing missing is kept, and then the one whose reference comes
  last in the list. A reference takes its place from the last line that has it, even if that line
  repeats a sheet or names someone who isn't its signer.
- A reference's hash has 32 bits. So a sheet from another draft has one chance in four billion of
  matching each block that it's compared with, which is a few hundred at most in an ordinary deal.
- A line of the list counts only if it has the reference of its page's block, and one of that block's
  signers. `status` lists every other line, repeats included.
- A list of returns that isn't UTF-8 is unreadable. A byte-order mark at its start is ignored.
- A list's lines end in LF or CR LF. It's refused if a comment runs on past another kind of line break,
  such as a bare CR, into what could be a sheet.
- `status` writes its counts as `check` does, as in 1,000, but not its line numbers. It shows a control
  character from the list as U+FFFD.
