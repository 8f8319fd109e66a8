# Notes

## Open questions
There are none.

## Rules that must always hold
1. Every party gets exactly one signature block per document, and it names all of that party's roles.
2. Nobody signs beyond their recorded authority: not at any link of a chain, not as an attorney for
   someone who couldn't have signed, and not because an amount was misread.
3. Nobody who's away is chosen, unless their sheet of that block is back.
4. Where two signatures are needed, two different people give them. Nobody is on two lines of a block,
   whether they sign those lines or an attorney signs for them.
5. A chain that loops or ends without a person is never used. A page is held up if the records allow
   no way to sign it, and not otherwise, and nobody is sent a page that's held up.
6. Every sheet of a ready page is either back or in its signer's one packet, never both. A packet has
   nothing else, and the checklist accounts for every sheet. On each, only the signer's own line is
   marked.
7. The words under a line give each title and company of that person's chain, in order.
8. Every reason that's given for a hold is true. If ending one absence or lifting one record's limits
   would release the page, the reasons name that person or record.
9. Every id in a deal refers to something, and to one thing only.
10. A document is never called complete unless each of its pages has a block that today's records
    allow, with a sheet back from every one of its signers.
11. Every sheet that's listed is counted, or reported by `status`, or else the run is refused.
12. No new version of the program changes a reference, since references are on signed paper.
13. The program never gives up on the preferred block's reference, or on the deals that README.md says
    it finishes. Giving up changes no reference, and no sheet counts that wouldn't count without the
    lines that were given up on. So another good block of that page may be kept in its place.

## Other rules

### Choosing signers
- A company's list of signers is read only until it gives a way to sign, passing over any signer that
  loops or leads to nobody. So a signer who may sign alone is used alone, even if one joint signer is
  listed before them. But if two who are listed before them can sign together, that pair is used.
- Two signers are paired as soon as the list allows: the first and second, then the first and third,
  the second and third, and so on. If both lead to one person, the later signer gives way first:
  the earlier one signs in its most preferred way that leaves the later one any way to sign, and the
  later one in its most preferred way with the people who are left.
- One company can't give both of another's two signatures, even if two of its officers sign. It takes
  two different recorded signers.
- If a document states no value, a signer with a money limit can't sign it, and a rule that asks for
  two signatures above some amount applies to it.

### Keeping a signed block
- A signed pair stays good if the signers were reordered, or if one would now do.
- If a kept block lacks an attorney's sheet, the attorney is still the one who's asked for it, even
  once the absent person is back.
- Of several blocks that could be kept, one with nothing missing comes first, and then the one whose
  reference comes last in the list. A reference takes its place from the last line that has it, even if
  that line repeats a sheet or names someone who isn't its signer.
- A page that keeps no block is chosen as if nothing were back.
- If two namesakes have the same attorney and title in one company, the attorney's sheet counts for
  whichever has the authority.

### The reasons for a hold
- A hold gives one obstacle for each record of the party, and of each company below it that has no way
  to sign. If it says that a person is away, it adds that their attorney is too, if they have one.
- Where two signers need the same person, a hold also lists the records below them that can't be used,
  or not alone, and each absent person there whose attorney would sign. Mending one of those may free
  that person, but the list doesn't say which will.
- A hold also names any other absence or record that alone keeps a signed block from being kept. That
  can only add a line if a sheet of that page is back from someone who's away. The absence may be an
  attorney's, even though the person they act for is back.
- On a page that's held up, `status` says "held up" even of a line whose reference was given up on. The
  hold still names a record that alone keeps that block from counting, if mending it would release the
  page (rule 8).

### Reading the files
- A name, title, role or description is one line of text, with no control characters. It can't be
  only spaces and invisible characters.
- Names also count as the same if they differ only in spaces, commas, periods, invisible characters,
  the style of their quotes, apostrophes or dashes, or forms such as wide letters. So do descriptions.
  The accents that don't count are U+0300 to U+036F, alone or within a letter, and a Greek ᾳ matches
  both α and its capitals, ΑΙ. A Latin and a Cyrillic A are different letters.
- An `attorney` of `null` is refused.
- A list of returns has to be UTF-8, and a byte-order mark at its start is ignored. Its lines end in LF
  or CR LF. It's refused if a comment runs on past another kind of line break, such as a bare CR, into
  what could be a sheet.

### What's printed
- Pages follow the order of the documents and their parties. A role that's repeated is named once.
- `check`, `status`, the reasons for a hold, the checklist's Party column and the name under a line
  show a name without its description, even a namesake's. So does "as attorney-in-fact for". Two
  documents may share a title too, and then only the id in a reference tells them apart.
- A line that's signed for a company or by an attorney begins with "By:".
- A block that doesn't fit on one sheet runs on to the next, and only the last has the footer and the
  reference. By the style's measures, that takes about four lines with long chains.
- `status` lists a line that doesn't count each time that it appears. It writes its counts as `check`
  does, as in 1,000, but not its line numbers, and shows a control character from the list as U+FFFD.
