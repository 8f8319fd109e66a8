# Reviews

## 2027-01-09, at 5768cc0 (after attorneys)

### What was tried
- 167,000 runs on random deals, against a model written for this review. Each deal went through four
  rounds of sheets coming back while absences, attorneys and records changed. The chosen and kept
  blocks, the references, `status`, and the cures that a hold names (rule 8) all agreed.
- Odd amounts, dates, nulls, repeated keys, attorneys and names, including HTML. Lists that were cut
  short, piped, linked, or in other encodings and line endings. Bad `--out` folders, a full disk on
  standard output, and four builds at once.
- 30,000 sheets for one signer, a chain of 2,000 companies, and stale sheets on several shapes of group.
- No packet was seen in a browser, since there was none to use.

No page was given to a signer without authority. There are four bugs, none of them in the choice of
signers. "The example" below is examples/attorney.json.

### Bugs
1. **A second `--returned` silently drops the first list.**
   - Input: monday.txt has `loan/fund/9c1dbfd5 ann` and `note/fund/94f6128f cy`. tuesday.txt has
     `advice/fund/c1942cad cy` and `advice/dana/7bb86543 cy`. Run `status` on the example with
     `--returned monday.txt --returned tuesday.txt`.
   - Right: all three documents are complete, or the command line is refused with exit code 2. A sheet
     that the user listed should be counted or reported.
   - Seen: "Documents complete: 1 of 3", with Monday's sheets awaited and no warning. `build` puts them
     in Ann's and Cy's packets again.
2. **The checklist says that a good sheet is from another draft.**
   - Input: Cy signs `advice/dana/7bb86543` from the example and posts it. Then give Cy `"away": [{}]`
     and build again, before the sheet arrives.
   - Right: the checklist shouldn't disown that sheet. Its wording hasn't changed, and once it's in the
     list, `status` counts the page as signed. It's the only way to release that page.
   - Seen: the page is held up and shows no reference, and the checklist says "A page whose reference
     isn't here is from another draft." Someone who follows that sets the signed sheet aside.
3. **One stale block of three layers takes gigabytes.**
   - Input: c1's signers are c2 and c3, c2's are c4 and c5, and c3's are c6 and c7. Each of c4 to c7
     lists the same nine directors. Every company needs two signatures, and c1 is the only party to
     the only document. List the eight sheets that `status` awaits, change the document's title, and
     run `status` with that list. Such a block is unusual, but the edit is an everyday one.
   - Right: eight lines of "another draft", in seconds. The same page takes 0.01 s before the edit.
     README.md warns only of a dozen layers, or of companies that sign for each other.
   - Seen: it passed 6 GB in 9 s, and was stopped. With eight directors it takes 3.7 s and 1.3 GB for
     one page, and 30 such documents took two minutes after the deal was renamed.
4. **A list whose lines end in a bare CR is silently ignored if it begins with a comment.**
   - Input: `printf '# Monday\rloan/fund/9c1dbfd5 ann\r'` as the example's list. Few programs still
     write such files.
   - Right: the loan is complete, or the list is refused.
   - Seen: Ann's sheet is awaited, and nothing is under "Not counted".

### For the owner to decide
README.md or NOTES.md allows each of these, but they could hurt a user.

- **An attorney's sheet can pass to a namesake with more authority.** In the example, replace Ann among
  Quay GP's signers with a second Bo Marsh ("of York"), also President, with no limit and with Cy as
  attorney. Cy signs the note for the first Bo, whose limit is 500,000. Raise the note to 900,000, and
  it's still complete, although the second Bo was never away and Cy wasn't asked to sign for them.
- **A signed sheet survives any change of value or date that the records allow.** With all of the
  example's sheets back, raise the loan from 900,000 to 900,000,000 and move the signing by a year.
  Every document is still complete, with no warning.
- **A hold can blame an attorney who isn't needed twice.** A company needs both of its members, A and B.
  Ann signs for each, and B also lists Bo, who's away, as a joint signer. The hold says that Bo's
  "attorney, Cy Park, can't give two signatures", but it's Ann who's needed twice, and Bo's return
  wouldn't help.
- **One person entered as "Émile Roy" and "Emile Roy" gives both of two signatures,** with no warning.
- **Seven companies that all sign for each other are enough to exhaust memory.** With three shared
  officers, one stale line passed 6 GB in 6 s, and was stopped. Six companies took 3 s and 1.2 GB.

## 2027-01-09, at db9e03c (a second look at the same code)

The code hasn't changed since the review above, so its four bugs are still open.

### What was tried
- Names in other alphabets and in capitals, with unusual punctuation and direction marks. Escaped keys,
  wrong types and terminal escapes in the deal file. Mistyped lists, and ones with no-break spaces.
- Edits after signing that leave a page's words alone, a party removed, and signers who leave midway.
- Each spelling of `--out`, the folder's permissions, the longest ids, and a build killed and run again.
- Speed: corporate directors on each other's boards, scopes that list documents one by one, 30,000
  signers, and 30,000 holds with a sheet back from someone who's away. With nothing back, none of
  24,000 random groups of up to nine companies took over half a second.
- Printing is still unseen, including a block that runs on to a second sheet. There's no browser here,
  and Stet's screenshots need one.

### Bugs
1. **A Turkish name and its capitals count as two people, so one person gives both signatures.**
   - Input: in examples/harbor.json, name `emile` "Ayşe Yılmaz" and `farah` "AYŞE YILMAZ". Run `check`.
   - Right: exit code 2, as for "Ayşe Kaya" and "AYŞE KAYA". NOTES.md says that names are the same if
     they differ only in case.
   - Seen: exit code 0, and the bank's two signatures go to "Ayşe Yılmaz and AYŞE YILMAZ". "Ali Demir"
     and "ALİ DEMİR" pass too, as do the Greek "Νίκος Παππάς" and "ΝΙΚΟΣ ΠΑΠΠΑΣ".
2. **A stale block of just four signatures takes minutes in a small deal.** This is like bug 3 above,
   with a more usual block.
   - Input: c's signers are t0 and t1. Each of t0 to t3 lists the same twelve directors, and then the
     other three of those companies. Every company needs two signatures, and c is the only party to ten
     documents. List the 40 sheets that `status` awaits, change the titles, and run it with that list.
   - Right: 40 lines of "another draft", in seconds. It takes 0.01 s with nothing back. README.md warns
     of "many companies that all sign for each other", and here there are four.
   - Seen: the right answer after 143 s. One page also passed 15 s, and was stopped, with no loop at
     all: six companies in a row, each needing two signatures and listing the next and then the same
     seven directors.

### For the owner to decide
- **A value of `900.000` is read as nine hundred,** though much of Europe writes 900,000 that way, and
  README.md allows only two decimal places. `900.001` is refused. Give the loan in
  examples/attorney.json that value, and Cy signs it for Bo, whose limit is 500,000. No output shows a
  value, so nobody would notice.
- **Correcting the deal's name voids every signed sheet.** With all nine of Harbor's sheets back, change
  "Project Harbor" to "Project Harbour". `show` prints the same words apart from the references, but
  all nine are "another draft" and are asked for again. A test expects this, but neither README.md nor
  NOTES.md mentions it. Changing a person's id does the same to their pages.
- **Someone who signs first and then leaves can hold up a page of three lines.** Ann, Bo and Cy all have
  to sign. Ann's sheet is back, she goes away, and the other two are still here. Two sheets are
  missing, so the page is held up because "Ann ... is away", and Bo and Cy are no longer chased or
  given it. The hold doesn't say that either one's sheet would release it.
- **Scopes that list documents by id take a lot of memory in the largest deals.** Take test/large.sh's
  deal, and list all 300 ids in each `may_sign`. `check` gives the same answer in 4.2 GB, up from
  0.12 GB. With half of the sheets back and the signers reversed, `status` passed 8 GB, and was
  stopped. With 30 documents it takes 0.1 GB.
- **An empty `--out` folder loses its group.** One that was shared with a team (group staff, mode 2770)
  came back with the builder's own group and mode 750, which shuts the team out. A private one stays
  private.
- **A name that's pasted with an invisible direction mark, such as U+200E, is refused** as "must be one
  line of text, and not blank". It looks like one line, and nothing says which character to remove.
