# Reviews

## 2027-01-09, at 5768cc0 (after attorneys)

### What was tried
- 167,000 runs on random deals, against a model written for this review. Each deal went through four
  rounds of sheets coming back while absences, attorneys and records changed. The chosen and kept
  blocks, the references, `status`, and the cures that a hold names (rule 8) all agreed.
- Odd amounts, dates, nulls, repeated keys, attorneys and names, including HTML. Lists that were cut
  short, piped, linked, or in other encodings and line endings. Bad `--out` folders, a full disk on
  standard output, and four builds at once.
- 30,000 sheets for one signer, a chain of 2,000 companies, and stale sheets on several shapes of group.
- No packet was seen in a browser, since there was none to use.

No page was given to a signer without authority. There are four bugs, none of them in the choice of
signers. "The example" below is examples/attorney.json.

### Bugs
1. **A second `--returned` silently drops the first list.**
   - Input: monday.txt has `loan/fund/9c1dbfd5 ann` and `note/fund/94f6128f cy`. tuesday.txt has
     `advice/fund/c1942cad cy` and `advice/dana/7bb86543 cy`. Run `status` on the example with
     `--returned monday.txt --returned tuesday.txt`.
   - Right: all three documents are complete, or the command line is refused with exit code 2. A sheet
     that the user listed should be counted or reported.
   - Seen: "Documents complete: 1 of 3", with Monday's sheets awaited and no warning. `build` puts them
     in Ann's and Cy's packets again.
2. **The checklist says that a good sheet is from another draft.**
   - Input: Cy signs `advice/dana/7bb86543` from the example and posts it. Then give Cy `"away": [{}]`
     and build again, before the sheet arrives.
   - Right: the checklist shouldn't disown that sheet. Its wording hasn't changed, and once it's in the
     list, `status` counts the page as signed. It's the only way to release that page.
   - Seen: the page is held up and shows no reference, and the checklist says "A page whose reference
     isn't here is from another draft." Someone who follows that sets the signed sheet aside.
3. **One stale block of three layers takes gigabytes.**
   - Input: c1's signers are c2 and c3, c2's are c4 and c5, and c3's are c6 and c7. Each of c4 to c7
     lists the same nine directors. Every company needs two signatures, and c1 is the only party to
     the only document. List the eight sheets that `status` awaits, change the document's title, and
     run `status` with that list. Such a block is unusual, but the edit is an everyday one.
   - Right: eight lines of "another draft", in seconds. The same page takes 0.01 s before the edit.
     README.md warns only of a dozen layers, or of companies that sign for each other.
   - Seen: it passed 6 GB in 9 s, and was stopped. With eight directors it takes 3.7 s and 1.3 GB for
     one page, and 30 such documents took two minutes after the deal was renamed.
4. **A list whose lines end in a bare CR is silently ignored if it begins with a comment.**
   - Input: `printf '# Monday\rloan/fund/9c1dbfd5 ann\r'` as the example's list. Few programs still
     write such files.
   - Right: the loan is complete, or the list is refused.
   - Seen: Ann's sheet is awaited, and nothing is under "Not counted".

### For the owner to decide
README.md or NOTES.md allows each of these, but they could hurt a user.

- **An attorney's sheet can pass to a namesake with more authority.** In the example, replace Ann among
  Quay GP's signers with a second Bo Marsh ("of York"), also President, with no limit and with Cy as
  attorney. Cy signs the note for the first Bo, whose limit is 500,000. Raise the note to 900,000, and
  it's still complete, although the second Bo was never away and Cy wasn't asked to sign for them.
- **A signed sheet survives any change of value or date that the records allow.** With all of the
  example's sheets back, raise the loan from 900,000 to 900,000,000 and move the signing by a year.
  Every document is still complete, with no warning.
- **A hold can blame an attorney who isn't needed twice.** A company needs both of its members, A and B.
  Ann signs for each, and B also lists Bo, who's away, as a joint signer. The hold says that Bo's
  "attorney, Cy Park, can't give two signatures", but it's Ann who's needed twice, and Bo's return
  wouldn't help.
- **One person entered as "Émile Roy" and "Emile Roy" gives both of two signatures,** with no warning.
- **Seven companies that all sign for each other are enough to exhaust memory.** With three shared
  officers, one stale line passed 6 GB in 6 s, and was stopped. Six companies took 3 s and 1.2 GB.
