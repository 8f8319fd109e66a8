# Notes

## Open questions
- **Does one bad chain hold up a page that has a good one too?** We assume not. If a company's first
  signer loops or leads to nobody, its next recorded signer is tried. The page is held up when no
  choice of signers works.
- **Can one company give both of another's two signatures?** We assume not, even if two of its
  officers sign. It takes two different recorded signers, and nobody may sign for both of them.
- **What if a document states no value?** We assume the worst. A signer with a money limit can't sign
  it, and a rule that asks for two signatures above some amount applies to it.
- **Should namesakes be told apart wherever they're named?** We assume not. Two John Smiths need
  different descriptions, but `check`, the reasons for a hold, the checklist's Party column and the
  name under a line show only the name. Two documents may share a title too, and then only the id in
  a reference tells them apart. The alternative is to print the description or id beside such a name.
- **Should a new value or signing date make earlier pages stale?** We assume not. Neither is on the
  page, so if the same people sign, a page from the earlier draft still matches the checklist.
- **Should the search give up on a block that takes too long?** We assume not, since that could hold
  up a page that can be signed. So a contrived block (see README.md) stalls the whole run.
- **What if a block doesn't fit on one sheet?** It runs on to the next, and only the last has the
  footer and the reference. By the style's measures, that takes about four lines with long chains.

## Rules that must always hold
1. Every party gets exactly one signature block per document, and it names all of that party's roles.
2. Nobody is chosen beyond their recorded authority, at any link of a chain, or while they're away.
3. Where two signatures are needed, two different people give them.
4. A chain that loops or ends without a person holds up its page, and nobody is sent that page.
5. A page isn't held up if the records allow some way to sign it.
6. Each signer gets one packet, with all the pages that they sign and no others, and the checklist
   accounts for every one of those pages. On each page, only the signer's own line is marked.
7. The words under a line give each title and company of that person's chain, in order.
8. Every reason that's given for a hold is true. If ending one absence or lifting one record's limits
   would release the page, the reasons name that person or record.
9. Every id in a deal refers to something, and to one thing only.

## Other rules
- Names count as the same if they differ only in case, spaces, commas, periods, invisible characters,
  the style of their quotes, apostrophes or dashes, or forms such as wide letters. So do descriptions.
  Other differences make two people, even "Émile" and "Emile", or a Latin and a Cyrillic A.
- A name, title, role or description is one line of text, with no control characters. It can't be
  only spaces and invisible characters.
- Two signers are paired as soon as the list allows: the first and second, then the first and third,
  the second and third, and so on. If both lead to one person, the later signer gives way first:
  the earlier one signs in its most preferred way that leaves the later one any way to sign, and the
  later one in its most preferred way with the people who are left.
- The list of signers is in order of preference, and is read only until it gives a way to sign. So a
  signer who may sign alone is used alone, even if one joint signer is listed before them. But if two
  who are listed before them can sign together, that pair is used.
- A hold gives one obstacle for each record of the party, and of each company below it that has no way
  to sign. Where two signers need the same person, it also lists the records below them that can't be
  used, or not alone, since mending one may free that person. The list doesn't say which will.
- People who are parties sign for themselves. Nobody can sign for them while they're away.
- Pages follow the order of the documents and their parties. A role that's repeated is named once.
