# Notes

## Open questions about the spec
- **May one sponsor be read in back-to-back episodes?** The spec separates *two* sponsors, so it may.
- **Does a plan have to deliver every contracted read?** The spec only forbids going over. A season
  can be oversold, so a plan that falls short is saved, and each shortfall is reported.
- **What is a month?** The calendar month of an episode's date, and not any 30 days.
- **What about reads that have already aired?** Only the listed episodes count. So list a month's
  aired episodes too, with their reads in the plan, if they should count toward a cap.
- **Should categories that are nearly the same compete?** They don't. `men's care` and `men’s care`,
  or `health care` and `healthcare`, are two categories, so their sponsors can share an episode with no
  warning. It could ignore punctuation and spaces in a category, or warn of near matches.
- **Should an oversold draft give every sponsor something?** It needn't. Over 12 episodes, a contract
  for all 36 slots leaves a competitor's 2 reads out, and the shortfall is reported.
- **Should an editor that doesn't write UTF-8 be supported?** Its text is refused, and each accent has
  to be retyped, because the editor library replaces such bytes. Keeping them would mean running the
  editor without that library.
- **Should rows be checked while the header is missing?** They aren't, so their broken rules are only
  named once it's put back. It could assume the usual order of columns.
- **Who may read a new plan?** Only its owner (mode 0600), so a colleague needs a `chmod` first. It
  could follow the umask.

## Rules that must always hold
1. No sponsor is read more often than its cap for an episode, or its cap for a month.
2. Two sponsors in one category are never in the same episode, or in back-to-back ones.
3. No slot holds two reads.
4. No sponsor gets more reads than its contract.
5. A plan that passes the recheck is saved exactly as I wrote it, and one that fails is never saved.
6. When my plan fails, I'm told the line of each broken rule, and I can reopen what I wrote.
7. Edits that aren't saved aren't lost, even if the program is stopped at the question.

## Other rules
- Every episode has the three slots. Back-to-back means next in date order, however many days apart,
  and episodes on one date go in the order they're listed.
- Names and categories match whatever their case, extra spaces or invisible characters, such as a
  zero-width space. A name can't be blank, be listed twice, or hold a control character or a mark
  that sets the text's direction.
- A limit of 0 allows no reads. There's no value for "no cap", so give a large number.
- The draft spreads each sponsor's reads over the season and rotates them through the slots. When
  they don't all fit, it may give up a few reads in all so that one sponsor doesn't bear the whole
  shortfall. The same inputs give the same draft.
- In the table, the header has to stay, and a row's date has to be the episode list's. Rows may be
  reordered, deleted (the episode then has no reads) or repeated (their reads add up). A `|` in a name
  is written `\|`.
- Text that isn't UTF-8, or has a control character other than a tab, fails the recheck. Bytes that
  aren't UTF-8 come back as U+FFFD when the text is reopened or printed.
- A broken rule is blamed on the later read in the table, which may not be the one that was edited.
- Each recheck rereads the episode list and the contracts. So they and the plan have to be ordinary
  files, or links to them. A pipe or a device is refused before the editor opens.
- Closing the editor without a change accepts the text. An editor that exits with an error, as after
  vim's `:cq`, saves nothing, and any changes stay in a temporary file that's named.
- At the question, the end of input means no. Ctrl-C there quits without printing the text.
- The copy of an unsaved edit is private to its user, and each run has its own. A later run neither
  opens nor removes it. A copy that can't be written is reported, and doesn't stop a save.
- If the plan's file changes while it's being edited, it isn't overwritten, and the edits are printed.
