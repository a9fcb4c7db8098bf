# Notes

## Open questions about the spec
- **May one sponsor be read in back-to-back episodes?** The spec separates *two* sponsors, so it may.
- **Does a plan have to deliver every contracted read?** The spec only forbids going over. A season
  can be oversold, so a plan that falls short is saved, and each shortfall is reported.
- **What is a month?** The calendar month of an episode's date, and not any 30 days.
- **What about reads that have already aired?** Only the listed episodes count. So list a month's
  aired episodes too, with their reads in the plan, if they should count toward a cap.

## Rules that must always hold
1. No sponsor is read more often than its cap for an episode, or its cap for a month.
2. Two sponsors in one category are never in the same episode, or in back-to-back ones.
3. No slot holds two reads.
4. No sponsor gets more reads than its contract.
5. A plan that passes the recheck is saved exactly as I wrote it, and one that fails is never saved.
6. When my plan fails, I'm told the line of each broken rule, and I can reopen what I wrote.
