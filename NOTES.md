# Notes

## Open questions
None.

## What must always hold
1. The known and unclaimed shares of a song add up to exactly the whole, in every territory and on
   every day.
2. Nobody transfers more than they held at the time, whatever order the paperwork arrives in.
3. I see my own portion of a line and nobody else's, and nothing of a line that I had no share in.
4. After I sell, I still see the earlier periods just as they were.
5. My manager or auditor never sees more than I do, and sees nothing once their access has ended.
6. Every line that was shown to someone who turns out not to have held it is listed, and no other.
7. Only accountants change who owns what or load lines, and what they recorded is never erased.
8. No amount of reading by one party's people uses up the memory that everyone else needs, and they
   can't shut anyone else out by all reading at once.
9. No accountant, the admin included, can make their own account an owner.
10. A deal moves exactly its part of what the giver held, and nobody else's share.
11. A deal, or its voiding, changes all of its songs or none, even through a crash.
12. My totals are exactly what I'd get by adding up every page of my statement, with the same filter.
13. Amounts in different currencies are never added together, nor are owned and administered ones.
14. However I divide a year into periods, their totals add up to the year's.
15. An admin can dismiss any admin who was added earlier, and no other. A restart never undoes that.
16. A request with a query name that isn't understood changes nothing.

## Other rules
These are the ones that SPEC.md, README.md and its reference, API.md, don't give.

### Names and accounts
- Ids of songs, parties, lines and deals have 1 to 64 letters, digits, dots, dashes and underscores,
  and begin with a letter or a digit. Case matters.
- Songs, parties, deals and accounts can't be deleted.
- A new password has to be one that joining would accept, or it gets 400. A wrong old one gets 403,
  and after five of those an account has one try every 30 s. Neither refusal changes anything.
- `ADMIN_PASSWORD` is only the admin's first password. A restart doesn't bring it back.
- The `role` in a login's reply is 0, or 1 for an accountant, or 2 or more for an admin. No route makes
  an admin, so one who was dismissed can only come back as a plain accountant.
- An unknown query name gets its 400 after a 401, a 429 or the 403 for not being an accountant, and
  before any refusal of the body or of an id. The first such name is the `field`.

### Owners and delegates
- When an owner's account loses a party, so do the delegates that it appointed.
- A delegate whose time has run out stays on the party's list of people, and counts toward its limit,
  until they're removed.
- An account's appointments are the owners whom it appointed and who still are owners, in order of
  party and then member id. Dismissing it removes none of them. An owner who was appointed twice counts
  for whoever did it last, and an unknown account gets 404.

### Transfers
- A share is refused unless it can be kept exactly. Any denominator up to 28 can, and any other that
  divides 2^10 * 3^5 * 5^6 * 7^2 * 11 * 13 * 17 * 19 * 23, as percentages with four places do.
- A transfer applies from the start of its day, and has no end. A loan ends with a return, which may
  be recorded in advance.
- An owner still sees a share that's lent, as owned. The administrator sees it as administered, for
  the days of the loan, and can't sell it or lend it on.
- Transfers on the same day happen in the order that they were recorded. In a correction, each in
  `record` takes the place of the one at its position in `void`, and any more follow the last. If
  that overdraws, they all take the place of the earliest one voided, or failing that go last. No
  other order is tried, and a refusal describes the first.
- A revision that would leave its song past either limit gets `too_many_transfers`, unless it only
  voids. The message says which limit, and gives the 4,000 if it's both.

### Deals
- A deal's id is what makes a repeat safe, so recording one ignores an `idempotency-key`. A repeat has
  to mean the same, with the same `note` and `songs`, however it writes the part, the territories or the
  order of songs. A preview of an id that's in use is answered as a repeat would be.
- A deal's `terms` are always as first sent, with `part` as a fraction, and its `changes` are what it
  first recorded. It's only `voided` by its own route. Voiding any or all of its transfers by hand just
  lists it among the `deals_to_check`.
- A song that a deal lists twice counts once. An empty list covers no song, so it gets `nothing_held`,
  and a null one gets 400.
- A deal's bad terms get their 400 before `deal_differs`. Within one song, `inexact_share` comes before
  `too_many_transfers`, and that before `overdrawn`.
- A voiding has no preview, and asking for one gets 400, though it takes `preview=false`.

### Lines, statements and totals
- A wrong line is offset by another with a negative amount, since it can't be edited.
- A party is shown its share and its amount, so it can work out a line's total. Currencies are never
  converted.
- A statement's cursor only names a line that was shown.
- Totals read the statement a page at a time, so a transfer, a batch or a change of scope that lands
  meanwhile only counts for the later pages. If they're cut short, as by a full disk or the end of the
  caller's access, they give no sums at all.
- Four of a party's requests for totals run at once, and any more wait their turn, within its allowance.
  One of its people can use all of that until they're removed, and their open requests have ended.

### Exposures
- A line counts as shown once the page that has it is saved, even if the reply is then lost or the
  totals are cut short. If the page can't be saved, the line isn't shown.
- What counts is what the viewer's party held, so a line isn't listed just because the wrong account
  was made its owner. A share that was shown as owned is listed if it was only administered, but not
  the other way around. Someone who was shown different portions of a line can be listed once for each.
