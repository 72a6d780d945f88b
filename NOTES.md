# Notes

## Open questions
None.

## What must always hold
1. The known and unclaimed shares of a song add up to exactly the whole, in every territory and on
   every day.
2. Nobody transfers more than they held at the time, whatever order the paperwork arrives in.
3. I see my own portion of a line and nobody else's, and nothing of a line that I had no share in.
4. After I sell, I still see the earlier periods just as they were.
5. My manager or auditor never sees more than I do, and sees nothing once their access has ended.
6. Every line that was shown to someone who turns out not to have held it is listed, and no other.
7. Only accountants change who owns what or load lines, and what they recorded is never erased.
8. No amount of reading by one party's people uses up the memory that everyone else needs, and they
   can't shut anyone else out by all reading at once.
9. No accountant, the admin included, can make their own account an owner.
10. A deal moves exactly its part of what the giver held, and nobody else's share.
11. A deal, or its voiding, changes all of its songs or none, even through a crash.
12. My totals are exactly what I'd get by adding up every page of my statement, with the same filter.
13. Amounts in different currencies are never added together, nor are owned and administered ones.
14. However I divide a year into periods, their totals add up to the year's.
15. An admin can dismiss any admin who was added earlier, and no other. A restart never undoes that.
16. A request with a query name that isn't understood changes nothing.

## Other rules
- Ids of songs, parties, lines and deals have 1 to 64 letters, digits, dots, dashes and underscores,
  and begin with a letter or a digit. Case matters.
- A transfer's share is a fraction of the whole song, and not of what its giver has.
- A transfer applies from the start of its day, and has no end. A loan ends with a return, which may
  be recorded in advance.
- A backdated transfer that leaves a later one without the share that it moved is refused, until a
  correction voids or replaces the later one too.
- Transfers on the same day happen in the order that they were recorded. In a correction, each in
  `record` takes the place of the one at its position in `void`, and any more follow the last. If
  that overdraws, they all take the place of the earliest one voided, or failing that go last. No
  other order is tried, and a refusal describes the first.
- A revision gets `too_many_transfers` only if it would leave its song with more than 2,000 in force,
  or more than 4,000 counting the voided ones. The message says which, and gives the 4,000 if it's
  both. A revision that only voids never gets it.
- A share is refused unless it can be kept exactly. Any denominator up to 28 can, and any other that
  divides 2^10 * 3^5 * 5^6 * 7^2 * 11 * 13 * 17 * 19 * 23, as percentages with four places do.
- An owner still sees a share that's lent, as owned. The administrator sees it as administered, for
  the days of the loan.
- An administrator can't sell or lend on a share that it has on loan.
- A deal's `terms` are given back as they were first sent, with `part` as a fraction. A repeat has the
  same terms if it means the same, however it writes the part, the territories or the order of songs.
  Its `note` and `songs` are among the terms that have to match.
- A song that a deal lists twice counts once. An empty list covers no song, so it gets `nothing_held`,
  and a null one gets 400.
- A deal's bad terms get their 400 before `deal_differs`. Within one song, `inexact_share` comes before
  `too_many_transfers`, and that before `overdrawn`.
- Recording a deal ignores an `idempotency-key`, since its id does that job.
- A preview of an id that's in use is answered as a repeat would be, with no `deals_to_check`. A
  voiding has no preview, and asking for one gets 400, though it takes `preview=false`.
- Voiding one of a deal's transfers by hand lists that deal among the `deals_to_check`.
- An unknown query name gets its 400 after a 401, a 429 or the 403 for not being an accountant, and
  before any refusal of the body or of an id. The first such name is the `field`.
- A deal's `changes` are always what it first recorded. It's only `voided` by its own route, and not
  by having all of its transfers voided by hand. A revision that's made by hand names no deal.
- Songs, parties, deals and accounts can't be deleted.
- A new password has to be one that joining would accept, or it gets 400. A wrong old one gets 403,
  and after five of those an account has one try every 30 s. Neither refusal changes anything. An
  account that changes its password keeps its role and its parties.
- The `role` in a login's reply is 0, or 1 for an accountant, or 2 or more for an admin. No route makes
  an admin, so one who was dismissed can only come back as a plain accountant.
- `ADMIN_PASSWORD` is only the admin's first password. A restart doesn't bring it back.
- A line is never edited or removed. A wrong one is offset by another with a negative amount.
- A line whose period straddles a transfer is split by the day, as if it were earned evenly.
- A party is shown its share and its amount, so it can work out a line's total, but not who has the
  rest.
- A statement's timing needn't hide the other shares or lines, and replies aren't padded.
- A portion is rounded toward zero at six decimal places, so a line's portions can fall short of it
  by under a millionth each. Currencies are never converted.
- Accountants say who a party's owners are, and can remove anyone. Owners appoint its managers and
  auditors.
- A delegate whose time has run out sees nothing, but stays on the party's list of people, and
  counts toward its limit, until they're removed.
- Delegates can't appoint others. When an owner's account loses a party, so do the delegates that it
  appointed.
- Dismissing an accountant removes no owner, not even their own account if they appointed it while
  that was allowed.
- An account's appointments are the owners whom it appointed and who still are owners, in order of
  party and then member id, whether or not it's still an accountant. An owner who was appointed twice
  counts for whoever did it last. Delegates aren't listed, and an unknown account gets 404.
- Where a statement's page ends depends only on what's shown on it, and its cursor only names a
  line that was shown.
- Reading has no quota over time, and no record of a showing is ever dropped.
- A line counts as shown once the statement that has it is saved, even if the reply is then lost. If
  that can't be saved, the line isn't shown.
- Totals read the statement a page at a time. A transfer, a batch or a change of scope that lands
  meanwhile only counts for the pages after it, as it would for someone who was paging.
- Four of a party's requests for totals run at once, and any more wait their turn. Those that wait
  count toward its allowance.
- One of a party's people can use up its whole allowance, and so hold up the others until they're
  removed. The requests that they had open by then still count until they end.
- Totals that are cut short, as by a full disk or the end of the caller's access, give no sums at
  all. The pages that they had saved by then still count as shown, like a reply that was lost.
- A line is listed if its viewer's party held some of it, but less than was shown.
- A line isn't listed just because the wrong account was made its party's owner, since the party did
  hold it.
- A share that was shown as owned is listed if it turns out to have only been administered, but not
  the other way around.
- A person who was shown different portions of one line, before and after a correction, can be listed
  once for each.
- The saved histories aren't checked at start-up.
