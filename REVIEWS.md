# Reviews

## 2027-01-09, after totals

One bug was found. No wrong amount, leak or lost record was.

### Bug: one party's reading uses up everyone's memory

**Input.** Start the server with `STET_MEMORY=256M`. Ann has 1/3 of 2,000 songs, `song-0000` to
`song-1999`, with 30 lines each, and has appointed 20 managers. Bob is another party, with 1,000 lines.
Ann's 21 accounts share 700 connections. Each posts to `/parties/ann/totals`, and does so again 50 ms
after its reply. The filter's `songs` are her 2,000 and 6,400 short ids (`0` to `18ff`), which is
64,443 bytes. For 25 s, Bob reads and logs in, and an accountant loads lines, one request at a time.

**The right answer.** Ann's people wait or are refused, and everyone else is served. That's rule 8 in
NOTES.md: "No amount of reading by one party's people uses up the memory that everyone else needs."
Anyone can join, so one owner can make all of those accounts.

**What it did.** The log had `task stopped: Memory`, and other people's requests got 503 `unavailable`
or 500 `unsure`. The server stayed up. This is how many failed:

| Ann's people | Bob's statement | Bob's totals | Loading lines | Bob's login |
|-|-|-|-|-|
| As above | 86 of 400 | 104 of 126 | 8 of 82 | 2 of 25 |
| The same again | 102 of 409 | 110 of 135 | 8 of 82 | 2 of 25 |
| With `1G`, 101 accounts and 3,000 connections | 308 of 414 | all 327 | 8 of 81 | 6 of 25 |
| As above, listing just her 2,000 songs (24 KB) | none | none | 3 of 81 | none |
| As above, but on `statement?limit=200` | none | none | 6 of 68 | none |
| As above, with the filter `{}` | none | none | none | none |

Every tenth load had 10,000 lines, and the others had 10. With only one or five accounts in 256 MB,
just Ann's own requests failed.

### For the owner to decide

Each of these was seen, and may be as intended.
- **Quarters needn't add up to the year.** A filter's dates take only the lines that lie wholly within
  them. A line of 100 USD from 2026-03-30 to 2026-04-05 is in the totals for `{}`, but in neither
  quarter's, and nothing says that it was left out. NOTES.md gives that rule only for a delegate's scope.
- **One owner's delegates can fill the memory.** README.md names their 650 MB. In 256 MB, about 270
  with the longest scopes were enough. An accountant's batch of 10,000 lines then got 507, even after a
  restart, until that owner was removed. Smaller writes still worked.
- **Waiting totals can hold up logins.** In 256 MB, when 21 of a party's accounts sent 1,000 requests
  for totals at once, with the filter `{}`, another party's login waited 27 s and got 503.
- **An unknown query name is ignored, so a change that's meant as a preview is saved.** That goes for
  `PUT /deals/x?Preview=true` and `POST /songs/x/transfers?preview=true`. Likewise,
  `totals?first_day=2026-02-01` with the body `{}` gives the totals for all time.
- **A scope or a filter has to fit in 64 KB,** which README.md's limits don't say. One that lists 2,000
  songs whose ids are UUIDs gets 413.
- **An accountant can get around rule 9** by joining again and making the second account an owner. Once
  it's removed, it's in neither their appointments nor the exposures, though it read the party's totals.

### What else was tried

- 9,600 random steps against a separate model in exact fractions, with restarts: transfers, corrections,
  deals, previews, voidings, scoped statements and totals, and then every list of exposures. All agreed.
- Odd amounts, shares, dates, expiries, filters, cursors and names, strangers, and repeated keys.
- Logging out, changing the password, removal, expiry and a deal, each during totals of 240,000 lines.
- Eight kills while six managers read. All 469,600 lines that they'd been sent were then listed.
- A song with 2,000 owners, a deal over 990 administrators, a second server on the same folder, and
  each data file of a small store cut short.

A full disk wasn't tried.

## 2027-01-09, a second look

No new bug was found. The code is the same as in the review above, whose bug wasn't tried again.

### For the owner to decide

Each of these was seen, and may be as intended.
- **An admin can never be dismissed.** Starting with a new `ADMIN_NAME` adds a second admin, but that
  one gets 403 `outranked` from `DELETE /accountants/:member` for the first. So an admin who has left,
  or whoever took over their account, can still log in and change the books.
- **One owner can fill the disk by reading.** With 240,000 lines, Ann appointed 40 managers, had each ask
  for totals once, and removed them. That added 470 MB in under two minutes, and it's never dropped.
  Anyone can join, and reading has no quota. On a full disk, pages with anything new to record get 507.
- **Late paperwork can leave a share with someone who sold everything.** Ann has 1/2 of a song, and a
  deal sells 100% of her catalog from 2026-02-01. Her claim to another 1/4, from 2020, is then recorded.
  She's shown 25 of March's 100 USD as her own. README.md says that a deal is never resized, but the
  revision's reply doesn't mention the deal, and sending the deal again gets 200 and moves nothing.
- **A line that was loaded under the wrong song is never listed.** Bob read one of 500 USD. It was then
  offset, as NOTES.md says to do, and loaded under the right song. The wrong song has no exposures, and
  Bob's statement keeps both the line and its offset.
- **Two ordinary deals are refused whole, for one song.** Selling half of a catalog gets `overdrawn` if
  a song is wholly on loan and its return was recorded in advance. Selling 33.33% gets `inexact_share`
  if the seller has 33.33% of a song.
- **When lines fill the memory, logins stop too.** README.md says only that writes are refused. In 256 MB,
  2.9 million lines were accepted. An owner's login and a change of password then got 503, even after a
  restart. Removing a delegate still worked, but narrowing one's scope got 507, as it does on a full disk.

### What else was tried

- A full disk, simulated by failing the server's writes past a quota, both suddenly and gradually, with
  a restart while it was full. Pages that had been seen, logins and removals still worked, the rest came
  back with room, and exactly the 166,000 lines that the managers had been sent were then listed.
- Eight readers racing 148 deals and 136 voidings, through eight kills. Of 8,593 different views that
  were sent, just the 4,357 that a separate model found overstated were listed, each once.
- A store of 200,000 showings with its data files removed, cut short or changed by one bit, with parts
  from an older copy, through a link, and replaced while in use. Each gave the whole list or an error.
- 89 kills at different system calls of a first start, with and without the older version's data.
- 3,000 requests for totals that were abandoned. The party's next ones still ran, and were right.
- One keyed revision sent six times at once, and again after a kill. It was recorded once.
- Lines and transfers in the years 0, 1950 and 9999, other spellings of a member's id and of `preview`,
  bodies that aren't JSON or repeat a name, and an admin dismissing themselves.
- Removing an owner with 590 delegates who have the longest scopes, an overdraft at the end of nearly
  2,000 transfers, and deals of 20,000 songs and of 60,000 transfers. Each took under half a second.
