# Who Sees Which Royalties

This HTTP service shows each owner of a song their own portion of its royalties, and nobody else's.
Songs are owned in shares that get sold, lent and returned, and the paperwork often arrives late. When
it does, every view follows it, and the service lists the earnings that the wrong people had seen.

A streaming service's **accountants** keep the books, and an **admin** is an accountant who can appoint
others. Anyone else may join, but sees nothing until they're given access.

- A **party** is a person or a company that holds shares. A party that has a share on loan is its
  **administrator**.
- A party's **owners** are the accounts that speak for it. They can appoint **delegates**, who are
  managers or temporary auditors, and give each a **scope** of songs, territories and dates.
- A **transfer** moves a share, which is a fraction of one whole song, in some territories from some
  day on. It's a first claim, a sale, a loan or a return.
- A **revision** is one numbered step in a song's history, which records transfers, voids wrong ones,
  or both. A **deal** moves a party's shares across its catalog, by making a revision in each song.
- A **line** is what a song earned in one territory over a period. A party's **statement** has its
  portion of each line, and can be narrowed by a **filter**.
- A **showing** is the record that someone saw a line. It becomes an **exposure** if their party turns
  out to have held less of it than they were shown.

[API.md](API.md) describes every route, and how to size a server. [SPEC.md](SPEC.md) is the brief, and
[NOTES.md](NOTES.md) has the rules that must always hold.

## From a claim to an exposure

Start the server. It listens on `HOST` and `PORT` (127.0.0.1:8080), and keeps its data in the folder
`DATA` (data/).

    stet build
    ADMIN_NAME=admin ADMIN_PASSWORD='a long password' tmp/main

In another shell, log in as the admin, and have Ann join. Then register a song and two parties, make
Ann's account the owner of hers, and record her claim to two thirds of the song. Each step here is
followed by its last reply, with "…" for what's left out.

```sh
api() { curl -s -X "$2" "127.0.0.1:8080$3" -H "Authorization: Bearer $1" ${4:+--json "$4"}; echo; }
field() { python3 -c "import json, sys; print(json.load(sys.stdin)['$1'])"; }

clerk=$(curl -s 127.0.0.1:8080/login --json '{"name":"admin","password":"a long password"}' | field token)
joined=$(curl -s 127.0.0.1:8080/join --json '{"name":"ann","password":"another password"}')
ann=$(echo "$joined" | field token)

api $clerk PUT /songs/blue '{"title":"Blue"}'
api $clerk PUT /parties/ann '{"name":"Ann Lee"}'
api $clerk PUT /parties/label '{"name":"Label Ltd"}'
api $clerk PUT /parties/ann/owners/$(echo "$joined" | field id)
api $clerk POST /songs/blue/transfers '{"record":[{"kind":"claim","to":"ann","share":"2/3",
  "territories":"world","effective":"2025-01-01"}]}'
```
```json
{"revision": 1, "numbers": [1], "exposures": {"items": [], "next": null}, "deals_to_check": []}
```

The song earned $310 in the US in January. Once that line is loaded, Ann's statement shows her two
thirds of it, and the service records that she saw it.

```sh
api $clerk POST /lines '{"lines":[{"id":"jan-us","song":"blue","territory":"US",
  "first_day":"2026-01-01","last_day":"2026-01-31","amount":310,"currency":"USD"}]}'
api $ann POST /parties/ann/statement '{}'
```
```json
{"items": [{"song": "blue", "title": "Blue", "line": "jan-us", "territory": "US",
  "first_day": "2026-01-01", "last_day": "2026-01-31", "currency": "USD",
  "owned": {"amount": 206.666666,
    "shares": [{"first_day": "2026-01-01", "last_day": "2026-01-31", "share": "2/3"}]}}],
 "next": null}
```

Then a sale arrives late: Ann had sold her US share to the label on 16 January. The reply lists the
line as an exposure, since she was shown $206.67 of it and held only $100.

```sh
api $clerk POST /songs/blue/transfers '{"record":[{"kind":"sale","from":"ann","to":"label",
  "share":"2/3","territories":{"only":["US"]},"effective":"2026-01-16"}]}'
```
```json
{"revision": 2, "numbers": [2], "exposures": {"items": [
  {"line": "jan-us", "territory": "US", "first_day": "2026-01-01", "last_day": "2026-01-31",
   "currency": "USD", "party": "ann", "member": "…", "member_name": "ann", "role": "owner",
   "shown_at": "…", "shown_in_revision": 1,
   "shown": {"owned": {"amount": 206.666666, "shares": "…"}},
   "held": {"owned": {"amount": 100.000000, "shares": "…"}}}
 ], "next": null}, "deals_to_check": []}
```

Ann still sees the 15 days before the sale, so her totals now come to $100.

```sh
api $ann POST /parties/ann/totals '{}'
```
```json
{"totals": [{"currency": "USD", "lines": 1, "owned": "100.000000", "administered": "0.000000"}]}
```

## Limits

- A song can have 2,000 transfers in force, and 4,000 counting the voided ones.
- A batch can have 10,000 lines in 4 MB. A line covers up to 3,660 days, and its amount is within ±100
  billion, to six places.
- A line that was loaded under the wrong song, and then offset, is never listed as exposed.
- A party can have 1,000 owners and delegates. If all have the longest scopes, they take 650 MB of
  memory.
- A scope or a filter has to fit in a request of 64 KB.
- A party's people can have 40 requests open at once, for its statement and its totals together. That's
  its **allowance**, and strangers' requests don't count. Any more get 429 `too_many` and record
  nothing, so send them again later. Under a flood, some may get 503 instead.
- Such a request is open from its headers until its reply has gone. It gets 408 if its filter takes
  over 60 s to arrive, and totals are stopped after 40 minutes of CPU time.
- One song can make a whole deal be refused, as when a loan's return is already recorded.
- The songs that a deal changes can come to a size of 50,000,000, as it would leave them. Each song
  counts 1,500, each of its transfers 300 (voided or not), each territory that those list 3, and each
  revision 150 plus the bytes of its note. That's about 8,000 songs with 14 transfers each. Split a
  larger deal by `songs`.
- A voiding has the same limit, on the songs as it finds them, so it's only too large if they've grown
  since. Void the deal by hand in some of them, and try again.
- Writes are refused once three quarters of the memory limit is in use, and logins may then fail too.
  The largest deal needs a limit of about 1 GB. With too little, it gets 507 (or its preview 500), and
  nothing is saved.
- Reading has no quota, so it can fill the disk. Writes that add data then get 507, and so do pages and
  totals with anything new to record, which show nothing. Pages that the reader has already seen still
  work, as do the accountants' lists. No record is ever dropped, and it all works again once there's
  room, with no restart.

## Older data

Data that an earlier version wrote still opens. Copy the folder first if you may go back, since a
version from before deals can't open it afterward.

- If that version kept showings in memory, the first start moves them to disk. That takes about 3 s for
  each million, and needs the memory limit that the data was written under.
- Admins who were added before admins had ranks are equals, below any new one.
- An accountant who made their own account an owner, while that was allowed, is still one.

## What's proved, and what's only tested

The proofs are about calls that return, and take the store's word for what its tables do. What's proved
**of the saved data** holds for every route, and any that's added. It's proved from an empty store
onward, and isn't checked when data is loaded.

The other proofs cover the code that works out an answer. It's only tested that a route hands that code
the right caller, party, time, history, filter and cursor, records nothing more, and writes each part
of the answer in the right field. The proofs also take as given which territories are in a region,
which lines are in a scope or a filter, and which holdings count as owned or administered.

These numbers are those of the rules in NOTES.md.

1. **Shares add up.** It's proved that a song's known and unclaimed shares come to exactly the whole,
   in every territory on every day.
2. **Nobody transfers more than they held.** That's proved of the saved data, so no share is ever
   negative or over the whole. Turning a request into transfers, and their order within a day, are only
   tested.
3. **I see only my own portion.** It's proved that a viewer is given just their party's portions of the
   lines in their scope. A page's items, and whether there are more, are proved not to depend on other
   shares or on hidden lines. How long the reply takes does, and isn't hidden. That the other routes
   keep parties apart, and only accountants read the books, is only tested.
4. **A seller keeps the earlier periods.** It's proved that a revision leaves alone the days before what
   it records or voids, and that a portion depends only on its line's days.
5. **A delegate never sees more than the owner.** It's proved that a delegate is admitted only before
   they expire, and is given nothing that the owner who appointed them wouldn't be. It's proved of the
   saved data that this owner still is one, and that an owner's access has no limits.
6. **Just the wrongly shown lines are listed.** It's proved that every item in a statement's reply is on
   record, in a change that was saved, and that showing a page records nothing else. It's proved that a
   showing is listed only if it had more, on some day, than its party held, and for a revision or a
   deal, only if that made such a day worse. It's also proved that a page of the list skips none. That
   the store starts a page at the right row is checked on every call.
7. **Only accountants change the books, and nothing is erased.** It's proved of the saved data that only
   they change songs, parties, deals and lines or appoint owners, and that only owners appoint
   delegates. So is it that histories, lines and showings are only added to, and that a deal only
   changes by being voided, once. All of that is also checked on every change.
8. **One party's reading doesn't shut others out.** That's only tested.
9. **No accountant makes their own account an owner.** That's proved of the saved data, and checked on
   every change. Nothing stops one from joining again and appointing that second account.
10. **A deal moves exactly its part.** That's proved, for every song and territory that it covers. It's
    also proved to move nothing else, and to leave everyone else's shares and the unclaimed one as they
    were. That a seller isn't left administering what it sold, and so still seeing it, is only tested.
11. **A deal or its voiding changes all of its songs or none.** It's proved that one that's refused
    changes nothing, and that a voiding takes just the deal's transfers out of force, by their numbers.
    It's proved of the saved data that a deal has all of its revisions, and that no other names it. That
    a crash saves all or none is the store's promise, and is only tested.
12. **Totals are the sum of the statement.** It's proved that they follow its pages from the first to the
    last, add up just those items, and put them all on record. That those pages skip and repeat no line
    is only tested.
13. **Currencies and kinds of amount are kept apart.** It's proved that totals have one entry for each
    currency, in order, with its count and its two exact sums.
14. **Periods add up to the year.** It's proved that if a filter's period is cut in two, each of its lines
    is in just one part, and neither has any other. That the totals then add up is only tested.
15. **An admin can dismiss just the earlier ones.** That's only tested.
16. **An unknown query name changes nothing.** That's only tested, on every route.

These are proved too:
- A revision records and voids just what it's given, and leaves alone the parties that it doesn't name.
  It's refused only if it's empty, voids what isn't in force, records past a song's limits, or overdraws
  in each order that's tried for a day's transfers. The reason is true, and so are an overdraft's
  details, in the first of those orders.
- A portion has just the days on which its party held a share, each once and with that share. Its amount
  is the line's times their average, rounded toward zero, and is never more than the line. The owned
  portions and the unclaimed one add up to the line, short by under a millionth each.
- A page has the viewer's next lines in order, with none left out, and ends early only when it's full,
  though a transfer that lands meanwhile can shorten it.
- The deals to check are just those that API.md's rule gives, each once and in order. Which revisions a
  route asks about, and which replies have the list, are only tested.

Everything else is only tested, mostly against a plain model, and with races, crashes and disk faults.
That includes when a deal is refused and how its transfers are written, previews and repeats, following
a list to its end, how shares and sums are written out, accounts and passwords, a full disk, older data
and speed.

To run the checks, use `stet prove --thorough` and then `stet test --thorough --scripts`. The scripts in
slow/ try the largest loads, and each says how to run it.
