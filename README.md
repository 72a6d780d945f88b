# Who Sees Which Royalties

An HTTP service that follows who owned each share of a song, by territory and day, and shows each
owner, administrator, manager or auditor only their own portion of its royalty lines. When a
backdated transfer arrives, every view follows it, and the reply lists the lines that were already
shown to someone who didn't hold them. SPEC.md is the brief, and NOTES.md has the decisions.

## Running it

    stet build
    ADMIN_NAME=admin ADMIN_PASSWORD='a long password' tmp/main

It listens on `HOST` and `PORT` (127.0.0.1:8080), and keeps its data in the folder `DATA` (data/).
The admin is an accountant who can also appoint others. In another shell:

```sh
api() { curl -s -X "$2" "127.0.0.1:8080$3" -H "Authorization: Bearer $1" ${4:+--json "$4"}; echo; }
field() { python3 -c "import json, sys; print(json.load(sys.stdin)['$1'])"; }

clerk=$(curl -s 127.0.0.1:8080/login --json '{"name":"admin","password":"a long password"}' | field token)
ann=$(curl -s 127.0.0.1:8080/join --json '{"name":"ann","password":"another password"}')

# Ann has two thirds of a song, which earned $310 in January.
api $clerk PUT /songs/blue '{"title":"Blue"}'
api $clerk PUT /parties/ann '{"name":"Ann Lee"}'
api $clerk PUT /parties/label '{"name":"Label Ltd"}'
api $clerk PUT /parties/ann/owners/$(echo "$ann" | field id)
api $clerk POST /songs/blue/transfers '{"record":[{"kind":"claim","to":"ann","share":"2/3",
  "territories":"world","effective":"2025-01-01"}]}'
api $clerk POST /lines '{"lines":[{"id":"jan-us","song":"blue","territory":"US",
  "first_day":"2026-01-01","last_day":"2026-01-31","amount":310,"currency":"USD"}]}'

# She sees 206.666666.
api $(echo "$ann" | field token) POST /parties/ann/statement '{}'

# A sale arrives late. The reply lists the line that she saw, of which she held only 100.
api $clerk POST /songs/blue/transfers '{"record":[{"kind":"sale","from":"ann","to":"label",
  "share":"2/3","territories":{"only":["US"]},"effective":"2026-01-16"}]}'
```

**To replace an admin,** restart with a new `ADMIN_NAME` and `ADMIN_PASSWORD`. The name can't be one
that any account has, or nobody is added. Log in as the new admin, and send `DELETE
/accountants/:member` to dismiss the old one, or `PUT` to make them a plain accountant. Their id is
the `by` of any revision that they made, and is in the log with their logins and changes. An admin can
do that to any who was added earlier, and gets 403 `outranked` for a later one or for themselves.
Restarting under a dismissed admin's name gives nothing back. Admins who were added before this rule
rank equally, below any new one.

## Routes

A *party* is a person or a company that holds shares. A *member* is an account, named in paths by
the `id` that it gets on joining. Anyone may join, and sees nothing until they're given a party.

| Route | Who | What it does |
|-|-|-|
| `POST /join`, `/login` | anyone | Takes `name` and `password`, and returns `id` and `token` |
| `POST /logout` | members | Ends the session |
| `POST /me/password` | members | Takes `old_password` and `new_password`, ends all of the account's sessions, and returns a new `token` |
| `GET /healthz` | anyone | Says that the server is up |
| `PUT`, `DELETE /accountants/:member` | admin | Appoints or dismisses an accountant, who may be an earlier admin |
| `GET /accountants/:member/appointments` | accountants | The owners whom that account appointed, each with its `party`, `member` and `name` |
| `PUT /songs/:song`, `GET /songs` | accountants | Registers a song with its `title`, or lists them |
| `PUT /parties/:party`, `GET /parties` | accountants | The same for parties, with a `name` |
| `POST /songs/:song/transfers` | accountants | Makes a revision, from `record`, `void` and a `note` |
| `GET /songs/:song/history` | accountants | Every transfer and revision. A revision that a deal or its voiding made names the `deal` |
| `GET /songs/:song/holders?territory=&day=` | accountants | The known and unclaimed shares |
| `GET /songs/:song/exposures` | accountants | The lines that were wrongly shown, as things stand. With `?revision=`, those that one revision exposed |
| `PUT /deals/:deal` | accountants | Records a deal that covers many songs. With `?preview=true`, it saves nothing |
| `POST /deals/:deal/void` | accountants | Voids the deal's transfers that are still in force, with an optional `note` |
| `GET /deals/:deal`, `GET /deals` | accountants | A deal, or a list of them without their `changes` |
| `GET /deals/:deal/exposures` | accountants | What the deal and its voiding exposed, each item with its `song` and `revision` |
| `POST /lines`, `GET /songs/:song/lines` | accountants | Loads a batch, or lists a song's lines. A line that's already there is skipped |
| `GET /lines/:line` | accountants | A line, with every party's portion |
| `PUT /parties/:party/owners/:member` | accountants | Lets an account act as the party's owner. Naming their own gets 403 `own_account` |
| `PUT /parties/:party/delegates/:member` | its owners | Takes a `role` (`manager` or `auditor`), a `scope`, and a time that it `expires`, which an auditor must have |
| `GET /parties/:party/people` | its owners, accountants | Who has been given access, and until when |
| `DELETE /parties/:party/people/:member` | the same, or that member | Ends it. An owner can't remove another owner |
| `GET /me/parties` | members | The parties that the caller can see |
| `POST /parties/:party/statement` | its owners and delegates | The party's portions, narrowed by the filter in the body. It's a POST because it records what it shows |
| `POST /parties/:party/totals` | the same | What that statement comes to in each currency, all at once |

**Transfers.** `record` lists new ones, and `void` lists the numbers of wrong ones. They're applied
together or not at all. Each has a `kind`, a `share` (`"1/3"` or `"12.5%"`), an `effective` date, and
`territories` (`"world"`, `{"only":["US"]}` or `{"except":["US"]}`). If anyone would then have moved
more than they held, the reply is 409 `overdrawn`, with the transfer and territory at fault. Send an
`idempotency-key` header to make a retry safe.

| `kind` | `from` | `to` |
|-|-|-|
| `claim` | (the unclaimed share) | its first owner |
| `sale` | the seller | the buyer. For a share that's on loan, add `administrator`, and the loan goes with it |
| `loan` | the owner | the administrator |
| `return` | the administrator | the owner |

**A deal** moves a `part` of all that its giver holds, in every song or in those that `songs` lists:

```sh
api $clerk PUT /deals/d1 '{"kind":"sale","from":"ann","to":"label","part":"50%",
  "territories":"world","effective":"2026-02-01","note":"Contract 17"}'
```

That's a part of what's held on the `effective` day, after the transfers already recorded for that
day. A `sale` takes it from the seller's free share and from each lent one, whose loan goes with it. A
`loan` takes it from the free share, and a `return` from what `from` has on loan from `to`.

Each song in which something moves gets one revision of ordinary transfers, which later paperwork
never resizes, and which can be corrected like any others. Territories with the same share and
administrator make one transfer. The reply is 201, with the deal's `id`, `terms`, `voided` and
`changes`, which lists each `song`, its `revision` and its new `transfers`. Sending it again gets 200
and records nothing, even if it was voided. A deal or a voiding that's refused changes nothing:

| 409 | Why |
|-|-|
| `overdrawn`, `too_many_transfers` | As for a revision. These and the next two name the first `song` at fault |
| `inexact_share` | A share that would move can't be kept exactly. Nothing is rounded |
| `nothing_held` | Nothing would move in a listed song. With no `song`, nothing would move at all |
| `deal_differs` | A deal with other terms has that id |
| `not_in_force` | The deal has no transfers left to void |
| `deal_too_large` | Its songs are over the limit below |

**Late paperwork** can make a deal wrong, as when a seller's older claim arrives after she sold
everything. So the reply to a revision, a new deal, its preview or a voiding has `deals_to_check`. It
lists, in order of id, every other deal that isn't voided, and for which some transfer that the request
records or voids:
- is in a song and a territory that the deal's terms cover, whether or not it moved anything there,
- is dated on or before the deal's day, and
- names the deal's `from`, in any role.

It's only a warning, and may list a deal that's still right. It's left out when a deal is read or
repeated.

**Totals** take the statement's filter, and refuse what it refuses. Before the sale above, Ann gets:

```json
{"totals":[{"currency":"USD","lines":1,"owned":"206.666666","administered":"0.000000"}]}
```

There's an entry for each currency on the statement, in order of code, even if it comes to zero.
`lines` counts its items, and `owned` and `administered` add up their amounts, as already rounded.
The sums are exact at any size, and are strings, so that no JSON reader rounds them. Each line in
them is recorded as shown, just as if its page had been read, so a later correction can list it.

**A scope** may have `songs`, `territories`, `first_day` and `last_day`. `{}` is everything. A
delegate sees only the lines that lie wholly within their scope's dates, whatever the filter.

**A filter** has the same fields, but its dates take each line whose last day is within them, whole. So
a line from 30 March to 5 April is in the second quarter, and the quarters add up to the year.

**Lists** return `items` and `next`, and take `?limit=` (up to 200) and `?from=` with the last `next`.
A page may be short, or even empty, so go on until `next` is null. The `exposures` in a revision's
reply are the first page of `/songs/:song/exposures?revision=N`.

**Queries.** A query name that a route doesn't take gets 400, with that name as its `field`, and nothing
is saved or recorded as shown. Case matters. Only `/healthz` ignores its query.

**Limits.** A song has up to 2,000 transfers in force, and 4,000 counting the voided ones. A party has
up to 1,000 people, and a batch 10,000 lines in 4 MB. A line covers up to 3,660 days, and its amount
is within ±100 billion, to six places.

**A party's allowance** is 40 requests open at once, for its statement and its totals together, among
all of its people. Any more get 429 `too_many` and record nothing, so send them again later. Strangers'
requests don't count. A request is open from its headers until its reply has gone, and gets 408 if its
filter takes over 60 s to arrive. Under a flood, some of the party's own requests may get 503 instead.

**A deal's limit** is a size of 50,000,000 for the songs that it changes, as it would leave them. Each
song counts 1,500, each of its transfers 300 (voided or not), each territory that those list 3, and
each revision 150 plus the bytes of its note. That's about 8,000 songs that end up with 14 transfers.
Split a larger deal by `songs`. A voiding has the same limit, on the songs as it finds them, so it only
gets `deal_too_large` if they've grown since. Void the deal by hand in some of them, and try again.

## Memory and disk

Every change is synced to disk before its reply. All but the showings is also held in memory, where
a million lines take about 100 MB. A party's delegates can take up to 650 MB, if all 1,000 have the
longest scopes.

**A showing** is the record that one person saw one line. Reading the line again adds nothing, unless
its portion has changed. It costs disk and no memory of its own: 50 to 100 bytes, depending on the
length of its ids, and about 13 more for each change of share within the line's period. Allow three
times that, since the files are rewritten as they grow. Reading 240,000 new lines takes 2 to 5 s.

The showings' caches and buffers grow to about a third of the memory limit (`STET_MEMORY`) and stay
there, however much is shown. Writes are refused at three quarters, so set the limit to three times
what the rest takes. An ordinary start reads no showings.

**Totals** of 240,000 lines take 1 to 2 s, which is about half as long as reading the pages. Other
requests go on meanwhile. The slowest lines, with 2,000 changes of share in each, take 2 ms apiece,
and the server stops a request after 40 minutes of CPU time.

**A deal** in 2,000 songs of 10 transfers takes about 0.15 s to record or to void, and works in 256 MB.
Other writes wait for it. One at the limit takes under a second, and needs a memory limit of about
1 GB. With too little, it gets 507 (or its preview 500), and nothing is saved. A version from before
deals can't open data that this one has written, so copy the folder first if you may go back.

**When the disk is full,** a page of a statement that has anything new to record gets 507, and shows
nothing. So do totals that include such a page, and transfers, batches and other writes that add data.
Pages that the reader has already seen still work, and so do the accountants' lists. No record is
dropped, and it all works again once there's room, with no restart. Up to 350 MB of the disk is held
in reserve.

**Data from a version that kept showings in memory** is moved to disk at the first start, which
takes about 3 s for each million. That one start needs the memory limit that the data was written
under. The older version can't open the folder afterward, so copy it first if you may go back.

## How the rules are checked

The proofs are about calls that return, and take the store's word for what its tables do.

The rules on the saved data cover whole routes. The other proofs cover the code that works out an
answer, and little of the route around it. So it's only tested that a route hands that code the right
caller, party, time, history, filter and cursor, that it records nothing more, and that it writes each
part of the answer in the right field.

**Proved of the saved data,** for every route and any that's added:
- In every saved history, nobody transfers more than they held. So no share is ever negative or over
  the whole.
- An owner's access has no limits, and whoever appointed a delegate is still an owner.
- A deal is saved with all of the revisions that it lists, and no other revision names it.
- Only accountants change songs, parties, deals and lines. Histories, lines and the records of what
  was shown are only added to, and a deal only changes by being voided, once. Only accountants appoint
  owners, and only owners appoint delegates. No account makes itself an owner, though nothing stops
  an accountant from joining again and appointing that second account.

The rules in that last item are also checked on every change, which isn't saved if it breaks one. The
others are proved from an empty store onward, and aren't checked when data is loaded.

**Proved of shares and portions:**
- A song's known and unclaimed shares add up to exactly the whole in every territory on every day.
- A revision records and voids just the transfers that it's given.
- A revision is refused only if it's empty, voids what isn't in force, records past a song's limits,
  or has someone transfer more than they held in each order that's tried for a day's transfers
  (NOTES.md has them).
- A refusal's reason is true. For an overdraft, so are its transfer, territory and share held, in the
  first of those orders.
- A revision leaves alone the days before what it records or voids, and the shares of parties that
  it doesn't name. A portion depends only on its line's days, so a seller keeps the earlier periods.
- A portion has just the days on which its party held a share, each once and with that share. Its
  amount is the line's times their average, rounded toward zero, and is never more than the line.
- A line's owned portions and its unclaimed one add up to it, short by under a millionth each.

**Proved of deals:**
- In every song and territory that it covers, a recorded deal moves exactly its part of what the giver
  held on its day, to the other party. It moves nothing else, and leaves other songs alone. That a
  seller isn't left administering what it sold, and so still seeing its lines, is only tested.
- What anyone else owns or administers stays the same on every day, and so does the unclaimed share.
- A voiding takes the deal's transfers out of force, by their numbers, in each of its songs. It leaves
  all others, and other songs.
- A deal or a voiding that's refused changes nothing. That a crash saves all of one or none is the
  store's promise, and is only tested.
- The deals to check are just those that the rule above gives, each once and in order. Which revisions
  a route asks about, and which replies have the list, are only tested.

**Proved of statements:**
- A viewer is given only the party's own portions of the lines in their scope. A delegate is
  admitted only before they expire, and is given nothing that the owner who appointed them wouldn't
  be.
- A page has the viewer's next lines in order, with none left out, and ends early only when it's
  full. A transfer that lands while it's being made can shorten it.
- If a filter's period is cut in two, each of its lines is in just one part, and neither has any other.
  That the parts' totals then add up to the whole's is only tested.
- A page's items, and whether there are more, don't depend on anyone else's shares or on any line
  that the viewer can't see. How long the reply takes does depend on them, and isn't hidden.
- Every item in a statement's reply is on record, in a change that was saved. Showing a page records
  nothing but its items.

**Proved of totals:**
- They add up just the items on the pages that they read, and all of those items are put on record.
- They ask for the first page and then each next one, until a page says that it's the last. That those
  pages are the whole statement for the filter, with no line skipped or repeated, is only tested.
- There's one entry for each currency on those pages, in order. It counts just that currency's items,
  and has two exact sums: one of their owned amounts, and one of their administered amounts.

**Proved of exposures:**
- A showing is listed only if it had more, on some day, than its party held. For one revision, it's
  listed only if that revision made such a day worse.
- No such showing is skipped between where a page starts and where the next one does. That the store
  starts a page at the right row is checked on every call.
- Both hold of a deal's list too, for the revisions that it and its voiding made.

**Only tested,** mostly against a plain model, and with races, crashes and disk faults:
- Turning a request into transfers, and the order of transfers on the same day.
- When a deal or a voiding is refused, and for which song. Also how its transfers are grouped, ordered
  and written, its previews and repeats, and its speed and size.
- Which territories are in a region, which lines are in a scope or a filter, and which holdings count
  as a party's own or administered ones. The proofs take those as given.
- That following a list's `next` skips and repeats nothing, and comes to an end.
- How shares and sums are written out.
- That the records of what was shown don't use up memory, and that one party's crowd gets just its
  allowance, while everyone else is served.
- What happens on a full disk, and that older data opens.
- That totals come quickly, and that a statement passes quickly over lines that aren't the viewer's.
- That only admins appoint accountants, which admins can dismiss which, the list of an accountant's
  appointments, and changing a password.
- That every route refuses the query names that it doesn't take.
- That only accountants can read the books, and that the other routes keep parties apart.

The gate doesn't run the scripts in slow/, which make four million showings in 256 MB, correct one
song 2,000 times, record and void deals that are at the limit, add up 60,000 of the slowest lines, and
keep 700 of one party's requests going in 256 MB. Each says how to run it.
