# The API

This is the reference for each route, and for sizing a server. README.md explains the words that it
uses, and has the limits.

## Routes

A *member* is an account, which paths name by the `id` that it gets on joining. Send its `token` as
`Authorization: Bearer`.

| Route | Who | What it does |
|-|-|-|
| `POST /join`, `/login` | anyone | Takes `name` and `password`, and returns `id` and `token` |
| `POST /logout` | members | Ends the session |
| `POST /me/password` | members | Takes `old_password` and `new_password`, ends all of the account's sessions, and returns a new `token` |
| `GET /healthz` | anyone | Says that the server is up |
| `PUT`, `DELETE /accountants/:member` | admin | Appoints or dismisses an accountant, who may be an earlier admin |
| `GET /accountants/:member/appointments` | accountants | The owners whom that account appointed, each with its `party`, `member` and `name` |
| `PUT /songs/:song`, `GET /songs` | accountants | Registers a song with its `title`, or lists them |
| `PUT /parties/:party`, `GET /parties` | accountants | The same for parties, with a `name` |
| `POST /songs/:song/transfers` | accountants | Makes a revision, from `record`, `void` and a `note` |
| `GET /songs/:song/history` | accountants | Every transfer and revision. A revision that a deal or its voiding made names the `deal` |
| `GET /songs/:song/holders?territory=&day=` | accountants | The known and unclaimed shares |
| `GET /songs/:song/exposures` | accountants | The lines that were wrongly shown, as things stand. With `?revision=`, those that one revision exposed |
| `PUT /deals/:deal` | accountants | Records a deal that covers many songs. With `?preview=true`, it saves nothing |
| `POST /deals/:deal/void` | accountants | Voids the deal's transfers that are still in force, with an optional `note` |
| `GET /deals/:deal`, `GET /deals` | accountants | A deal, or a list of them without their `changes` |
| `GET /deals/:deal/exposures` | accountants | What the deal and its voiding exposed, each item with its `song` and `revision` |
| `POST /lines`, `GET /songs/:song/lines` | accountants | Loads a batch, or lists a song's lines. A line that's already there is skipped |
| `GET /lines/:line` | accountants | A line, with every party's portion |
| `PUT /parties/:party/owners/:member` | accountants | Lets an account act as the party's owner. Naming their own gets 403 `own_account` |
| `PUT /parties/:party/delegates/:member` | its owners | Takes a `role` (`manager` or `auditor`), a `scope`, and a time that it `expires`, which an auditor must have |
| `GET /parties/:party/people` | its owners, accountants | Who has been given access, and until when |
| `DELETE /parties/:party/people/:member` | the same, or that member | Ends it. An owner can't remove another owner |
| `GET /me/parties` | members | The parties that the caller can see |
| `POST /parties/:party/statement` | its owners and delegates | The party's portions, narrowed by the filter in the body. It's a POST because it records what it shows |
| `POST /parties/:party/totals` | the same | What that statement comes to in each currency, all at once |

Lists return `items` and `next`, and take `?limit=` (up to 200) and `?from=` with the last `next`.
A page may be short, or even empty, so go on until `next` is null. The `exposures` in a revision's
reply are the first page of `/songs/:song/exposures?revision=N`.

A query name that a route doesn't take gets 400, with that name as its `field`, and nothing
is saved or recorded as shown. Case matters. Only `/healthz` ignores its query.

## Revisions

A revision's `record` lists new transfers, and its `void` lists the numbers of wrong ones. They're
applied together or not at all. Each transfer has a `kind`, a `share` (`"1/3"` or `"12.5%"`), an
`effective` date, and `territories` (`"world"`, `{"only":["US"]}` or `{"except":["US"]}`).

| `kind` | `from` | `to` |
|-|-|-|
| `claim` | (the unclaimed share) | its first owner |
| `sale` | the seller | the buyer. For a share that's on loan, add `administrator`, and the loan goes with it |
| `loan` | the owner | the administrator |
| `return` | the administrator | the owner |

If anyone would then have moved more than they held, the reply is 409 `overdrawn`, with the transfer
and the territory at fault. That may be a later transfer that's already recorded, which the revision
then has to void or replace too. Send an `idempotency-key` header to make a retry safe.

## Deals

A deal moves a `part` of all that its giver holds, in every song or in those that `songs` lists. This
one follows on from README.md's example, where Ann has already sold her share in the US:

```sh
api $clerk PUT /deals/d1 '{"kind":"sale","from":"ann","to":"label","part":"50%",
  "territories":"world","effective":"2026-02-01","note":"Contract 17"}'
```
```json
{"id": "d1", "terms": "…", "voided": false,
 "changes": [{"song": "blue", "revision": 3, "transfers": [{"number": 3, "transfer": {
   "kind": "sale", "from": "ann", "to": "label", "share": "1/3",
   "territories": {"except": ["US"]}, "effective": "2026-02-01"}}]}],
 "deals_to_check": []}
```

That's a part of what's held on the `effective` day, after the transfers already recorded for that
day. A `sale` takes it from the seller's free share and from each lent one, whose loan goes with it. A
`loan` takes it from the free share, and a `return` from what `from` has on loan from `to`.

Each song in which something moves gets one revision of ordinary transfers, which later paperwork
never resizes, and which can be corrected like any others. Territories with the same share and
administrator make one transfer. The reply is 201, with the deal's `id`, `terms`, `voided` and
`changes`, which lists each `song`, its `revision` and its new `transfers`. Sending it again gets 200
and records nothing, even if it was voided. A deal or a voiding that's refused changes nothing:

| 409 | Why |
|-|-|
| `overdrawn`, `too_many_transfers` | As for a revision. These and the next two name the first `song` at fault |
| `inexact_share` | A share that would move can't be kept exactly. Nothing is rounded |
| `nothing_held` | Nothing would move in a listed song. With no `song`, nothing would move at all |
| `deal_differs` | A deal with other terms has that id |
| `not_in_force` | The deal has no transfers left to void |
| `deal_too_large` | Its songs are over README.md's limit |

Late paperwork can make a deal wrong, as when a seller's older claim arrives after she sold
everything. So the reply to a revision, a new deal, its preview or a voiding has `deals_to_check`. It
lists, in order of id, every other deal that isn't voided, and for which some transfer that the request
records or voids:
- is in a song and a territory that the deal's terms cover, whether or not it moved anything there,
- is dated on or before the deal's day, and
- names the deal's `from`, in any role.

It's only a warning, and may list a deal that's still right. It's left out when a deal is read or
repeated.

## Statements and totals

A delegate's *scope* may have `songs`, `territories`, `first_day` and `last_day`, and `{}` is
everything. A delegate sees only the lines that lie wholly within their scope's dates, whatever the
filter.

A request's *filter* has the same fields, but its dates take each line whose last day is within them,
whole. So a line from 30 March to 5 April is in the second quarter, and the quarters add up to the year.

Totals take the statement's filter, and refuse what it refuses. They have an entry for each currency
on the statement, in order of code, even if it comes to zero. `lines` counts its items, and `owned` and
`administered` add up their amounts, as already rounded. The sums are exact at any size, and are
strings, so that no JSON reader rounds them. Each line in them is recorded as shown, just as if its
page had been read, so a later correction can list it.

## Replacing an admin

Restart with a new `ADMIN_NAME` and `ADMIN_PASSWORD`. The name can't be one that any account has, or
nobody is added. Log in as the new admin, and send `DELETE /accountants/:member` to dismiss the old
one, or `PUT` to make them a plain accountant. Their id is the `by` of any revision that they made, and
is in the log with their logins and changes.

An admin can do that to any who was added earlier, and gets 403 `outranked` for a later one or for
themselves. Restarting under a dismissed admin's name gives nothing back.

## Memory, disk and time

Every change is synced to disk before its reply. All but the showings is also held in memory, where a
million lines take about 100 MB. The showings' caches and buffers grow to about a third of the memory
limit (`STET_MEMORY`) and stay there, however much is shown. So set that limit to three times what the
rest takes. An ordinary start reads no showings.

Reading a line again adds no showing, unless its portion has changed. A showing costs disk and no
memory of its own: 50 to 100 bytes, depending on the length of its ids, and about 13 more for each
change of share within the line's period. Allow three times that, since the files are rewritten as they
grow. Up to 350 MB of the disk is held in reserve.

Reading 240,000 new lines takes 2 to 5 s, and their totals take 1 to 2 s. Other requests go on
meanwhile. The slowest lines, with 2,000 changes of share in each, take 2 ms apiece.

A deal in 2,000 songs of 10 transfers takes about 0.15 s to record or to void, and works in 256 MB.
Other writes wait for it. One at the limit takes under a second.
