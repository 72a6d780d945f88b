// The routes by which accountants record and void deals that cover many songs.
import error
import json { Json }
import server/http { Request, Response, Staff }
import server/rules
import server/verbs { Verbs }
import ./access
import ./deal_warnings
import ./deals { Refusal }
import ./history { SongRevision }
import ./ids { Id, Note }
import ./pages { Page, Wanted }
import ./refusals
import ./state { database, State }
import ./terms { Terms }
import ./written_transfers { WrittenTransfer }

pub fn add_routes(edit router: http.Router<Text>) {
  router.read("GET /deals", list_deals)

  // There's room for the largest deal, so that it's the fixed limit that refuses a larger one.
  router.with(http.Options { max_body: 4 << 20, cpu: 10s, memory: 1 << 30 }, group => {
    group.write("PUT /deals/:deal", put_deal)
    group.write("POST /deals/:deal/void", void_deal)
    group.read("GET /deals/:deal", show_deal)
  })
}

// `deals_to_check` is left out when a deal is only read or repeated.
data DealReply is Json {
  id: Text,
  terms: Terms,
  voided: Bool,
  changes: List<ChangeReply>,
  deals_to_check: List<Text>? = none,
}

data ChangeReply { song: Text, revision: Int, transfers: List<TransferReply> }
data TransferReply { number: Int, transfer: WrittenTransfer }

data Mode is http.Query { preview: Bool = false }

fn put_deal(caller: Staff<Text>, request: Request, deal: Id, mode: Mode, terms: Terms) -> Response {
  if mode.preview { return preview_deal(request, deal, terms, caller.id) }

  // The id makes a repeat safe. By a key, it would get a stale reply, or a 409 if that was large.
  database.write(request, rules.staff(caller).ignore_idempotency_key(), (state, tx) => {
    // The server has checked this. But ignoring the key hides the caller's role from the proof that
    // only accountants change songs and deals.
    if tx.role < access.accountant_role { fail error.forbidden() }
    record_once(edit state, deal, terms, tx.user_id, tx.now, status_if_new: 201)
  })
}

fn preview_deal(request: Request, id: Str, terms: Terms, by: Str) -> Response {
  now = Clock.now()
  database.read(request, state => {
    var trial = copy state

    // allow(lost-edit): the deal is recorded in a copy, so that nothing is saved.
    record_once(edit trial, id, terms, by, now, status_if_new: 200)
  })
}

// Records nothing if the same deal is already there.
fn record_once(
  edit state: State,
  id: Str,
  terms: Terms,
  by: Str,
  at: Moment,
  status_if_new: http.Success,
) -> Response {
  check_names(state, terms)
  if state.deals.get(id) is some(recorded) {
    if recorded.terms.means_the_same_as(terms) { return http.json_of(200, to_reply(state, id)) }
    fail error.conflict("a deal with other terms has that id", code: "deal_differs")
  }

  deals.record(edit state, id, terms, by, at) catch Refusal(refusal) {
    return refusals.of_deal(refusal)
  }

  http.json_of(status_if_new, reply_with_warnings(state, id))
}

fn check_names(state: State, terms: Terms) {
  if not state.parties.has(terms.from) { fail error.with_field(refusals.unknown_party(), "from") }
  if not state.parties.has(terms.to) { fail error.with_field(refusals.unknown_party(), "to") }
  if terms.songs?.find_where(song => not state.songs.has(song)) is some(at) {
    fail error.with_field(refusals.unknown_song(), "songs[{at}]")
  }
}

data Voiding is Json { note: Note = "" }

fn void_deal(
  caller: Staff<Text>,
  request: Request,
  deal: Id,
  mode: Mode,
  body: http.Body,
  voiding: http.Later<Voiding>,
) -> Response {
  // Ignoring this would void a deal that the caller meant to keep.
  if mode.preview {
    fail error.with_field(error.bad_request("isn't possible for a voiding"), "preview")
  }

  note = if body.bytes.is_empty() { "" } else { voiding.read().note }
  database.write(request, caller, (state, tx) => {
    deals.void(edit state, deal, note, tx.user_id, tx.now) catch Refusal(refusal) {
      return refusals.of_deal(refusal)
    }

    http.json_of(200, reply_with_warnings(state, deal))
  })
}

data Summary is Json { id: Text, terms: Terms, voided: Bool }

fn list_deals(_: Staff<Text>, request: Request, wanted: Wanted) -> Page<Summary> {
  database.read(request, state => {
    pages.of(state.deals.all().page(wanted.from, wanted.limit, (id, deal) => {
      Summary { id, terms: deal.terms, voided: deal.is_voided() }
    }))
  })
}

fn show_deal(_: Staff<Text>, request: Request, deal: Id) -> DealReply {
  database.read(request, state => to_reply(state, deal))
}

// Fails with 404 if there's no such deal.
fn to_reply(state: State, id: Str) -> DealReply {
  deal = error.found(state.deals.get(id))
  changes = deal.changes.map((SongRevision { song, revision }) => {
    added = state.history_of(song).recorded_by(revision)
    transfers = added.sorted_by(entry => entry.number).map(entry => {
      TransferReply {
        number: entry.number,
        transfer: written_transfers.from_transfer(entry.transfer),
      }
    })

    ChangeReply { song, revision, transfers }
  })

  DealReply { id, terms: deal.terms, voided: deal.is_voided(), changes }
}

// For a deal that has just been recorded or voided.
fn reply_with_warnings(state: State, id: Str) -> DealReply {
  deal = error.found(state.deals.get(id))
  revisions = if deal.is_voided() { deal.voidings } else { deal.changes }
  DealReply {
    ..to_reply(state, id),
    deals_to_check: deal_warnings.deals_to_check(state, revisions, own: id),
  }
}
