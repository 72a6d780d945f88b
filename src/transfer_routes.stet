// The routes by which accountants record and correct transfers, and see who holds a song.
import error
import json { Json }
import time
import server/http { Request, Response, Staff }
import server/verbs { Verbs }
import ./deal_warnings
import ./exposure_routes { ExposureReply }
import ./history { Revision, SongRevision }
import ./ids { Id, Note }
import ./ownership
import ./pages { Page }
import ./refusals
import ./shares
import ./state { database, Song }
import ./territories { Territory }
import ./written_transfers { WrittenTransfer }

pub fn add_routes(edit router: http.Router<Text>) {
  router.read("GET /songs/:song/history", show_history)
  router.read("GET /songs/:song/holders", show_holders)

  // There's room for a song's whole chain in one request.
  router.with(http.Options { max_body: 4 << 20, cpu: 2s }, group => {
    group.write("POST /songs/:song/transfers", revise)
  })
}

type Numbers = List<Int> where it.size <= history.max_in_force
data NewRevision is Json { record: List<WrittenTransfer> = [], void: Numbers = [], note: Note = "" }

data Revised is Json {
  revision: Int,
  numbers: List<Int>,
  exposures: Page<ExposureReply>,
  deals_to_check: List<Text>,
}

fn revise(caller: Staff<Text>, request: Request, song: Id, new: NewRevision) -> Response {
  recorded = new.record.map(written => written.to_transfer())
  database.write(request, caller, (state, tx) => {
    row = error.found(state.songs.get(song))
    for at, written in new.record {
      if not written.parties().all(party => state.parties.has(party)) {
        fail error.with_field(refusals.unknown_party(), "record[{at}]")
      }
    }

    revision = Revision { by: tx.user_id, at: tx.now, note: new.note }
    updated = row.history.revised(new.void, recorded, revision) catch refusal {
      return refusals.of_revision(refusal)
    }

    latest = updated.revision()
    added = updated.recorded_by(latest)
    state.songs.put(song, Song { ..row, history: updated })
    exposures = exposure_routes.first_page(state, song, latest)
    http.json_of(201, Revised {
      revision: latest,
      numbers: added.map(entry => entry.number).sorted(),
      exposures,
      deals_to_check: deal_warnings.deals_to_check(state, [
        SongRevision { song, revision: latest },
      ]),
    })
  })
}

data HistoryReply is Json { transfers: List<EntryReply>, revisions: List<RevisionReply> }
data EntryReply { number: Int, transfer: WrittenTransfer, recorded_in: Int, voided_in: Int? }
data RevisionReply { revision: Int, by: Text, at: Moment, note: Text, deal: Text? }

fn show_history(_: Staff<Text>, request: Request, song: Id) -> HistoryReply {
  database.read(request, state => {
    kept = state.history_of(song)
    transfers = kept.entries.sorted_by(entry => entry.transfer.day).map(entry => EntryReply {
      number: entry.number,
      transfer: written_transfers.from_transfer(entry.transfer),
      recorded_in: entry.recorded_in,
      voided_in: entry.voided_in,
    })

    revisions = List.filled_by(kept.revision(), index => {
      Revision { by, at, note, deal } = kept.revisions[index]
      RevisionReply { revision: index + 1, by, at, note, deal }
    })

    HistoryReply { transfers, revisions }
  })
}

data PlaceAndDay is http.Query { territory: Territory, day: time.Date }
data HoldersReply is Json { holders: List<Holding>, unclaimed: Text }
data Holding { owner: Text, administrator: Text? = none, share: Text }

fn show_holders(_: Staff<Text>, request: Request, song: Id, wanted: PlaceAndDay) -> HoldersReply {
  database.read(request, state => {
    chain = state.history_of(song).chain()
    var holders = List<Holding>(), unclaimed = 0
    for holder, units in ownership.holdings(chain, wanted.territory, wanted.day.day_number()) {
      if units == 0 { continue }
      share = shares.fraction(units)
      match holder {
        :unclaimed => unclaimed = units
        :owner(owner) => holders.push(Holding { owner, share })
        :lent(owner, administrator) => holders.push(Holding { owner, administrator, share })
      }
    }

    HoldersReply { holders, unclaimed: shares.fraction(unclaimed) }
  })
}
