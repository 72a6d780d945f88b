// Deals that cover many songs. Each song's new history is worked out before any is saved, so a deal
// changes all of its songs or none.
import ./history { History, Revision }
import ./state { Song, State }
import ./terms { Terms }

// A revision that a deal made.
pub data Change { song: Text, revision: Int }

// The changes are in order of song.
pub data CatalogDeal { terms: Terms, changes: List<Change> }

pub type Refusal =
  | revision_refused(song: Text, reason: history.Refusal)
  | inexact_share(song: Text)
  | nothing_held(song: Text?)

// A song's history as a deal would leave it.
data Draft { song: Text, history: History }

// The id has to be new, and any songs that the terms list have to be registered.
pub fn record(edit state: State, id: Str, terms: Terms, by: Str, at: Moment) {
  revision = Revision { by, at, note: terms.note else "", deal: id }
  var drafts = List<Draft>()
  for song in songs_to_try(state, terms) {
    if after_deal(song, history_of(state, song), terms, revision) is some(history) {
      drafts.push(Draft { song, history })
    } else if terms.songs is not none {
      fail Refusal.nothing_held(song)
    }
  }

  if drafts.is_empty() { fail Refusal.nothing_held(none) }
  changes = save(edit state, drafts)
  state.deals.insert(id, CatalogDeal { terms, changes })
}

// In order of id. With no list, those are the songs in which the giver ever had a share.
fn songs_to_try(state: State, terms: Terms) -> List<Text> {
  terms.listed_songs() else state.songs.all_with_key(it => it.party, terms.from).keys()
}

fn history_of(state: State, song: Str) -> History {
  (state.songs.get(song) else panic("a deal's songs are registered")).history
}

// Returns none if nothing would move.
fn after_deal(song: Str, history: History, terms: Terms, revision: Revision) -> History? {
  transfers = terms.transfers(history.chain()) catch _ { fail Refusal.inexact_share(song) }
  if transfers.is_empty() { return none }
  history.revised([], transfers, revision) catch reason {
    fail Refusal.revision_refused(song, reason)
  }
}

fn save(edit state: State, take drafts: List<Draft>) -> List<Change> {
  changes = drafts.map(draft => Change { song: draft.song, revision: draft.history.revision() })
  for draft in take drafts {
    title = (state.songs.get(draft.song) else panic("songs are never removed")).title
    state.songs.put(draft.song, Song { title, history: take draft.history })
  }

  changes
}
