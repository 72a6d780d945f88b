// Deals that cover many songs. Each song's new history is worked out before any is saved, so a deal
// changes all of its songs or none.
import ./history { History, Revision, max_in_force }
import ./state { Song, State }
import ./terms { Terms }

// The most that a deal's songs may come to, by `saved_size`. Each is written again whole, and the
// store saves up to 64 MiB in one change, which also has to hold the deal itself.
pub const max_size = 50_000_000

// A revision that a deal made.
pub data Change { song: Text, revision: Int } where revision >= 1
pub Change is Ordered

// `changes` are the revisions that recorded it, and `voidings` those that voided it. Each list is
// in order of song.
pub data CatalogDeal { terms: Terms, changes: List<Change>, voidings: List<Change> = [] }

pub fn CatalogDeal.is_voided(self) -> Bool { not @voidings.is_empty() }

pub type Refusal =
  | revision_refused(song: Text, reason: history.Refusal)
  | inexact_share(song: Text)
  | nothing_held(song: Text?)
  | not_in_force
  | too_large

// A song's history as a deal would leave it.
data Draft { song: Text, history: History }

// The id has to be new, and any songs that the terms list have to be registered.
pub fn record(
  edit state: State,
  id: Str,
  terms: Terms,
  by: Str,
  at: Moment,
  limit: Int = max_size,
) {
  revision = Revision { by, at, note: terms.note else "", deal: id }
  var drafts = List<Draft>(), size = 0
  for song in songs_to_try(state, terms) {
    if after_deal(song, history_of(state, song), terms, revision) is some(history) {
      size += saved_size(history)
      if size > limit { fail Refusal.too_large }
      drafts.push(Draft { song, history })
    } else if terms.songs is not none {
      fail Refusal.nothing_held(song)
    }
  }

  if drafts.is_empty() { fail Refusal.nothing_held(none) }
  changes = save(edit state, drafts)
  state.deals.insert(id, CatalogDeal { terms, changes })
}

// In order of id. With no list, those are the songs in which the giver ever had a share.
fn songs_to_try(state: State, terms: Terms) -> List<Text> {
  terms.listed_songs() else state.songs.all_with_key(it => it.party, terms.from).keys()
}

fn history_of(state: State, song: Str) -> History {
  (state.songs.get(song) else panic("a deal's songs are registered")).history
}

// Returns none if nothing would move.
fn after_deal(song: Str, history: History, terms: Terms, revision: Revision) -> History? {
  transfers = terms.transfers(history.chain()) catch _ { fail Refusal.inexact_share(song) }
  if transfers.is_empty() { return none }
  history.revised([], transfers, revision) catch reason {
    fail Refusal.revision_refused(song, reason)
  }
}

// Voids those of the deal's transfers that are still in force. The deal has to be a recorded one.
pub fn void(edit state: State, id: Str, note: Str, by: Str, at: Moment, limit: Int = max_size) {
  deal = state.deals.get(id) else panic("it's a recorded deal")
  if deal.is_voided() { fail Refusal.not_in_force }
  revision = Revision { by, at, note, deal: id }
  var drafts = List<Draft>(), size = 0
  for change in deal.changes {
    before = history_of(state, change.song)
    if after_voiding(change, before, revision) is some(history) {
      size += saved_size(before)
      if size > limit { fail Refusal.too_large }
      drafts.push(Draft { song: change.song, history })
    }
  }

  if drafts.is_empty() { fail Refusal.not_in_force }
  voidings = save(edit state, drafts)
  state.deals.put(id, CatalogDeal { ..deal, voidings })
}

// Returns none if all of the change's transfers have been voided by hand.
fn after_voiding(change: Change, history: History, revision: Revision) -> History? {
  numbers = history.entries
    .filter(entry => entry.recorded_in == change.revision and entry.voided_in is none)
    .map(entry => entry.number)
  if numbers.is_empty() { return none }
  if numbers.size > max_in_force { panic("no song has that many in force") }
  history.revised(numbers, [], revision) catch reason {
    fail Refusal.revision_refused(change.song, reason)
  }
}

// The most bytes that a song with this history can take to save, with the longest title and ids. It
// allows for one more revision, so a deal that only just fitted can still be voided.
fn saved_size(history: History) -> Int {
  1_500
    + history.entries.sum(entry => 300 + 3 * entry.transfer.region.listed_count())
    + history.revisions.sum(revision => 150 + revision.note.size)
}

fn save(edit state: State, take drafts: List<Draft>) -> List<Change> {
  changes = drafts.map(draft => Change { song: draft.song, revision: draft.history.revision() })
  for draft in take drafts {
    title = (state.songs.get(draft.song) else panic("songs are never removed")).title
    state.songs.put(draft.song, Song { title, history: take draft.history })
  }

  changes
}
