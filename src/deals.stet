// Deals that cover many songs. Each song's new history is worked out before any is saved, so a deal
// changes all of its songs or none.
part proofs/deals

import error
import ./history { History, Revision, SongRevision, max_in_force }
import ./ownership
import ./state { Song, State }
import ./terms { Terms }

// The most that a deal's songs may come to, by `saved_size`. Each is written again whole, and the
// store saves up to 64 MiB in one change, which also has to hold the deal itself.
pub const max_size = 50_000_000

// `changes` are the revisions that recorded it, and `voidings` those that voided it. Each list is
// in order of song.
pub data Deal { terms: Terms, changes: List<SongRevision>, voidings: List<SongRevision> = [] }

pub fn Deal.is_voided(self) -> Bool { not @voidings.is_empty() }

pub type Refusal =
  | revision_refused(song: Text, reason: history.Refusal)
  | inexact_share(song: Text)
  | nothing_held(song: Text?)
  | not_in_force
  | too_large

// A song's history as a deal would leave it.
data Draft { song: Text, history: History }

// The id has to be new, and any songs that the terms list have to be registered.
pub fn record(
  edit state: State,
  id: Str,
  terms: Terms,
  by: Str,
  at: Moment,
  limit: Int = max_size,
) {
  proved require state.deals.row(id) is none
  claim if fails { identical(state, old state) }
  claim identical(state, State { ..old state, songs: state.songs, deals: state.deals })
  claim state.deals.differs_only_at((old state).deals, id)
  claim if succeeds {
    state.deals.row(id) is some(deal)
      and deal.terms == terms
      and not deal.is_voided()
      and lists_what_changed(deal.changes, old state, state)
  }

  claim only_revises(old state, state, id)

  // It takes effect in every song that it covers, and leaves the others alone.
  claim if succeeds {
    every song: Text {
      if (old state).songs.row(song) is some(before) and state.songs.row(song) is some(after) {
        if terms.covers_song(song) {
          terms.took_effect(before.history.chain(), after.history.chain())
        } else {
          after == before
        }
      }
    }
  }

  revision = Revision { by, at, note: terms.note else "", deal: id }
  var drafts = List<Draft>(), size = 0
  songs = songs_to_try(state, terms)
  for done, song in songs {
    invariant every draft in drafts {
      terms.covers_song(draft.song)
        and state.songs.row(draft.song) is some(row)
        and follows(draft.history, row.history, id)
        and terms.took_effect(row.history.chain(), draft.history.chain())
    }

    invariant every tried in songs[..done] {
      (any draft in drafts { draft.song == tried }) or is_unmoved(state, tried, terms)
    }

    if after_deal(song, state.history_of(song), terms, revision) is some(history) {
      size += saved_size(history)
      if size > limit { fail Refusal.too_large }
      drafts.push(Draft { song, history })
    } else if terms.songs is not none {
      fail Refusal.nothing_held(song)
    }
  }

  if drafts.is_empty() { fail Refusal.nothing_held(none) }
  changes = save(edit state, drafts)
  state.deals.insert(id, Deal { terms, changes })
}

// In order of id. With no list, those are the songs in which the giver ever had a share.
fn songs_to_try(state: State, terms: Terms) -> List<Text> {
  claim every song in result { terms.covers_song(song) }
  claim every song: Text {
    if terms.covers_song(song) and not result.has(song) { is_unmoved(state, song, terms) }
  } by {
    if state.songs.row(song) is some(row) { terms.needs_a_share(row.history.chain()) }
  }

  terms.listed_songs() else state.songs.all_with_key(it => it.party, terms.from).keys()
}

// Returns none if nothing would move.
fn after_deal(song: Str, history: History, terms: Terms, revision: Revision) -> History? {
  claim if succeeds and result is some(after) and revision.deal is some(id) {
    follows(after, history, id)
  }

  claim if succeeds {
    terms.took_effect(history.chain(), (result else history).chain())
  }

  transfers = terms.transfers(history.chain()) catch _ { fail Refusal.inexact_share(song) }
  if transfers.is_empty() { return none }
  history.revised([], transfers, revision) catch reason {
    fail Refusal.revision_refused(song, reason)
  }
}

// Voids those of the deal's transfers that are still in force. Fails with 404 if there's no such
// deal.
pub fn void(edit state: State, id: Str, note: Str, by: Str, at: Moment, limit: Int = max_size) {
  claim if fails { identical(state, old state) }
  claim identical(state, State { ..old state, songs: state.songs, deals: state.deals })
  claim state.deals.differs_only_at((old state).deals, id)
  claim if succeeds {
    (old state).deals.row(id) is some(was)
      and state.deals.row(id) is some(deal)
      and deal.is_voided()
      and was == Deal { ..deal, voidings: [] }
      and lists_what_changed(deal.voidings, old state, state)
  }

  claim only_revises(old state, state, id)

  // It's undone in each of its songs, and the others are left alone.
  claim if succeeds and (old state).deals.row(id) is some(was) {
    every song: Text {
      if (old state).songs.row(song) is some(before) and state.songs.row(song) is some(after) {
        if any change in was.changes { change.song == song } {
          any change in was.changes {
            change.song == song and is_undone(change, before.history, after.history)
          }
        } else {
          after == before
        }
      }
    }
  }

  deal = error.found(state.deals.get(id))
  if deal.is_voided() { fail Refusal.not_in_force }
  revision = Revision { by, at, note, deal: id }
  var drafts = List<Draft>(), size = 0
  for done, change in deal.changes {
    invariant every draft in drafts {
      state.songs.row(draft.song) is some(row)
        and follows(draft.history, row.history, id)
        and any made in deal.changes {
          made.song == draft.song and is_undone(made, row.history, draft.history)
        }
    }

    invariant every tried in deal.changes[..done] {
      (any draft in drafts { draft.song == tried.song })
        or (state.songs.row(tried.song) is some(row) and is_undone(tried, row.history, row.history))
    }

    before = state.history_of(change.song)
    if after_voiding(change, before, revision) is some(history) {
      size += saved_size(before)
      if size > limit { fail Refusal.too_large }
      drafts.push(Draft { song: change.song, history })
    }
  }

  if drafts.is_empty() { fail Refusal.not_in_force }
  voidings = save(edit state, drafts)
  state.deals.put(id, Deal { ..deal, voidings })
}

// The later history has the earlier one's transfers in force, less those that the change recorded.
spec fn is_undone(change: SongRevision, before: History, after: History) -> Bool {
  opaque
  numbers = before.entries
    .filter(entry => entry.recorded_in == change.revision and entry.voided_in is none)
    .map(entry => entry.number)
  is_permutation(after.chain(), history.in_force_except(before.entries, numbers))
}

// Returns none if all of the change's transfers have been voided by hand.
fn after_voiding(change: SongRevision, history: History, revision: Revision) -> History? {
  claim if succeeds and result is some(after) and revision.deal is some(id) {
    follows(after, history, id)
  }

  claim if succeeds { is_undone(change, history, result else history) }

  numbers = history.left_in_force(change.revision)
  if numbers.is_empty() { return none }
  if numbers.size > max_in_force { panic("no song has that many in force") }
  history.revised(numbers, [], revision) catch reason {
    fail Refusal.revision_refused(change.song, reason)
  }
}

// The most bytes that a song with this history can take to save, with the longest title and ids. It
// allows for one more revision, so a deal that only just fitted can still be voided.
fn saved_size(history: History) -> Int {
  1_500
    + history.entries.sum(entry => 300 + 3 * entry.transfer.region.listed_count())
    + history.revisions.sum(revision => 150 + revision.note.size)
}

fn save(edit state: State, take drafts: List<Draft>) -> List<SongRevision> {
  claim identical(state, State { ..old state, songs: state.songs })
  claim are_saved(old drafts, old state, state)
  claim result == (old drafts).map(draft => SongRevision {
    song: draft.song,
    revision: draft.history.revision(),
  })

  changes =
    drafts.map(draft => SongRevision { song: draft.song, revision: draft.history.revision() })

  for draft in take drafts {
    title = (state.songs.get(draft.song) else panic("songs are never removed")).title
    state.songs.put(draft.song, Song { title, history: take draft.history })
  }

  changes
}
