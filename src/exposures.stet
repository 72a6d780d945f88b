// The lines that were shown to someone who turns out not to have held them. They're worked out from
// the showings and the history whenever they're asked for, so the list is never out of date.
part proofs/exposures

import server/store
import ./excess
import ./history { History }
import ./lines { Line }
import ./ownership { Transfer }
import ./portions { View }
import ./state { State }
import ./statements { Showing, ShowingKey }

// `held` is what the party should have been shown.
pub data Exposure { key: ShowingKey, showing: Showing, line: Line, held: View? }

// `last` is the last showing that was looked at, if there are more. `cost` is the work that the
// page took, in the units of its budget.
pub data Listed { items: List<Exposure>, last: ShowingKey?, cost: Int }

pub type RevisionNumber = Int where it >= 1

// What reading a showing from the disk takes from the budget, and what each of its spans adds.
const row_cost = 50
const span_cost = 5

// What starting on a song costs, and what each of its transfers and revisions adds.
const song_cost = 500
const history_cost = 50

// With no revision, whether the showing has more, on some day, than its party now holds. With one,
// whether it came before that revision, which left some day overstated by more than it was.
pub spec fn is_exposed(
  state: State,
  song: Str,
  key: ShowingKey,
  revision: RevisionNumber?,
) -> Bool {
  opaque

  claim if result { state.showings.row((song, key)) is not none }

  history = state.songs.row(song)?.history else return false
  shown = state.showings.row((song, key))?.view else return false
  line = state.lines.row((song, key.line)) else return false
  number = revision else return excess.has_excess(shown, history.chain(), key.party, line)
  (before, after) = (history.as_of(number - 1).chain(), history.as_of(number).chain())
  key.revision < number and excess.has_more_excess(shown, before, after, key.party, line)
}

// Whether the item is an exposed showing, with its line and what its party really held.
pub spec fn is_right(item: Exposure, state: State, song: Str, revision: RevisionNumber?) -> Bool {
  opaque
  history = state.songs.row(song)?.history else return false
  chain = if revision is some(number) { history.as_of(number).chain() } else { history.chain() }
  is_exposed(state, song, item.key, revision)
    and state.showings.row((song, item.key)) == item.showing
    and state.lines.row((song, item.key.line)) == item.line
    and portions.is_view(item.held, chain, item.key.party, item.line)
}

spec fn lists(items: [Exposure], key: ShowingKey) -> Bool {
  any item in items { item.key == key }
}

// With a `revision`, lists what that revision exposed, which never changes afterward. Otherwise
// lists what's wrong by the latest one.
//
// A song may have very many showings, so a page ends once its `budget` is spent, even if it's still
// empty. A unit is about the work of looking at one transfer or one day.
pub fn list(
  state: State,
  song: Str,
  revision: RevisionNumber?,
  after: ShowingKey?,
  limit: Int,
  budget: Int,
) -> Listed {
  claim succeeds == (state.songs.row(song) is not none)
  claim if succeeds {
    every item in result.items { is_right(item, state, song, revision) }
  }

  // No showing is skipped, from where this page starts to where the next one does.
  claim if succeeds and state.is_valid() {
    every key: ShowingKey {
      if is_exposed(state, song, key, revision) and is_after(key, after) {
        lists(result.items, key) or (result.last is not none and is_after(key, result.last))
      }
    }
  }

  history = state.history_of(song)
  start_cost = song_cost + history_cost * (history.entries.size + history.revision())

  // A revision leaves alone the lines that end before all that it changed.
  var start = after
  if revision is some(number) {
    proof earlier_lines_are_safe(state, song, history, number)
    first_day = history.first_day_changed(number)
      else return Listed { items: [], last: none, cost: start_cost }
    floor = ShowingKey { last_day: first_day, line: "", party: "", member: "", revision: -1 }
    if is_after(floor, after) { start = floor }
  }

  prove if state.is_valid() {
    every key: ShowingKey {
      if is_exposed(state, song, key, revision) and is_after(key, after) { is_after(key, start) }
    }
  }

  judge = Judge(history, revision)
  var items = List<Exposure>(), last: ShowingKey? = none, spent = 0
  for row in showings_after(state, song, start) {
    invariant every item in items { is_right(item, state, song, revision) }
    invariant every key: ShowingKey {
      if _rest.rows_left().has((song, key)) { is_after(key, last) }
    }

    invariant if state.is_valid() {
      every key: ShowingKey {
        if is_exposed(state, song, key, revision) and is_after(key, start) {
          lists(items, key) or _rest.rows_left().has((song, key))
        }
      }
    }

    if last is not none and (items.size >= limit or spent >= budget) {
      return Listed { items, last, cost: start_cost + spent }
    }

    key = row.key().1
    if judge.exposure(state, song, key, row.value(), edit spent) is some(found) {
      items.push(found)
    }

    last = key
  }

  Listed { items, last: none, cost: start_cost + spent }
}

pub fn is_after(key: ShowingKey, cursor: ShowingKey?) -> Bool { key > (cursor else return true) }

inline fn showings_after(
  state: State,
  song: Str,
  start: ShowingKey?,
) -> store.Iter<(Text, ShowingKey), Showing, store.OnDisk> {
  from state
  claim every key: ShowingKey {
    if state.showings.row((song, key)) is not none and is_after(key, start) {
      result.rows_left().has((song, key))
    }
  }

  rows = state.showings.all().under(song)
  key = start else return rows

  // A proof doesn't know how the store compares keys that have a record in them, so this sees that
  // the last row to be passed over doesn't belong in the walk.
  for passed in state.showings.all().under(song).through((song, key)).reversed() {
    if passed.key().1 > key { panic("a walk starts where it's asked to") }
    break
  }

  rows.after((song, key))
}

// The chains that a song's showings are judged by. `before` is only used with a revision.
type Judge {
  history: read History,
  revision: RevisionNumber?,
  before: List<Transfer>,
  chain: List<Transfer>,
}
  claim if @revision is some(number) {
    @before == @history.as_of(number - 1).chain() and @chain == @history.as_of(number).chain()
  } else {
    @chain == @history.chain()
  }

fn Judge.new(history: History, revision: RevisionNumber?) -> Judge {
  number = revision else return Judge { history, revision, before: [], chain: history.chain() }
  Judge {
    history,
    revision,
    before: history.as_of(number - 1).chain(),
    chain: history.as_of(number).chain(),
  }
}

// Adds the work that it does to `spent`.
fn Judge.exposure(
  self,
  state: State,
  song: Str,
  key: ShowingKey,
  showing: Showing,
  edit spent: Int,
) -> Exposure? {
  proved require state.songs.row(song)?.history == @history
    and state.showings.row((song, key)) == showing
  claim if result is some(found) { found.key == key and is_right(found, state, song, @revision) }
  claim if result is none and state.is_valid() { not is_exposed(state, song, key, @revision) }

  spent += row_cost + span_cost * showing.view.span_count()
  if key.revision >= (@revision else @history.revision()) {
    proof latest_is_right(state, song, key)
    return none
  }

  line = state.lines.get((song, key.line)) else panic("lines are never removed")
  spent += @history.entries.size + line.period.size()
  is_listed = if @revision is none {
    excess.is_overstated(showing.view, @chain, key.party, line)
  } else {
    excess.is_worsened(showing.view, @before, @chain, key.party, line)
  }

  if not is_listed { return none }
  held = portions.view(@chain, key.party, line)
  spent += showing.view.cost() + (held?.cost() else 0)
  Exposure { key, showing, line, held }
}
