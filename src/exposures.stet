// The lines that were shown to someone who turns out not to have held them. They're worked out from
// the showings and the history whenever they're asked for, so the list is never out of date.
import ./days { Day }
import ./excess
import ./history { History }
import ./lines { Line }
import ./pages { Page, Wanted }
import ./portions { View }
import ./state { State }
import ./statements { Showing, ShowingKey }

// `held` is what the party should have been shown.
pub data Exposure { key: ShowingKey, showing: Showing, line: Line, held: View? }

// Showings are read in batches of this many, between tests of the budget.
const batch_size = 20

// What reading a showing takes from the budget.
const row_cost = 50

// With a `revision`, lists what that revision exposed, which never changes afterward. Otherwise
// lists what's wrong by the latest one.
//
// A song may have very many showings, so a page ends once its `budget` is spent, even if it's still
// empty. A unit is about the work of looking at one transfer or one day.
pub fn list(
  state: State,
  song: Str,
  revision: Int?,
  wanted: Wanted,
  budget: Int,
) -> Page<Exposure> {
  history = state.history_of(song)
  judged = revision else history.revision()
  chain = history.as_of(judged).chain()
  earlier_chain = revision.map(number => history.as_of(number - 1).chain())
  first_day = history.first_day_changed(revision) else return Page { items: [], next: none }
  start = ShowingKey { last_day: first_day, line: "", party: "", member: "", revision: 0 }

  var items = List<Exposure>(), cursor = wanted.from, spent = 0
  loop {
    rows = state.showings.all().under(song).from((song, start))
    batch = rows.page(
      cursor,
      min(batch_size, wanted.limit - items.size),
      ((_, key), showing) => (key, showing),
    )
    for (key, showing) in batch.items {
      spent += row_cost
      if key.revision >= judged { continue }

      line = state.lines.get((song, key.line)) else panic("lines are never removed")
      spent += history.entries.size + line.period.size()
      is_listed = match earlier_chain {
        some(before) => excess.is_worsened(showing.view, before, chain, key.party, line)
        none => excess.is_overstated(showing.view, chain, key.party, line)
      }

      if is_listed {
        held = portions.view(chain, key.party, line)
        spent += showing.view.cost() + (held?.cost() else 0)
        items.push(Exposure { key, showing, line, held })
      }
    }

    cursor = batch.next else return Page { items, next: none }
    if items.size >= wanted.limit or spent >= budget { return Page { items, next: cursor } }
  }
}
