// A party's statement: its portions of the lines, as one of its people may see them. Each line
// that's shown is put on record in the same change, so a later correction can tell who saw what.
import ./access { Viewer }
import ./days { Day, Period }
import ./grants { Role, Scope }
import ./ownership { Transfer }
import ./portions { View }
import ./state { Song, State }
import ./territories { Territory }

// That a member was shown a view of a line, and when that first happened. It's only recorded again
// if the view changes.
pub data Showing { view: View, member_name: Text, role: Role, at: Moment }

// A song's showings are in order of their lines' last days, so that a transfer can skip those that
// end before it. `revision` is the song's at the time.
pub data ShowingKey { last_day: Day, line: Text, party: Text, member: Text, revision: Int }

pub ShowingKey is Ordered

// A line's song and id, which is the order of a statement.
pub type LineKey = (Text, Text)

pub data Found { keys: List<LineKey>, has_more: Bool }

// A page ends early once its views would take this much work to write out, since other writers wait
// for that. Only what's shown may count toward it, or a page's length would tell of what isn't.
const page_budget = 200_000

// Finds the next lines that the viewer has a portion of. It may pass over many others, so it's
// apart from `show`, which holds up other writers.
pub fn find(state: State, viewer: Viewer, filter: Scope, after: LineKey, limit: Int) -> Found {
  var keys = List<LineKey>(), spent = 0
  for row in state.songs.all_with_key(it => it.party, viewer.party).from(after.0) {
    song = row.key()
    if not filter.has_song(song) or not viewer.grant.scope.has_song(song) { continue }

    chain = row.value().history.chain()
    for line_row in state.lines.all().under(song).after(after) {
      line = line_row.value()
      if not filter.has(song, line) { continue }
      view = viewer.view(chain, song, line) else continue
      if keys.size >= limit or spent >= page_budget { return Found { keys, has_more: true } }
      keys.push(line_row.key())
      spent += view.cost()
    }
  }

  Found { keys, has_more: false }
}

// What's shown of a line. It leaves out the line's whole amount.
pub data Item {
  song: Text,
  title: Text,
  line: Text,
  territory: Territory,
  period: Period,
  currency: Text,
  view: View,
}

// Returns the viewer's portions of these lines as they are now, and records that they were shown.
pub fn show(edit state: State, viewer: Viewer, keys: [LineKey], now: Moment) -> List<Item> {
  var items = List<Item>()
  for run in keys.chunks_by(key => key.0[..]) {
    song = run[0].0
    Song { title, history } = state.songs.get(song) else panic("songs are never removed")
    chain = history.chain()
    for key in run {
      line = state.lines.get(key) else panic("lines are never removed")
      view = viewer.view(chain, song, line) else continue
      showing_key = ShowingKey {
        last_day: line.period.last,
        line: key.1,
        party: viewer.party,
        member: viewer.member,
        revision: history.revision(),
      }

      record(edit state, song, showing_key, Showing {
        view,
        member_name: viewer.grant.member_name,
        role: viewer.grant.role,
        at: now,
      })

      items.push(Item {
        song,
        title,
        line: key.1,
        territory: line.territory,
        period: line.period,
        currency: line.currency,
        view,
      })
    }
  }

  items
}

fn record(edit state: State, song: Str, key: ShowingKey, showing: Showing) {
  first = ShowingKey { ..key, revision: 0 }
  earlier = state.showings.all().from((song, first)).through((song, key)).values()
  if not earlier.any(other => other.view == showing.view) {
    state.showings.insert((song, key), showing)
  }
}
