// A party's statement: its portions of the lines, as one of its people may see them. Each line
// that's shown is put on record in the same change, so a later correction can tell who saw what.
import ./access { Viewer }
import ./days { Day, Period }
import ./grants { Grant, Role }
import ./lines { Line }
import ./ownership { Transfer }
import ./portions { View, is_view }
import ./state { State }
import ./territories { Territory }

// That a member was shown a view of a line, and when that first happened. It's only recorded again
// if the view changes.
pub data Showing { view: View, member_name: Text, role: Role, at: Moment }

// A song's showings are in order of their lines' last days, so that a transfer can skip those that
// end before it. `revision` is the song's at the time.
pub data ShowingKey { last_day: Day, line: Text, party: Text, member: Text, revision: Int }

pub ShowingKey is Ordered

// A line's song and id, which is the order of a statement.
pub type LineKey = (Text, Text)

// What's shown of a line. It leaves out the line's whole amount.
pub data Item {
  song: Text,
  title: Text,
  line: Text,
  territory: Territory,
  period: Period,
  currency: Text,
  view: View,
}

pub fn Item.key(self) -> LineKey { (@song, @line) }

// Whether the line is in the viewer's scope, and their party had a share on one of its days.
pub spec fn is_visible(state: State, viewer: Viewer, key: LineKey) -> Bool {
  song = state.songs.row(key.0) else return false
  line = state.lines.row(key) else return false
  viewer.grant.scope.has(key.0, line)
    and not is_view(none, song.history.chain(), viewer.party, line)
}

// Whether the item is a line in the viewer's scope, with their party's view of it as things stand.
pub spec fn is_right(item: Item, state: State, viewer: Viewer) -> Bool {
  song = state.songs.row(item.song) else return false
  line = state.lines.row((item.song, item.line)) else return false
  viewer.grant.scope.has(item.song, line)
    and is_view(item.view, song.history.chain(), viewer.party, line)
    and (item.title, item.territory, item.period, item.currency)
      == (song.title, line.territory, line.period, line.currency)
}

// Whether this row of the showings says that the viewer was shown the item.
pub spec fn records(state: State, song: Str, key: ShowingKey, viewer: Viewer, item: Item) -> Bool {
  state.showings.row((song, key))?.view == item.view
    and song == item.song
    and key.line == item.line
    and key.party == viewer.party
    and key.member == viewer.member
}

pub spec fn is_on_record(state: State, viewer: Viewer, item: Item) -> Bool {
  any key: ShowingKey { records(state, item.song, key, viewer, item) }
}

// Whether the only change is to add rows that record these items, under their songs' latest
// revisions.
pub spec fn only_records(before: State, after: State, viewer: Viewer, items: [Item]) -> Bool {
  identical(after, State { ..before, showings: after.showings })
    and every song: Text, key: ShowingKey {
      after.showings.row((song, key)) == before.showings.row((song, key))
        or (before.showings.row((song, key)) is none
          and key.revision == before.songs.row(song)?.history.revisions.size
          and any item in items {
            records(after, song, key, viewer, item) and key.last_day == item.period.last
          })
    }
}

// Returns the viewer's portions of these lines as they are now, and records that they were shown.
pub fn show(edit state: State, viewer: Viewer, keys: [LineKey], now: Moment) -> List<Item> {
  claim result.map(item => item.key()) == keys.filter(key => is_visible(old state, viewer, key))
  claim every item in result { is_right(item, old state, viewer) }

  // Everything that's shown is on record, and nothing else is put there.
  claim every item in result { is_on_record(state, viewer, item) }
  claim only_records(old state, state, viewer, result)

  items = items_of(state, viewer, keys)
  for item in items { record(edit state, viewer, item, now) }

  items
}

fn items_of(state: State, viewer: Viewer, keys: [LineKey]) -> List<Item> {
  claim result.map(item => item.key()) == keys.filter(key => is_visible(state, viewer, key))
  claim every item in result { is_right(item, state, viewer) }

  // A song's lines come together, so its chain is kept from one to the next.
  var items = List<Item>(), title = "", chain = List<Transfer>()
  for at, key in keys {
    invariant items.map(item => item.key())
      == keys[..at].filter(earlier => is_visible(state, viewer, earlier))
    invariant at == 0
      or (state.songs.row(keys[at - 1].0) is some(song)
        and title == song.title
        and ownership.agree_for(chain, song.history.chain(), viewer.party))

    if at == 0 or key.0 != keys[at - 1].0 {
      // `get` would copy the whole history.
      (title, chain) = state.songs.read(
        key.0,
        song => (song.title, song.history.chain_of(viewer.party)),
      ) else panic("songs are never removed")
    }

    line = state.lines.get(key) else panic("lines are never removed")
    spec whole_chain = state.songs.row(key.0)?.history.chain() else []
    proof portions.only_its_shares_matter(none, chain, whole_chain, viewer.party, line)
    view = viewer.view(chain, key.0, line) else continue
    proof portions.only_its_shares_matter(view, chain, whole_chain, viewer.party, line)
    proof portions.is_never_both(view, chain, viewer.party, line)
    Line { territory, period, currency, .. } = line
    items.push(Item { song: key.0, title, line: key.1, territory, period, currency, view })
  }

  items
}

fn record(edit state: State, viewer: Viewer, item: Item, now: Moment) {
  claim is_on_record(state, viewer, item)
  claim only_records(old state, state, viewer, [item])

  revision = state.songs.read(item.song, song => song.history.revision())
    else panic("songs are never removed")
  key = ShowingKey {
    last_day: item.period.last,
    line: item.line,
    party: viewer.party,
    member: viewer.member,
    revision,
  }

  first = ShowingKey { ..key, revision: 0 }
  rows = state.showings.all().under(item.song).from((item.song, first)).through((item.song, key))

  // A proof doesn't know which keys lie between two records, so each is compared too.
  for row in rows {
    if ShowingKey { ..row.key().1, revision } == key and row.value().view == item.view { return }
  }

  Grant { member_name, role, .. } = viewer.grant
  state.showings.insert((item.song, key), Showing { view: item.view, member_name, role, at: now })
}
