// Finds the lines for a page of a statement. That may pass over many others, so it's apart from
// `statements.show`, which holds up other writers.
import time
import ./access { Viewer }
import ./filters { Filter }
import ./grants { SongSet }
import ./ownership { Transfer }
import ./portions { View }
import ./state { State }
import ./statements { LineKey, is_visible }
import ./tenures { Tenure }

pub data Query { filter: Filter, after: LineKey, limit: Int }

// Only proofs have the `views`, so nothing can show one without recording it.
pub data Found {
  keys: List<LineKey> = [],
  views: ProofOnly<List<View>> = proof_only([]),
  has_more: Bool = false,
}

// A page ends early once its views would take this much work to write out, since other writers wait
// for that. Only what's shown may count toward it, or a page's length would tell of what isn't.
const page_budget = 200_000

spec fn is_in_index(state: State, party: Str, song: Str) -> Bool {
  opaque
  state.songs.rows_with(it => it.party, party).has(song)
}

pub spec fn is_wanted(state: State, viewer: Viewer, query: Query, key: LineKey) -> Bool {
  opaque

  claim if result { query.after < key and is_visible(state, viewer, key) }

  query.after < key
    and is_visible(state, viewer, key)
    and state.lines.row(key) is some(line)
    and query.filter.has(key.0, line)
}

// If a filter's period is cut in two, each of its lines is in just one part, and neither has any
// other. More cuts give any way to divide a year.
pub proof fn periods_divide_the_lines(
  state: State,
  viewer: Viewer,
  query: Query,
  end: time.Date,
  start: time.Date,
  key: LineKey,
) {
  require start.day_number() == end.day_number() + 1
  require if query.filter.first_day is some(first) { first.day_number() <= end.day_number() }
  require if query.filter.last_day is some(last) { start.day_number() <= last.day_number() }

  spec earlier = Query { ..query, filter: Filter { ..query.filter, last_day: end } }
  spec later = Query { ..query, filter: Filter { ..query.filter, first_day: start } }
  claim is_wanted(state, viewer, query, key)
    == (is_wanted(state, viewer, earlier, key) or is_wanted(state, viewer, later, key))
  claim not (is_wanted(state, viewer, earlier, key) and is_wanted(state, viewer, later, key))
}

pub spec fn has_view(state: State, viewer: Viewer, key: LineKey, view: View) -> Bool {
  opaque
  state.songs.row(key.0) is some(song)
    and state.lines.row(key) is some(line)
    and portions.is_view(view, song.history.chain(), viewer.party, line)
}

pub spec fn is_full(views: [View], query: Query) -> Bool {
  views.size >= query.limit or views.sum(view => view.cost()) >= page_budget
}

// The page has the first of the wanted lines, in order and with no gap, and wasn't full until its
// last.
pub spec fn is_start(found: Found, state: State, viewer: Viewer, query: Query) -> Bool {
  found.views.size == found.keys.size
    and (every at, key in found.keys {
      is_wanted(state, viewer, query, key)
        and has_view(state, viewer, key, found.views[at])
        and not is_full(found.views[..at], query)
    })
    and (every later in 0..found.keys.size {
      every earlier in 0..later { found.keys[earlier] < found.keys[later] }
    })
    and every key: LineKey {
      if is_wanted(state, viewer, query, key) {
        found.keys.has(key) or every listed in found.keys { listed < key }
      }
    }
}

// It only leaves a wanted line for the next page if it's full, and then it says so.
pub spec fn is_page(found: Found, state: State, viewer: Viewer, query: Query) -> Bool {
  is_start(found, state, viewer, query)
    and (not found.has_more or is_full(found.views, query))
    and found.has_more == any key: LineKey {
      is_wanted(state, viewer, query, key) and not found.keys.has(key)
    }
}

pub fn find(state: State, viewer: Viewer, query: Query) -> Found {
  claim is_page(result, state, viewer, query)

  songs = state.songs.all_with_key(it => it.party, viewer.party).from(query.after.0)
  prove every id: Text {
    songs.rows_left().has(id) == (id >= query.after.0 and is_in_index(state, viewer.party, id))
  }

  // The index misses no song that has a line for the viewer.
  prove every key: LineKey {
    if is_visible(state, viewer, key) { is_in_index(state, viewer.party, key.0) }
  } by {
    visible_needs_a_share(state, viewer, key)
  }

  (asked_for, allowed) = (SongSet(query.filter.songs), SongSet(viewer.grant.scope.songs))
  var found = Found {}, spent = 0
  for row in songs {
    invariant is_start(found, state, viewer, query) and not found.has_more
    invariant spent == found.views.sum(view => view.cost())
    invariant every id: Text {
      if _rest.rows_left().has(id) {
        every listed in found.keys { listed.0 < id }
      }
    }

    invariant every key: LineKey {
      if is_wanted(state, viewer, query, key) {
        found.keys.has(key) or _rest.rows_left().has(key.0)
      }
    }

    song = row.key()
    if not asked_for.has(song) or not allowed.has(song) { continue }
    found.add_song(
      edit spent,
      state,
      viewer,
      query,
      song,
      row.value().history.chain_of(viewer.party),
    )
    if found.has_more { return found }
  }

  found
}

proof fn visible_needs_a_share(state: State, viewer: Viewer, key: LineKey) {
  claim if is_visible(state, viewer, key) {
    state.songs.row(key.0) is some(song)
      and ownership.is_given_a_share(song.history.chain(), viewer.party)
  }

  if state.songs.row(key.0) is some(song) and state.lines.row(key) is some(line) {
    portions.outsiders_see_nothing(song.history.chain(), viewer.party, line)
  }
}

fn Found.add_song(
  edit self,
  edit spent: Int,
  state: State,
  viewer: Viewer,
  query: Query,
  song: Str,
  chain: [Transfer],
) {
  proved require state.songs.row(song) is some(row)
    and ownership.agree_for(chain, row.history.chain(), viewer.party)
  proved require ownership.is_in_order(chain)
  proved require grants.is_among(song, query.filter.songs)
  proved require is_start(self, state, viewer, query) and not @has_more
  proved require spent == @views.sum(view => view.cost())
  proved require every listed in @keys { listed.0 < song }
  proved require every key: LineKey {
    if is_wanted(state, viewer, query, key) and key.0 < song { @keys.has(key) }
  }

  claim is_start(self, state, viewer, query) and spent == @views.sum(view => view.cost())
  claim every listed in @keys { listed.0 <= song }
  claim if @has_more {
    is_page(self, state, viewer, query)
  } else {
    every key: LineKey {
      if is_wanted(state, viewer, query, key) and key.0 <= song { @keys.has(key) }
    }
  }

  spec whole_chain = state.songs.row(song)?.history.chain() else []

  // There may be millions of lines to pass over, so each of those gets only quick tests.
  var tenure = Tenure(chain, viewer.party)
  for row in state.lines.all().under(song).after(query.after) {
    invariant tenure.chain == chain and tenure.party == viewer.party
    invariant is_start(self, state, viewer, query) and not @has_more
    invariant spent == @views.sum(view => view.cost())
    invariant every listed in @keys { listed.0 <= song }
    invariant every key: LineKey {
      if _rest.rows_left().has(key) {
        every listed in @keys { listed < key }
      }
    }

    invariant every key: LineKey {
      if is_wanted(state, viewer, query, key) and key.0 <= song {
        @keys.has(key) or _rest.rows_left().has(key)
      }
    }

    line = row.value()
    if not query.filter.has_line(line) or not viewer.grant.scope.has_line(line) { continue }
    proof portions.only_its_shares_matter(none, chain, whole_chain, viewer.party, line)
    if not tenure.touches(line) { continue }
    view = viewer.view(chain, song, line) else continue
    proof portions.only_its_shares_matter(view, chain, whole_chain, viewer.party, line)
    proof portions.is_never_both(view, chain, viewer.party, line)
    key = row.key()
    prove key.0 == song and query.after < key and state.lines.row(key) == line
    prove is_visible(state, viewer, key)
    prove is_wanted(state, viewer, query, key) and has_view(state, viewer, key, view)
    if @keys.size >= query.limit or spent >= page_budget {
      @has_more = true
      return
    }

    @keys.push(key)
    @views = proof_only(@views + [view])
    spent += view.cost()
  }
}
