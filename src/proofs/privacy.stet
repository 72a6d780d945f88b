// Why states that look alike give the same statement: the claims of `find` and `show` leave room
// for only one answer.
part of privacy

// Whether the spans give just the positive shares of the days from `first` to `last`.
spec fn describe(spans: [Span], share_on: fn(Int) -> Int, first: Int, last: Int) -> Bool {
  portions.are_apart(spans)
    and (every span in spans {
      every day in span.period.first..=span.period.last {
        first <= day <= last and span.share.units == share_on(day)
      }
    })
    and every day in first..=last {
      share_on(day) <= 0 or spans.any(span => span.period.has(day))
    }
}

// The last span ends on the last day with a share, and goes back for as long as the share is the
// same.
proof fn last_span_is_longest(spans: [Span], share_on: fn(Int) -> Int, first: Int, last: Int) {
  require describe(spans, share_on, first, last) and spans.size > 0

  spec span = spans[spans.size - 1]
  claim first <= span.period.first and span.period.last <= last
  claim share_on(span.period.last) == span.share.units
  claim every day in span.period.last + 1..=last { share_on(day) <= 0 }
  claim span.period.first == first or share_on(span.period.first - 1) != span.share.units
  claim describe(spans[..spans.size - 1], share_on, first, span.period.first - 1)
}

proof fn same_spans(one: [Span], other: [Span], share_on: fn(Int) -> Int, first: Int, last: Int) {
  require describe(one, share_on, first, last) and describe(other, share_on, first, last)
  claim one == other

  // Both end with the same span, and so do the spans before it.
  if one.size > 0 { last_span_is_longest(one, share_on, first, last) }
  if other.size > 0 { last_span_is_longest(other, share_on, first, last) }
  if one.size > 0 {
    span = one[one.size - 1]
    same_spans(one[..one.size - 1], other[..other.size - 1], share_on, first, span.period.first - 1)
  }
}

proof fn same_portion(
  one: Portion?,
  other: Portion?,
  chain: [Transfer],
  other_chain: [Transfer],
  stake: Stake,
  line: Line,
) {
  require is_portion(one, chain, stake, line) and is_portion(other, other_chain, stake, line)
  require has_same_shares(chain, other_chain, stake, line)
  claim one == other

  same_spans(
    one?.spans else [],
    other?.spans else [],
    day => stake_held(chain, stake, line.territory, day),
    line.period.first,
    line.period.last,
  )
}

proof fn same_view(
  one: State,
  other: State,
  viewer: Viewer,
  key: LineKey,
  view: View,
  other_view: View,
) {
  require agree_on(one, other, viewer.party, key)
  require search.has_view(one, viewer, key, view)
    and search.has_view(other, viewer, key, other_view)
  claim view == other_view

  if one.lines.row(key) is some(line)
      and one.songs.row(key.0) is some(song)
      and other.songs.row(key.0) is some(other_song) {
    (chain, other_chain) = (song.history.chain(), other_song.history.chain())
    same_portion(view.owned, other_view.owned, chain, other_chain, :owned_by(viewer.party), line)
    same_portion(
      view.administered,
      other_view.administered,
      chain,
      other_chain,
      :administered_by(viewer.party),
      line,
    )
  }
}

proof fn same_visible(one: State, other: State, viewer: Viewer, key: LineKey) {
  require look_alike(one, other, viewer)
  claim is_visible(one, viewer, key) == is_visible(other, viewer, key)
}

spec fn want_alike(one: State, other: State, viewer: Viewer, query: Query) -> Bool {
  every key: LineKey {
    is_wanted(one, viewer, query, key) == is_wanted(other, viewer, query, key)
      and if is_wanted(one, viewer, query, key) { agree_on(one, other, viewer.party, key) }
  }
}

// The pages agree on their first `size` lines, if either has that many.
proof fn same_start(
  one: State,
  other: State,
  viewer: Viewer,
  query: Query,
  found: Found,
  other_found: Found,
  size: Int,
) {
  require want_alike(one, other, viewer, query)
  require is_page(found, one, viewer, query) and is_page(other_found, other, viewer, query)
  require 0 <= size <= max(found.keys.size, other_found.keys.size)
  claim size <= min(found.keys.size, other_found.keys.size)
    and found.keys[..size] == other_found.keys[..size]
    and found.views[..size] == other_found.views[..size]

  if size > 0 {
    at = size - 1
    same_start(one, other, viewer, query, found, other_found, at)
    if at < found.keys.size {
      next_is_no_later(one, other, viewer, query, found, other_found, at)
    }

    if at < other_found.keys.size {
      next_is_no_later(other, one, viewer, query, other_found, found, at)
    }

    same_view(one, other, viewer, found.keys[at], found.views[at], other_found.views[at])
  }
}

// If one page goes on after the lines that they share, so does the other, and with no later a line.
proof fn next_is_no_later(
  one: State,
  other: State,
  viewer: Viewer,
  query: Query,
  found: Found,
  other_found: Found,
  at: Int,
) {
  require every key: LineKey {
    is_wanted(one, viewer, query, key) == is_wanted(other, viewer, query, key)
  }

  require is_page(found, one, viewer, query) and is_page(other_found, other, viewer, query)
  require 0 <= at < found.keys.size and at <= other_found.keys.size
  require found.keys[..at] == other_found.keys[..at]
    and found.views[..at] == other_found.views[..at]
  claim at < other_found.keys.size and other_found.keys[at] <= found.keys[at]

  key = found.keys[at]
  prove not other_found.keys[..at].has(key)
}

proof fn same_page(
  one: State,
  other: State,
  viewer: Viewer,
  query: Query,
  found: Found,
  other_found: Found,
) {
  require look_alike(one, other, viewer)
  require is_page(found, one, viewer, query) and is_page(other_found, other, viewer, query)
  claim found.keys == other_found.keys and found.has_more == other_found.has_more

  prove every key: LineKey {
    is_wanted(one, viewer, query, key) == is_wanted(other, viewer, query, key)
      and if is_wanted(one, viewer, query, key) { agree_on(one, other, viewer.party, key) }
  } by {
    same_visible(one, other, viewer, key)
  }

  same_start(
    one,
    other,
    viewer,
    query,
    found,
    other_found,
    max(found.keys.size, other_found.keys.size),
  )
}

proof fn same_items(
  one: State,
  other: State,
  viewer: Viewer,
  keys: [LineKey],
  items: [Item],
  other_items: [Item],
) {
  require look_alike(one, other, viewer)
  require items.map(item => item.key()) == keys.filter(key => is_visible(one, viewer, key))
  require other_items.map(item => item.key()) == keys.filter(key => is_visible(other, viewer, key))
  require every item in items { statements.is_right(item, one, viewer) }
  require every item in other_items { statements.is_right(item, other, viewer) }
  claim items == other_items

  prove every key in keys {
    is_visible(one, viewer, key) == is_visible(other, viewer, key)
  } by {
    same_visible(one, other, viewer, key)
  }

  prove items.map(item => item.key()) == other_items.map(item => item.key())
  prove every at in 0..items.size { items[at] == other_items[at] } by {
    prove items[at].key() == other_items[at].key()
    prove is_visible(one, viewer, items[at].key())
    same_view(one, other, viewer, items[at].key(), items[at].view, other_items[at].view)
  }
}
