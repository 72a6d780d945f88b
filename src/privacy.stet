// Proves that a statement tells its viewer nothing of the other shares, or of any line that isn't
// theirs to see, not even by where its pages end. Nothing calls this code.
part proofs/privacy

import ./access { Viewer }
import ./lines { Line }
import ./ownership { Stake, Transfer, stake_held }
import ./portions { Portion, Span, View, is_portion }
import ./search { Found, Query, is_page, is_wanted }
import ./state { State }
import ./statements { Item, LineKey, is_visible }

// The two states may differ in anything but the lines that the viewer can see, those songs' titles,
// and the party's own shares on those lines' days.
pub spec fn look_alike(one: State, other: State, viewer: Viewer) -> Bool {
  every key: LineKey {
    if is_visible(one, viewer, key) or is_visible(other, viewer, key) {
      agree_on(one, other, viewer.party, key)
    }
  }
}

spec fn agree_on(one: State, other: State, party: Str, key: LineKey) -> Bool {
  line = one.lines.row(key) else return false
  song = one.songs.row(key.0) else return false
  other_song = other.songs.row(key.0) else return false
  (chain, other_chain) = (song.history.chain(), other_song.history.chain())
  other.lines.row(key) == line
    and song.title == other_song.title
    and has_same_shares(chain, other_chain, :owned_by(party), line)
    and has_same_shares(chain, other_chain, :administered_by(party), line)
}

spec fn has_same_shares(one: [Transfer], other: [Transfer], stake: Stake, line: Line) -> Bool {
  every day in line.period.first..=line.period.last {
    stake_held(one, stake, line.territory, day) == stake_held(other, stake, line.territory, day)
  }
}

// The route makes its reply from the request, these items and `has_more`.
pub fn statement_hides_the_rest(
  edit one: State,
  edit other: State,
  viewer: Viewer,
  query: Query,
  now: Moment,
) -> ProofOnly<Bool> fails nothing {
  claim result

  spec applies = look_alike(one, other, viewer)
  found = search.find(one, viewer, query)
  other_found = search.find(other, viewer, query)
  prove if applies {
    found.keys == other_found.keys and found.has_more == other_found.has_more
  } by {
    same_page(one, other, viewer, query, found, other_found)
  }

  items = statements.show(edit one, viewer, found.keys, now)
  other_items = statements.show(edit other, viewer, other_found.keys, now)
  prove if applies { items == other_items } by {
    same_items(old one, old other, viewer, found.keys, items, other_items)
  }

  proof_only(not applies or (items == other_items and found.has_more == other_found.has_more))
}
