// These tests break each rule in `State.rules` on purpose. The routes never do, so nothing else
// would notice if a rule were weakened or removed.
import ./days
import ./grants { Role }
import ./portions { View }
import ./samples { by_hand, claim_of, line_of, share_of }
import ./terms { Terms }

// Returns whether the rules let a member with this role make the edit to `sample_state()`.
fn is_allowed(member: Str, role: Int, make_edit: fn(edit State)) -> Bool {
  before = sample_state()
  var after = copy before, tx = saved_state.fake_tx(member, Moment.epoch(), role)
  make_edit(edit after)
  saved_state.run_rules(before, after, edit tx)
  tx.broken_rule is none
}

fn accountant_may(make_edit: fn(edit State)) -> Bool {
  is_allowed("clerk", access.accountant_role, make_edit)
}

fn member_may(member: Str, make_edit: fn(edit State)) -> Bool { is_allowed(member, 0, make_edit) }

fn with_claim(history: History) -> History {
  history.revised([], [claim_of("label", "1/3")], by_hand) catch _ { panic("a third is unclaimed") }
}

fn edit_song(edit state: State, make_edit: fn(edit Song)) {
  expect state.songs.update("song", song => make_edit(edit song))
}

fn sample_line() -> Line { line_of(1, 30, amount: 9) }

fn grant(edit state: State, member: Str, role: Role, by: Str) {
  state.grants.put(("label", member), Grant { role, member_name: member, by })
}

fn showing_key(member: Str) -> (Text, ShowingKey) {
  ("song", ShowingKey { last_day: 30, line: "line", party: "label", member, revision: 1 })
}

fn record_showing(edit state: State, member: Str, at: Moment = Moment.epoch()) {
  view = View { owned: none, administered: none }
  state.showings.put(showing_key(member), Showing { view, member_name: member, role: :owner, at })
}

fn sample_deal(part: Str = "1/2") -> Deal {
  terms = Terms {
    kind: :sale,
    from: "label",
    to: "fund",
    part: share_of(part),
    territories: :world,
    effective: days.date_of(0),
  }

  Deal { terms, changes: [SongRevision { song: "song", revision: 1 }] }
}

fn voided_deal(revision: Int) -> Deal {
  Deal { ..sample_deal(), voidings: [SongRevision { song: "song", revision }] }
}

fn sample_state() -> State {
  var state = State {}
  state.songs.insert("song", Song { title: "Song", history: with_claim(History()) })
  state.parties.insert("label", Party { name: "Label" })
  state.deals.insert("deal", sample_deal())
  state.deals.insert("voided", voided_deal(2))
  state.lines.insert(("song", "line"), sample_line())
  for owner in ["ann", "bo"] { grant(edit state, owner, :owner, "clerk") }
  grant(edit state, "max", :manager, "ann")
  record_showing(edit state, "ann")
  state
}

test "only accountants change songs, and none is removed" {
  expect accountant_may(state => edit_song(edit state, song => song.title = "New"))
  expect not member_may("ann", state => edit_song(edit state, song => song.title = "New"))
  expect not accountant_may(state => state.songs.remove("song"))
}

test "only accountants change parties, and none is removed" {
  expect accountant_may(state => state.parties.put("label", Party { name: "New" }))
  expect not member_may("ann", state => state.parties.put("label", Party { name: "New" }))
  expect not accountant_may(state => state.parties.remove("label"))
}

test "a song's history is only added to" {
  expect accountant_may(
    state => edit_song(edit state, song => song.history = with_claim(song.history))
  )
  expect not accountant_may(state => edit_song(edit state, song => song.history = History()))
}

test "only accountants add a deal, and it's only changed by being voided, once" {
  expect accountant_may(state => state.deals.insert("new", sample_deal()))
  expect not member_may("ann", state => state.deals.insert("new", sample_deal()))
  expect not accountant_may(state => state.deals.put("deal", sample_deal("1/3")))
  expect not accountant_may(state => state.deals.remove("deal"))

  expect accountant_may(state => state.deals.put("deal", voided_deal(2)))
  expect not member_may("ann", state => state.deals.put("deal", voided_deal(2)))
  expect not accountant_may(state => state.deals.put("voided", each(sample_deal(), voided_deal(3))))
}

test "only accountants add a song's lines, and none is changed" {
  line = sample_line()
  expect accountant_may(state => state.lines.insert(("song", "new"), line))
  expect not member_may("ann", state => state.lines.insert(("song", "new"), line))
  expect not accountant_may(state => state.lines.insert(("unknown", "new"), line))
  expect not accountant_may(state => state.lines.put(("song", "line"), Line { ..line, amount: 1 }))
  expect not accountant_may(state => state.lines.remove(("song", "line")))
}

test "accountants appoint owners, and owners appoint delegates" {
  expect accountant_may(state => grant(edit state, "cy", :owner, "clerk"))
  expect not member_may("ann", state => grant(edit state, "cy", :owner, "ann"))

  expect member_may("ann", state => grant(edit state, "cy", :manager, "ann"))
  expect not member_may("ann", state => grant(edit state, "cy", :manager, "bo"))
  expect not member_may("ann", state => grant(edit state, "bo", :manager, "ann"))
  expect not member_may("max", state => grant(edit state, "cy", :manager, "max"))
  expect not accountant_may(state => grant(edit state, "cy", :manager, "clerk"))

  expect member_may(each("ann", "bo", "max"), state => state.grants.remove(("label", "max")))
  expect not member_may(each("bo", "max", "cy"), state => state.grants.remove(("label", "ann")))
}

test "nobody makes their own account an owner" {
  role = each(access.accountant_role, access.first_admin_role)
  member = each("clerk", "ann", "max")
  expect not is_allowed(member, role, state => grant(edit state, member, :owner, member))
  expect is_allowed("other", role, state => grant(edit state, member, :owner, "other"))
}

test "a showing is recorded by its viewer, and never changed" {
  expect member_may("bo", state => record_showing(edit state, "bo"))
  expect not member_may("ann", state => record_showing(edit state, "bo"))
  expect not member_may("ann", state => record_showing(edit state, "ann", Moment.epoch() + 1s))
  expect not member_may("ann", state => state.showings.remove(showing_key("ann")))
}
