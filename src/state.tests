// These tests break each rule in `State.rules` on purpose. The routes never do, so nothing else
// would notice if a rule were weakened or removed.

// Returns whether the rules let a member with this role make the edit to `sample_state()`.
fn is_allowed(member: Str, role: Int, make_edit: fn(edit State)) -> Bool {
  before = sample_state()
  var after = copy before, tx = saved_state.fake_tx(member, Moment.epoch(), role)
  make_edit(edit after)
  saved_state.run_rules(before, after, edit tx)
  tx.broken_rule is none
}

fn accountant_may(make_edit: fn(edit State)) -> Bool {
  is_allowed("clerk", access.accountant_role, make_edit)
}

fn member_may(member: Str, make_edit: fn(edit State)) -> Bool { is_allowed(member, 0, make_edit) }

fn sample_state() -> State {
  var state = State {}
  state.songs.insert("song", Song { title: "Song" })
  state.parties.insert("label", Party { name: "Label" })
  state
}

test "only accountants change songs, and none is removed" {
  expect accountant_may(state => state.songs.put("song", Song { title: "New" }))
  expect not member_may("ann", state => state.songs.put("song", Song { title: "New" }))
  expect not accountant_may(state => state.songs.remove("song"))
}

test "only accountants change parties, and none is removed" {
  expect accountant_may(state => state.parties.put("label", Party { name: "New" }))
  expect not member_may("ann", state => state.parties.put("label", Party { name: "New" }))
  expect not accountant_may(state => state.parties.remove("label"))
}
