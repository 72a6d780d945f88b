// Who may do what. Accountants keep the books and see them all. Anyone else needs a grant for a
// party, and sees only that party's portions.
import error
import server/saved_state { Tx }
import ./grants { Grant }
import ./lines { Line }
import ./ownership { Transfer }
import ./portions { View, is_view }
import ./state { State }

// The roles of accounts. Each later admin has a higher one, and everyone else has role 0.
pub const accountant_role = 1
pub const first_admin_role = 2

pub fn is_owner(state: State, party: Str, member: Str) -> Bool {
  state.grants.get((party, member)) is some(grant) and grant.role is :owner
}

// A delegate's grant works only until it expires, and while the owner who made it still is one.
pub fn live_grant(state: State, party: Str, member: Str, now: Moment) -> Grant? {
  grant = try state.grants.get((party, member))
  if grant.expires is some(end) and now >= end { return none }
  if grant.role is :owner or is_owner(state, party, grant.by) { grant } else { none }
}

// A member who has been found to have access to a party.
pub check Viewer { pub readonly party: Text, pub readonly member: Text, pub readonly grant: Grant }

// Fails with 404 if the member has no access, as if there were no such party.
pub fn viewer_for(state: State, party: Str, member: Str, now: Moment) -> Viewer {
  claim succeeds
    == (state.grants.row((party, member)) is some(grant)
      and not (grant.expires is some(end) and end <= now)
      and (grant.role is :owner or state.grants.row((party, grant.by))?.role == :owner))

  claim if succeeds {
    result.party == party
      and result.member == member
      and state.grants.row((party, member)) == result.grant
  }

  Viewer { party, member, grant: error.found(live_grant(state, party, member, now)) }
}

// The party's own view of a line, or none if that's outside the viewer's scope.
pub fn Viewer.view(self, chain: [Transfer], song: Str, line: Line) -> View? {
  // A delegate sees just what the owner sees, or nothing.
  claim if @grant.scope.has(song, line) {
    is_view(result, chain, @party, line)
  } else {
    result is none
  }

  if @grant.scope.has(song, line) { portions.view(chain, @party, line) } else { none }
}

// A delegate gets 403, and anyone else 404, as if there were no such party.
pub fn check_owner(state: State, party: Str, member: Str, now: Moment) {
  grant = error.found(live_grant(state, party, member, now))
  if grant.role is not :owner { fail error.forbidden("only the party's owner can do that") }
}

// Whether the member who is making this change may add, replace or remove `member`'s grant.
// Accountants appoint owners, and owners appoint delegates. Anyone may give up their own access,
// which ends that of the delegates they appointed.
pub fn may_change_grant(state: State, tx: Tx, party: Str, member: Str, new_grant: Grant?) -> Bool {
  // The rule on the saved data calls this too, so it would share a mistake here.
  claim if result and tx.role < accountant_role {
    actor_is_owner = state.grants.row((party, tx.user_id))?.role == :owner
    member_is_owner = state.grants.row((party, member))?.role == :owner
    new_grant?.role != :owner
      and ((actor_is_owner and not member_is_owner) or (new_grant is none and member == tx.user_id))
  }

  claim if result and new_grant is some(grant) and grant.role is not :owner {
    state.grants.row((party, tx.user_id))?.role == :owner
  }

  is_accountant = tx.role >= accountant_role
  manages = is_owner(state, party, tx.user_id) and not is_owner(state, party, member)
  grant = new_grant else return is_accountant or manages or member == tx.user_id
  grant.by == tx.user_id and if grant.role is :owner { is_accountant } else { manages }
}

// The delegates that they appointed go for good, and don't come back if they're made an owner
// again.
pub fn remove_grant(edit state: State, party: Str, member: Str) {
  claim every other_party: Text, other: Text {
    was = (old state).grants.row((other_party, other))
    goes = other_party == party and (other == member or is_delegate_of(was, member))
    state.grants.row((other_party, other)) == if goes { none } else { was }
  }

  state.grants.remove((party, member))
  spec before = state.grants
  keys = state.grants.all().under(party).keys()
  for done, key in keys {
    invariant every other: (Text, Text) {
      state.grants.row(other)
        == if keys[..done].has(other) and is_delegate_of(before.row(other), member) {
          none
        } else {
          before.row(other)
        }
    }

    grant = state.grants.get(key) else panic("each key comes once")
    if grant.role is not :owner and grant.by == member { state.grants.remove(key) }
  }
}

spec fn is_delegate_of(grant: Grant?, member: Str) -> Bool {
  grant is some(found) and found.role is not :owner and found.by == member
}

// Whenever a delegate is admitted, so is the owner who appointed them. Any line that the delegate
// is given, that owner is given too, with the same view.
pub proof fn delegate_sees_no_more(
  state: State,
  party: Str,
  member: Str,
  now: Moment,
  chain: [Transfer],
  song: Str,
  line: Line,
) {
  require state.is_valid()
  claim if viewer_for(state, party, member, now) returns delegate
      and delegate.grant.role is not :owner {
    owner = viewer_for(state, party, delegate.grant.by, now)
    owner.grant.role is :owner
      and if delegate.view(chain, song, line) returns some(view) {
        owner.view(chain, song, line) == view
      }
  }
}
