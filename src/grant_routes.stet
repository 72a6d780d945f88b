// The routes that give accounts access to a party, and take it away.
import error
import json { Json }
import server/http { MaybeStaff, Request, Response, SignedIn, Staff }
import server/saved_state { Tx }
import server/verbs { Verbs }
import ./access
import ./grants { Grant, Role, Scope }
import ./ids { Id }
import ./pages { Page, Wanted }
import ./state { database, State }

pub fn add_routes(edit router: http.Router<Text>) {
  router.write("PUT /parties/:party/owners/:member", appoint_owner)
  router.write("PUT /parties/:party/delegates/:member", appoint_delegate)
  router.write("DELETE /parties/:party/people/:member", revoke)
  router.read("GET /parties/:party/people", list_people)
  router.read("GET /me/parties", list_my_parties)
  router.read("GET /accountants/:member/appointments", list_appointments)
}

const max_people = 1_000

fn appoint_owner(caller: Staff<Text>, request: Request, party: Id, member: Str) -> Response {
  database.write(request, caller, (state, tx) => {
    if member == tx.user_id {
      fail error.forbidden(
        "an accountant can't make their own account an owner",
        code: "own_account",
      )
    }

    if not state.parties.has(party) { fail error.not_found() }
    grant = Grant { role: :owner, member_name: name_of(tx, member), by: tx.user_id }
    save_grant(edit state, party, member, grant)
  })
}

// The scope has to be given, so that nobody shares everything by leaving it out.
data NewDelegate is Json { role: Role, scope: Scope, expires: Moment? = none }

fn appoint_delegate(
  caller: SignedIn<Text>,
  request: Request,
  party: Id,
  member: Str,
  new: NewDelegate,
) -> Response {
  NewDelegate { role, scope, expires } = new
  database.write(request, caller, (state, tx) => {
    access.check_owner(state, party, tx.user_id, tx.now)
    error.check(role is not :owner, "a delegate is a manager or an auditor")
    error.check(role is not :auditor or expires is not none, "an auditor's access has to expire")
    error.check(not (expires is some(end) and end <= tx.now), "`expires` has to be in the future")
    if access.is_owner(state, party, member) {
      fail error.conflict("that account is one of the party's owners", code: "is_owner")
    }

    grant = Grant { role, member_name: name_of(tx, member), by: tx.user_id, scope, expires }
    save_grant(edit state, party, member, grant)
  })
}

fn name_of(tx: Tx, member: Str) -> Text { error.found(tx.members.get(member)).name }

fn save_grant(edit state: State, party: Str, member: Str, grant: Grant) -> Response {
  if not state.grants.has((party, member)) and state.grants.count_under(party) >= max_people {
    fail error.conflict("a party can have {max_people} people", code: "too_many_people")
  }

  state.grants.put((party, member), grant)
  http.empty(204)
}

fn revoke(caller: SignedIn<Text>, request: Request, party: Id, member: Str) -> Response {
  database.write(request, caller, (state, tx) => {
    if not access.may_change_grant(state, tx, party, member, none) {
      access.check_owner(state, party, tx.user_id, tx.now)
      fail error.forbidden("only an accountant can remove another owner")
    }

    if not state.grants.has((party, member)) { fail error.not_found() }
    tx.allow_when_full()
    access.remove_grant(edit state, party, member)
    http.empty(204)
  })
}

data PersonReply is Json { member: Text, name: Text, role: Role, scope: Scope, expires: Moment? }

fn list_people(
  by: MaybeStaff<Text>,
  request: Request,
  party: Id,
  wanted: Wanted,
) -> Page<PersonReply> {
  now = Clock.now()
  database.read(request, state => {
    if by.staff is none { access.check_owner(state, party, by.caller.id, now) }
    if not state.parties.has(party) { fail error.not_found() }
    pages.of(
      state.grants.all().under(party).page(wanted.from, wanted.limit, ((_, member), grant) => {
        Grant { member_name, role, scope, expires, .. } = grant
        PersonReply { member, name: member_name, role, scope, expires }
      })
    )
  })
}

data AccessReply is Json { party: Text, role: Role, scope: Scope, expires: Moment? }

fn list_my_parties(caller: SignedIn<Text>, request: Request, wanted: Wanted) -> Page<AccessReply> {
  now = Clock.now()
  database.read(request, state => {
    rows = state.grants.all_with_key(it => it.member, caller.id)
    pages.of(rows.page(wanted.from, wanted.limit, ((party, member), _) => {
      Grant { role, scope, expires, .. } = try access.live_grant(state, party, member, now)
      AccessReply { party, role, scope, expires }
    }))
  })
}

data AppointmentReply is Json { party: Text, member: Text, name: Text }

// The account needn't still be an accountant.
fn list_appointments(
  _: Staff<Text>,
  request: Request,
  member: Str,
  wanted: Wanted,
) -> Page<AppointmentReply> {
  if database.members().get(member) is none { fail error.not_found() }
  database.read(request, state => {
    rows = state.grants.all_with_key(it => it.owner_by, member)
    pages.of(rows.page(wanted.from, wanted.limit, ((party, owner), grant) => {
      AppointmentReply { party, member: owner, name: grant.member_name }
    }))
  })
}
