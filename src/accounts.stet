// Signing up, logging in, changing passwords and appointing accountants. A new account sees nothing
// until it's given access. Accounts can't be deleted, since the records of who changed and who saw
// what refer to them.
import error
import server/account
import server/http { Anyone, NoLimit, Request, Response, SignedIn, Staff }
import server/members
import server/verbs { Verbs }
import ./access
import ./pages
import ./state { database }

pub fn add_routes(edit router: http.Router<Text>) {
  router.write("POST /logout", log_out)
  router.write("PUT /accountants/:member", appoint_accountant)
  router.write("DELETE /accountants/:member", dismiss_accountant)

  // These hash a password, so they get a longer time limit.
  router.with(members.slow, group => {
    group.write("POST /join", join)
    group.write("POST /login", log_in)
    group.write("POST /me/password", change_password)
  })
}

// Adds the admin that the settings name, unless that name has been used. An account can only change
// lower roles, so this one's is above all the others. Nobody can lower the highest, so no admin's
// role is ever given twice.
pub fn add_admin() {
  members.add_admin_from_env("ADMIN_NAME", "ADMIN_PASSWORD", database, role: next_admin_role())
}

// Anyone may join, so the accounts are read a page at a time.
fn next_admin_role() -> Int {
  var role = access.first_admin_role, after = ""
  loop {
    page = database.members().list(after, pages.max_size)
    for member in page.items { role = max(role, member.role + 1) }
    after = page.next else return role
  }
}

// server/members limits the rate of these two itself.
fn join(_: Anyone<NoLimit>, request: Request) -> Response {
  members.sign_up_by_name(request, database)
}

fn log_in(_: Anyone<NoLimit>, request: Request) -> Response {
  members.log_in_by_name(request, database)
}

fn log_out(caller: SignedIn<Text>, request: Request) -> Response {
  members.log_out(request, caller, database)
}

// All of the account's sessions end, and the reply has the token of a new one.
fn change_password(caller: SignedIn<Text>, request: Request) -> Response {
  old_password = account.password_in(request, "old_password")
  new_password = account.password_in(request, "new_password")
  members.new_password(
    request,
    caller,
    old_password,
    new_password,
    database,
    (_, member) => member.to_response(),
  )
}

fn appoint_accountant(caller: Staff<Text>, request: Request, member: Str) -> Response {
  set_role(caller, request, member, access.accountant_role)
}

fn dismiss_accountant(caller: Staff<Text>, request: Request, member: Str) -> Response {
  set_role(caller, request, member, 0)
}

fn set_role(caller: Staff<Text>, request: Request, member: Str, role: Int) -> Response {
  database.write(request, caller, (_, tx) => {
    if tx.role < access.first_admin_role { fail error.forbidden("only an admin can do that") }
    members.set_role(edit tx, member, role, members.as_staff(caller), database)
    http.empty(204)
  })
}
