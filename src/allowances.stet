// Keeps one party's people from crowding out everyone else, by limiting how many requests for its
// statement and totals they have open. Anyone can join, so a limit for each account wouldn't do.
import error
import server/auth
import server/http { SignedIn }
import server/slots
import ./access
import ./state { database }

pub const max_open = 40

// Each request for totals holds memory while it runs, so the rest of a party's wait their turn.
const totals_at_once = 4

// Without this, someone could keep their party's allowance after being removed, by sending slowly.
pub const body_timeout = 60s

// The server can't turn a tenant's limit off, but it can make it this many times larger.
const unlimited = 1_000_000

// The server refuses a tenant's request before reading its body, counts it until its reply has
// gone, and lets tenants take turns when it's busy. A party's readers are one tenant. Strangers who
// ask for a statement are another, and for any other request, each account is its own.
pub fn assign_tenant(take signed_in: auth.SignIn<Text>, path: Str) -> auth.SignIn<Text> {
  :known(caller) = signed_in else return signed_in
  (tenant, size) = match party_read_at(path) {
    none => ("", unlimited)
    some(party)
      if access.live_grant(database.state(), party, caller.caller_id, Clock.now()) is none =>
        ("strangers", unlimited)
    some(party) => ("party {party}", 1)
  }

  signed_in.limit_by_tenant(_ => tenant).with_tenant_size(_ => size)
}

// A request is given its tenant before it has a route.
fn party_read_at(path: Str) -> Text? {
  names = path.split('/').map(name => name.percent_decode() else "")
  if names is ["", "parties", party, "statement" | "totals"] { party } else { none }
}

// Runs one of a party's requests, or fails with 404 for a stranger. They're counted again here,
// since a stranger may have been given access while their request was arriving.
pub fn run<R: Owned>(caller: SignedIn<Text>, party: Str, answer: fn() -> R fails error.Error) -> R {
  _ = access.viewer_for(database.state(), party, caller.id, Clock.now())
  slots.try_run(slots.Limit { name: "readers", max_per_key: max_open }, party, answer)
    else fail error.with_retry_after(error.new(429), 1s)
}

// The same for a request for totals, which may also have to wait its turn.
pub fn run_totals<R: Owned>(
  caller: SignedIn<Text>,
  party: Str,
  answer: fn() -> R fails error.Error,
) -> R {
  run(caller, party, () => {
    slots.run_when_free("totals of {party}", () => totals_at_once, forever, answer)
      else fail error.new(503, code: "unavailable")
  })
}
