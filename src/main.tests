// A scene runs the real server on a simulated network, disk and clock. Those here try every route,
// and the rest are in src/scenes/, by subject.
import json
import server/access_test { Customer }
import server/request_search
import server/scenarios { as_user }
import ./scenes/support/people { Person, auditor_for, change_password, log_in, manager, sign_up }
import ./scenes/support/requests {
  line, load, on_loan, only_us, revise, statement, terms, totals, transfer,
}

pub fn with_server(scenario: fn()) {
  scenarios.run(main, settings: ["ADMIN_NAME=admin", "ADMIN_PASSWORD=admin password"], scenario)
}

// A customer is a party with a song of its own, an owner and two delegates. Its song has a line
// that was shown and then partly sold.
fn set_up_customer(name: Str) -> Customer {
  admin = log_in("admin")
  (party, buyer, agency, song) = ("{name}-party", "{name}-buyer", "{name}-agency", "{name}-song")
  for id in [party, buyer, agency] {
    _ = admin.put("/parties/{id}", json.object().put("name", id).finish())
  }

  _ = admin.put("/songs/{song}", json.object().put("title", "{name} title").finish())

  // The shares are small so that these requests can be sent again.
  _ = revise(admin, [], [transfer("claim - {party} 1/100 2026-01-01")], song)
  _ = load(admin, [line("{name}-line US 2026-01-01 2026-01-31 310", song)])

  scope = """
    \{"songs":["{song}"],"territories":\{"only":["US"]},
    "first_day":"2026-01-01","last_day":"2026-12-31"}
    """

  // The password is changed to itself, so that this can be sent again too.
  changed = change_password(sign_up(name).client, "{name} password", "{name} password")
  owner = Person { id: changed.text_at("id"), client: as_user(name).with_login(changed) }
  (delegate, spare) = (sign_up("{name}-manager"), sign_up("{name}-auditor"))
  _ = admin.put("/parties/{party}/owners/{owner.id}", "")
  _ = owner.client.put("/parties/{party}/delegates/{delegate.id}", manager)
  _ = owner.client.put("/parties/{party}/delegates/{spare.id}", auditor_for(48h, scope))
  for person in [owner, spare] { _ = statement(person, party) }
  _ = totals(owner, party)
  _ = revise(admin, [], [transfer("sale {party} {buyer} 1/10000 2026-01-10")], song)

  loan = [
    transfer("loan {party} {agency} 1/1000 2026-02-01"),
    on_loan(transfer("sale {party} {buyer} 1/10000 2026-02-02"), agency),
    transfer("return {agency} {party} 1/10000 2026-02-03"),
  ]

  _ = revise(admin, [], loan, song)
  _ = revise(admin, [4, 5], loan[1..], song)
  _ = admin.put("/deals/{name}-sale", terms("sale {party} {buyer} 1/2 2026-01-20"))
  listed = ",\"songs\":[\"{song}\"],\"note\":\"{name} note\""
  _ = admin.put(
    "/deals/{name}-loan",
    terms("loan {party} {agency} 1/2 2026-03-01", only_us, listed),
  )
  elsewhere = `{"except":["US"]}`
  _ = admin.put("/deals/{name}-return", terms("return {agency} {party} 1/2 2026-04-01", elsewhere))
  _ = admin.post("/deals/{name}-return/void", json.object().put("note", "{name} note").finish())

  clerk = sign_up("{name}-clerk")
  _ = admin.put("/accountants/{clerk.id}", "")
  Customer {
    people: [owner.client, delegate.client],
    staff: [admin, clerk.client],
    staff_only: [
      "/accountants/*", "/deals/*", "/songs/*", "/lines/*", "/parties", "/parties/:party",
      "/parties/:party/owners/*",
    ],
    refused: [
      (delegate.client, "PUT /parties/:party/delegates/*"),
      (delegate.client, "GET /parties/:party/people"),
    ],
    leavers: [
      (spare.client, owner.client.new_request("DELETE", "/parties/{party}/people/{spare.id}", "")),
    ],
  }
}

// This test and the next find each route by themselves, including any that's added later.
test "each route keeps parties apart" with scenarios {
  set_time_limit(5m)
  access_test.run(with_server, set_up_customer, [
    // An owner may appoint any account whose id they've been given, even another party's owner.
    :shared_input("PUT /parties/:party/delegates/:member", "member"),

    // The search would make a delegate an accountant, and then object that they still are one after
    // leaving the party. The test of appointing accountants covers who may use this route.
    :untested("PUT /accountants/:member"),
  ])
}

test "no sequence of requests breaks a rule" (seed: request_search.Seed) with scenarios {
  set_time_limit(120s)
  request_search.run(with_server, seed, set_up_customer)
}
