// Refusing the query names that a route doesn't take.
import server/scenarios { Call, anonymous }
import /src/main { with_server }
import ./support/books { all_of_anns, open_year }
import ./support/people {
  accountant, appoint, auditor_for, enter, log_in, manager, owner_of, sign_up, try_login,
}
import ./support/replies { bad_field }
import ./support/requests { february, line, revise, terms, transfer }

test "a misspelt or misplaced preview is refused, and changes nothing" with scenarios {
  with_server(() => {
    clerk = open_year()
    for (query, name) in [
      ("preveiw=true", "preveiw"),
      ("Preview=true", "Preview"),
      ("preview=true&x=1", "x"),
    ] {
      expect bad_field(clerk.put("/deals/d?{query}", terms(all_of_anns))) == name
      expect clerk.get("/deals/d").status() == 404
    }

    before = clerk.get("/songs/a/history").body
    revision = "\{\"record\":[{transfer("claim - ann 1/4 2020-01-01")}]}"
    expect bad_field(clerk.post("/songs/a/transfers?preview=true", revision)) == "preview"
    expect clerk.get("/songs/a/history").body == before

    ann = owner_of(clerk, "ann")
    expect bad_field(ann.client.post("/parties/ann/totals?first_day=2026-02-01", `{}`))
      == "first_day"

    expect clerk.put("/deals/d", terms(all_of_anns)).status() == 201
    expect clerk.get("/deals/d/exposures").int_at("items.size") == 0
    for name in ["preveiw", "preview"] {
      expect bad_field(clerk.post("/deals/d/void?{name}=true", `{}`)) == name
    }

    expect clerk.get("/deals/d").json_at("voided") == "false"
    expect clerk.get("/songs?limit=1").status() == 200
    expect anonymous().get("/healthz?x=1").status() == 200
  })
}

// The query names that API.md gives each route.
fn names_taken(route: Str) -> List<Text> {
  match route {
    "PUT /deals/:deal" | "POST /deals/:deal/void" => ["preview"]
    "GET /songs/:song/holders" => ["territory", "day"]
    "GET /songs/:song/exposures" => ["revision", "from", "limit"]
    "GET /songs" | "GET /parties" | "GET /deals" | "GET /me/parties" | "GET /songs/:song/lines"
      | "GET /deals/:deal/exposures" | "GET /parties/:party/people"
      | "GET /accountants/:member/appointments" | "POST /parties/:party/statement" => [
        "from", "limit",
      ]
    else => []
  }
}

// A body that the route accepts.
fn body_for(route: Str) -> Text {
  match route {
    "POST /join" => `{"name":"newcomer","password":"a long password"}`
    "POST /login" => `{"name":"admin","password":"admin password"}`
    "POST /me/password" => `{"old_password":"admin password","new_password":"a better one"}`
    "PUT /songs/:song" => `{"title":"New"}`
    "PUT /parties/:party" => `{"name":"New"}`
    "POST /songs/:song/transfers" => "\{\"record\":[{transfer("claim - ann 1/4 2020-01-01")}]}"
    "PUT /deals/:deal" => terms(all_of_anns)
    "POST /lines" => "\{\"lines\":[{line(february, "a")}]}"
    "PUT /parties/:party/delegates/:member" => auditor_for(1h)
    else => if route.starts_with("POST") { `{}` } else { "" }
  }
}

// A good value for each name that any route takes.
const known_pairs: List<Text> = [
  "preview=false", "from=", "limit=1", "revision=1", "territory=US", "day=2026-01-01",
]

// Pairs that the route doesn't take, each with its name.
fn wrong_pairs(taken: [Text]) -> List<(Text, Text)> {
  var wrong: List<(Text, Text)> = [
    ("x", "x"),
    ("%78=", "x"),
    ("limit+=1", "limit "),
    ("limit[]=1", "limit[]"),
  ]
  for pair in known_pairs {
    name = pair.cut('=').0
    wrong.push((pair.upper_ascii(), name.upper_ascii()))
    if not taken.has(pair) { wrong.push((pair, name)) }
  }

  wrong
}

// This finds each route by itself, including any that's added later.
test "each route takes just its own query names, and any other changes nothing" with scenarios {
  set_time_limit(120s)
  with_server(() => {
    // The admin is also one of Ann's owners, and so may use every route.
    (clerk, admin) = (open_year(), enter("/login", "admin"))
    max = accountant(clerk, "max")
    expect max.client.put("/parties/ann/owners/{admin.id}", "").status() == 204
    appoint(admin, max, manager)
    expect clerk.put("/deals/d", terms(all_of_anns)).status() == 201

    lists = [
      "/songs", "/parties", "/deals", "/songs/a/history", "/songs/a/lines", "/parties/ann/people",
    ]
    before = lists.map(path => max.client.get(path).body)
    ids = [
      (":song", "a"),
      (":party", "ann"),
      (":deal", "d"),
      (":line", "j"),
      (":member", max.id[..]),
    ]
    var understood = List<Call>()
    for (method, pattern) in scenarios.served_routes() {
      if pattern == "/healthz" { continue }
      var path = pattern
      for (name, id) in ids { path = path.replace(name, id) }
      (names, body) = (names_taken("{method} {pattern}"), body_for("{method} {pattern}"))
      taken = known_pairs.filter(pair => names.any(name => pair.starts_with("{name}=")))
      for (pair, name) in wrong_pairs(taken) {
        for pairs in [taken + [pair], [pair] + taken] {
          expect bad_field(clerk.call(method, "{path}?{pairs.join("&")}", body)) == name
        }
      }

      if not taken.is_empty() {
        understood.push(clerk.new_request(method, "{path}?{taken.join("&")}", body))
      }
    }

    expect lists.map(path => max.client.get(path).body) == before
    expect try_login("newcomer", "a long password").status() == 401

    // This would expose January's line, if it had been shown.
    gap = [transfer("sale ann carl 1/2 2026-01-01"), transfer("sale carl ann 1/2 2026-01-31")]
    expect revise(clerk, [], gap, "a").int_at("exposures.items.size") == 0
    for call in understood { expect call.send().status() == 200 }
  })
}

test "a query is read the same way by the check and by the route" with scenarios {
  with_server(() => {
    clerk = open_year()
    for query in ["%70review=true", "&preview=true&"] {
      expect clerk.put("/deals/d?{query}", terms(all_of_anns)).status() == 200
    }

    for query in [
      "=true", "?preview=true", "x=1;preview=true", "preview%3Dtrue", "preview%00=true", "%ff=1",
      "%=1",
    ] {
      expect clerk.put("/deals/d?{query}", terms(all_of_anns)).status() == 400
    }

    expect clerk.get("/deals/d?").status() == 404
    expect ["limit=1", "x=1"].map(query => clerk.call("HEAD", "/songs?{query}", "").status())
      == [200, 400]
  })
}

test "a caller who may not use a route is told that first, whatever the query" with scenarios {
  with_server(() => {
    expect anonymous().get("/songs?x=1").status() == 401
    expect sign_up("ann").client.get("/songs?x=1").status() == 403
    expect log_in("admin").get("/nowhere?x=1").status() == 404
  })
}
