// Registering songs and parties, and naming one that isn't registered.
import server/scenarios { anonymous }
import /src/main { with_server }
import ./support/books { march, open_year, whole_books }
import ./support/people { log_in, sign_up }
import ./support/replies { bad_field, outcome }
import ./support/requests { february, january, line, load, on_loan, revise, terms, transfer }

test "only accountants register songs" with scenarios {
  with_server(() => {
    body = `{"title":"Blue"}`
    expect log_in("admin").put("/songs/blue", body).body == `{"id":"blue","title":"Blue"}`
    expect sign_up("ann").client.put("/songs/blue", body).status() == 403
    expect anonymous().put("/songs/blue", body).status() == 401
  })
}

test "songs and parties are listed in pages" with scenarios {
  with_server(() => {
    (path, body) = each(("/songs", `{"title":"x"}`), ("/parties", `{"name":"x"}`))
    admin = log_in("admin")
    for id in ["c", "a", "b", "a"] { expect admin.put("{path}/{id}", body).status() == 200 }

    first = admin.get("{path}?limit=2")
    second = admin.get("{path}?limit=2&from={first.text_at("next")}")
    expect first.int_at("items.size") == 2 and first.text_at("items.1.id") == "b"
    expect second.text_at("items.0.id") == "c" and second.json_at("next") == "null"
  })
}

test "a revision that names an unregistered party says where, and saves nothing" with scenarios {
  with_server(() => {
    clerk = open_year([march])
    before = whole_books(clerk)
    sale = on_loan(transfer("sale ann bob 1/4 2026-02-01"), "zed")
    refused = revise(clerk, [], [transfer("claim - bob 1/4 2020-01-01"), sale], "a")
    expect refused.status() == 400 and whole_books(clerk) == before
    expect refused.body
      == `{"error":"unknown_party","message":"record[1]: names a party that isn't registered",`
        + `"field":"record[1]"}`
  })
}

test "a deal is refused for the first party or song that isn't registered" with scenarios {
  with_server(() => {
    clerk = open_year([march])
    before = whole_books(clerk)
    (path, songs) = (each("/deals/d", "/deals/d?preview=true"), `,"songs":["a","z"]`)
    for (parties, field) in [("zed yan", "from"), ("ann yan", "to")] {
      refused = clerk.put(path, terms("sale {parties} 1/2 2026-02-01", more: songs))
      expect outcome(refused) == "400 unknown_party" and bad_field(refused) == field
    }

    refused = clerk.put(path, terms("sale ann bob 1/2 2026-02-01", more: songs))
    expect refused.status() == 400 and whole_books(clerk) == before
    expect refused.body
      == `{"error":"unknown_song","message":"songs[1]: names a song that isn't registered",`
        + `"field":"songs[1]"}`
  })
}

test "a batch that names an unregistered song says where, and saves nothing" with scenarios {
  with_server(() => {
    clerk = open_year([march])
    before = whole_books(clerk)
    refused = load(clerk, [line(january, "a"), line(february, "z")])
    expect outcome(refused) == "400 unknown_song" and bad_field(refused) == "lines[1]"
    expect refused.text_at("message") == "lines[1]: names a song that isn't registered"
    expect whole_books(clerk) == before
  })
}
