// These tests run the real server on a simulated network, disk and clock.
import server/scenarios { TestClient, anonymous, as_user }

fn with_server(scenario: fn()) {
  scenarios.run(main, settings: ["ADMIN_NAME=admin", "ADMIN_PASSWORD=admin password"], scenario)
}

data Person { id: Text, client: TestClient }

fn enter(path: Str, name: Str) -> Person {
  reply = anonymous().post(path, "name={name}&password={name}+password", :form)
  Person { id: reply.text_at("id"), client: as_user(name).with_login(reply) }
}

fn sign_up(name: Str) -> Person { enter("/join", name) }

fn log_in(name: Str) -> TestClient { enter("/login", name).client }

test "only accountants register songs" with scenarios {
  with_server(() => {
    body = `{"title":"Blue"}`
    expect log_in("admin").put("/songs/blue", body).body == `{"id":"blue","title":"Blue"}`
    expect sign_up("ann").client.put("/songs/blue", body).status() == 403
    expect anonymous().put("/songs/blue", body).status() == 401
  })
}

test "an admin appoints and dismisses accountants, who can't appoint others" with scenarios {
  with_server(() => {
    (admin, clerk, bo) = (log_in("admin"), sign_up("clerk"), sign_up("bo"))
    expect admin.put("/accountants/{clerk.id}", "").status() == 204
    expect clerk.client.put("/parties/label", `{"name":"Label"}`).status() == 200
    expect clerk.client.put("/accountants/{bo.id}", "").status() == 403
    expect admin.put("/accountants/nobody", "").status() == 404

    expect admin.delete("/accountants/{clerk.id}").status() == 204
    expect clerk.client.get("/parties").status() == 403
  })
}

test "songs and parties are listed in pages" with scenarios {
  with_server(() => {
    (path, body) = each(("/songs", `{"title":"x"}`), ("/parties", `{"name":"x"}`))
    admin = log_in("admin")
    for id in ["c", "a", "b", "a"] { expect admin.put("{path}/{id}", body).status() == 200 }

    first = admin.get("{path}?limit=2")
    second = admin.get("{path}?limit=2&from={first.text_at("next")}")
    expect first.int_at("items.size") == 2 and first.text_at("items.1.id") == "b"
    expect second.text_at("items.0.id") == "c" and second.json_at("next") == "null"
  })
}
