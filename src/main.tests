// These tests run the real server on a simulated network, disk and clock.
import server/scenarios { TestClient, anonymous, as_user }

fn with_server(scenario: fn()) {
  scenarios.run(main, settings: ["ADMIN_NAME=admin", "ADMIN_PASSWORD=admin password"], scenario)
}

data Person { id: Text, client: TestClient }

fn enter(path: Str, name: Str) -> Person {
  reply = anonymous().post(path, "name={name}&password={name}+password", :form)
  Person { id: reply.text_at("id"), client: as_user(name).with_login(reply) }
}

fn sign_up(name: Str) -> Person { enter("/join", name) }

fn log_in(name: Str) -> TestClient { enter("/login", name).client }

test "only accountants register songs" with scenarios {
  with_server(() => {
    body = `{"title":"Blue"}`
    expect log_in("admin").put("/songs/blue", body).body == `{"id":"blue","title":"Blue"}`
    expect sign_up("ann").client.put("/songs/blue", body).status() == 403
    expect anonymous().put("/songs/blue", body).status() == 401
  })
}
