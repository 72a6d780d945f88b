// The accounts that scenes act as, and the access that they're given.
import json
import server/scenarios { Reply, TestClient, anonymous, as_user }

pub data Person { id: Text, client: TestClient }

// `path` is /join or /login. Everyone's password is their name and then "password".
pub fn enter(path: Str, name: Str) -> Person {
  reply = anonymous().post(path, "name={name}&password={name}+password", :form)
  Person { id: reply.text_at("id"), client: as_user(name).with_login(reply) }
}

pub fn sign_up(name: Str) -> Person { enter("/join", name) }

pub fn log_in(name: Str) -> TestClient { enter("/login", name).client }

pub fn try_login(name: Str, password: Str) -> Reply {
  anonymous().post("/login", json.object().put("name", name).put("password", password).finish())
}

pub fn change_password(client: TestClient, old_password: Str, new_password: Str) -> Reply {
  body = json.object().put("old_password", old_password).put("new_password", new_password)
  client.post("/me/password", body.finish())
}

// Signs someone up, and makes them an accountant.
pub fn accountant(admin: TestClient, name: Str) -> Person {
  person = sign_up(name)
  expect admin.put("/accountants/{person.id}", "").status() == 204
  person
}

// Signs someone up, and makes them the owner of the party that has their name.
pub fn owner_of(clerk: TestClient, party: Str) -> Person {
  person = sign_up(party)
  expect clerk.put("/parties/{party}/owners/{person.id}", "").status() == 204
  person
}

pub const manager = `{"role":"manager","scope":{}}`

pub fn manager_for(scope: Str) -> Text { "\{\"role\":\"manager\",\"scope\":{scope}}" }

pub fn auditor_for(duration: Duration, scope: Str = `{}`) -> Text {
  "\{\"role\":\"auditor\",\"scope\":{scope},\"expires\":\"{Clock.now() + duration}\"}"
}

// Has one of Ann's owners make someone a delegate, or change how they are one.
pub fn appoint(owner: Person, delegate: Person, grant: Str) {
  expect owner.client.put("/parties/ann/delegates/{delegate.id}", grant).status() == 204
}

// Signs someone up, and makes them one of Ann's managers.
pub fn manager_of(owner: Person, name: Str, scope: Str = `{}`) -> Person {
  person = sign_up(name)
  appoint(owner, person, manager_for(scope))
  person
}
