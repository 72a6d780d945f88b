// Appointing and removing a party's owners and delegates.
import json
import tasks
import server/scenarios { anonymous, wait }
import /src/main { with_server }
import ./support/books { books_with_lines, march, open_books, open_year }
import ./support/people {
  Person, accountant, appoint, auditor_for, enter, manager, manager_of, owner_of, sign_up,
}
import ./support/replies { each_item }
import ./support/requests { statement, totals }

test "an accountant can't make their own account an owner" with scenarios {
  with_server(() => {
    admin = books_with_lines()
    person = if each(true, false) { accountant(admin, "cal") } else { enter("/login", "admin") }
    path = "/parties/ann/owners/{person.id}"
    refused = person.client.put(path, "")
    expect refused.status() == 403 and refused.text_at("error") == "own_account"
    expect statement(person, "ann").status() == 404
    expect admin.get("/parties/ann/people").int_at("items.size") == 0

    // Another accountant may appoint them, and they can't then take over that appointment.
    expect accountant(admin, "dee").client.put(path, "").status() == 204
    expect person.client.put(path, "").status() == 403
    expect statement(person, "ann").status() == 200
  })
}

test "an accountant's appointments are listed while they last, even after a dismissal"
    with scenarios {
  with_server(() => {
    admin = open_books()
    (cal, dee, eve) = (accountant(admin, "cal"), sign_up("dee"), sign_up("eve"))
    for (party, owner) in [("bo", dee), ("ann", dee), ("cy", eve)] {
      expect cal.client.put("/parties/{party}/owners/{owner.id}", "").status() == 204
    }

    _ = manager_of(dee, "max")
    expect admin.put("/parties/cy/owners/{eve.id}", "").status() == 204
    expect admin.delete("/accountants/{cal.id}").status() == 204

    path = "/accountants/{cal.id}/appointments"
    of_dee = ["ann", "bo"].map(party => {
      json.object().put("party", party).put("member", dee.id).put("name", "dee").finish()
    })

    expect admin.get(path).body == "\{\"items\":[{of_dee.join(",")}],\"next\":null}"
    expect party_count(dee) == 2
    admins = admin.get("/accountants/{enter("/login", "admin").id}/appointments")
    expect each_item(admins, "name") == "eve"
    expect admin.get("/accountants/{dee.id}/appointments").int_at("items.size") == 0

    expect admin.delete("/parties/ann/people/{dee.id}").status() == 204
    expect each_item(accountant(admin, "flo").client.get(path), "party") == "bo"
    for person in [cal, dee] { expect person.client.get(path).status() == 403 }
    expect anonymous().get(path).status() == 401
    expect admin.get("/accountants/nobody/appointments").status() == 404
  })
}

test "appointments come in pages, by party and then by member" with scenarios {
  with_server(() => {
    (clerk, admin) = (open_books(), enter("/login", "admin"))
    owners = ["eve", "dee", "flo"].map(name => sign_up(name).id).sorted()
    for party in ["bo", "ann"] {
      for owner in owners.reversed() { _ = clerk.put("/parties/{party}/owners/{owner}", "") }
    }

    path = "/accountants/{admin.id}/appointments?limit=4"
    first = clerk.get(path)
    second = clerk.get("{path}&from={first.text_at("next")}")
    expect each_item(first, "party") == "ann ann ann bo" and each_item(second, "party") == "bo bo"
    expect "{each_item(first, "member")} {each_item(second, "member")}"
      == (owners + owners).join(" ")
    expect second.json_at("next") == "null"
  })
}

fn party_count(person: Person) -> Int { person.client.get("/me/parties").int_at("items.size") }

test "only an owner appoints delegates, and an auditor's access runs out" with scenarios {
  with_server(() => {
    clerk = open_books()
    (ann, bo, max) = (owner_of(clerk, "ann"), owner_of(clerk, "bo"), sign_up("max"))
    path = "/parties/ann/delegates/{max.id}"
    expect bo.client.put(path, manager).status() == 404
    expect ann.client.put("/parties/ann/delegates/{ann.id}", manager).status() == 409
    expect ann.client.put("/parties/ann/delegates/nobody", manager).status() == 404
    for bad in [
      `{"role":"owner","scope":{}}`,
      `{"role":"auditor","scope":{}}`,
      `{"role":"manager"}`,
    ] {
      expect ann.client.put(path, bad).status() == 400
    }

    expect ann.client.put(path, auditor_for(-1ms)).status() == 400
    expect ann.client.put(path, auditor_for(2h)).status() == 204
    expect max.client.put("/parties/ann/delegates/{bo.id}", manager).status() == 403
    expect max.client.get("/parties/ann/people").status() == 403
    expect ann.client.get("/parties/ann/people").int_at("items.size") == 2

    expect party_count(max) == 1
    wait(2h)
    expect party_count(max) == 0
  })
}

test "an auditor whose time has run out is among the party's people until they're removed"
    with scenarios {
  with_server(() => {
    clerk = open_year([march])
    (ann, bob) = (owner_of(clerk, "ann"), owner_of(clerk, "bob"))
    appoint(ann, bob, auditor_for(1h))
    during = bob.client.get("/me/parties")
    expect each_item(during, "party") == "ann bob" and each_item(during, "role") == "auditor owner"

    wait(1h)
    expect each_item(bob.client.get("/me/parties"), "party") == "bob"
    expect totals(bob, "ann").status() == 404
    people = ann.client.get("/parties/ann/people")
    expect each_item(people, "name") == "ann bob"
    expect people.text_at("items.1.expires") == during.text_at("items.0.expires")

    expect ann.client.delete("/parties/ann/people/{bob.id}").status() == 204
    expect each_item(ann.client.get("/parties/ann/people"), "name") == "ann"
  })
}

test "an owner's delegates go with them, for good" with scenarios {
  with_server(() => {
    clerk = open_books()
    ann = owner_of(clerk, "ann")
    max = manager_of(ann, "max")
    expect max.client.delete("/parties/ann/people/{ann.id}").status() == 403

    expect each(clerk, ann.client).delete("/parties/ann/people/{ann.id}").status() == 204
    expect clerk.put("/parties/ann/owners/{ann.id}", "").status() == 204
    expect party_count(ann) == 1 and party_count(max) == 0
  })
}

test "a delegate who is appointed as their owner is removed has no access" with scenarios {
  with_server(() => {
    clerk = open_books()
    (ann, max) = (owner_of(clerk, "ann"), sign_up("max"))
    statuses = simulate(only: [], () => tasks.map_index(2, at => {
      if at == 0 { return clerk.delete("/parties/ann/people/{ann.id}").status() }
      ann.client.put("/parties/ann/delegates/{max.id}", manager).status()
    }))

    expect statuses[0] == 204 and statuses[1] is 204 | 404
    expect clerk.get("/parties/ann/people").int_at("items.size") == 0
  })
}
