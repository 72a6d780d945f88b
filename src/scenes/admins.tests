// Appointing accountants, and which admin can dismiss which.
import random
import tasks
import server/scenarios { anonymous, start }
import /src/main { with_server }
import /src/pages
import ./support/people { Person, enter, log_in, sign_up }
import ./support/replies { outcome }

test "an admin appoints and dismisses accountants, who can't appoint others" with scenarios {
  with_server(() => {
    (admin, clerk, bo) = (log_in("admin"), sign_up("clerk"), sign_up("bo"))
    expect admin.put("/accountants/{clerk.id}", "").status() == 204
    expect clerk.client.put("/parties/label", `{"name":"Label"}`).status() == 200
    expect clerk.client.put("/accountants/{bo.id}", "").status() == 403
    expect bo.client.put("/accountants/{bo.id}", "").status() == 403
    expect anonymous().put("/accountants/{bo.id}", "").status() == 401
    expect admin.put("/accountants/nobody", "").status() == 404

    expect admin.delete("/accountants/{clerk.id}").status() == 204
    expect clerk.client.get("/parties").status() == 403
  })
}

// Starts the server again, with this name for its admin, and logs that account in.
fn restart_as(name: Str) -> Person {
  start(["ADMIN_NAME={name}", "ADMIN_PASSWORD={name} password"])
  enter("/login", name)
}

test "a new admin dismisses the first, for good" with scenarios {
  with_server(() => {
    admin = enter("/login", "admin")
    boss = restart_as("boss")
    for person in [admin, boss] {
      expect outcome(person.client.delete("/accountants/{boss.id}")) == "403 outranked"
    }

    expect outcome(boss.client.delete("/accountants/{admin.id}")) == "204"
    for client in [admin.client, log_in("admin"), restart_as("admin").client] {
      expect client.put("/songs/x", `{"title":"x"}`).status() == 403
    }
  })
}

// What an account may do. An admin has their place in the order that admins were added.
type Standing = member | accountant | admin(place: Int)

// What the actor gets for appointing or dismissing the target.
fn outcome_between(actor: Standing, target: Standing) -> Str {
  :admin(place) = actor else return "403 forbidden"
  if target is :admin(other) and other >= place { "403 outranked" } else { "204" }
}

test "through any restarts, an admin is above just those who were added earlier" (seed: u64)
    with scenarios {
  set_time_limit(120s)
  with_server(() => {
    var rng = random.new(seed)
    var people: List<(Text, Person, Standing)> = [
      ("admin", enter("/login", "admin"), :admin(0)),
      ("cal", sign_up("cal"), :member),
    ]
    for step in 0..24 {
      (actor, target) = (rng.below(people.size), rng.below(people.size))
      if step % 6 == 0 {
        people.push(("admin{step}", restart_as("admin{step}"), :admin(people.size)))
      } else if step % 6 == 3 {
        _ = restart_as(people[actor].0)
      } else {
        (method, standing) = if rng.below(2) == 0 {
          ("PUT", Standing.accountant)
        } else {
          ("DELETE", Standing.member)
        }

        reply = people[actor].1.client.call(method, "/accountants/{people[target].1.id}", "")
        expect outcome(reply) == outcome_between(people[actor].2, people[target].2)
        if reply.status() == 204 { people[target].2 = standing }
      }

      for (_, person, standing) in people {
        expect person.client.get("/songs").status() == if standing is :member { 403 } else { 200 }
      }
    }
  })
}

test "a new admin is above one who came after many other accounts" with scenarios {
  with_server(() => {
    for at in 0..pages.max_size { _ = sign_up("member{at}") }
    second = restart_as("second")
    expect restart_as("third").client.delete("/accountants/{second.id}").status() == 204
  })
}

test "of two admins who dismiss each other at once, the later one stays" with scenarios {
  with_server(() => {
    admins = [enter("/login", "admin"), restart_as("boss")]
    statuses = simulate(only: [], () => tasks.map_index(2, at => {
      admins[at].client.delete("/accountants/{admins[1 - at].id}").status()
    }))

    expect statuses == [403, 204]
    expect admins.map(admin => admin.client.get("/songs").status()) == [403, 200]
  })
}
