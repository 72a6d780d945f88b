// Sessions and passwords.
import json
import tasks
import server/scenarios { anonymous, as_user, kill, start }
import /src/main { with_server }
import ./support/books { books_with_lines, march, open_year }
import ./support/people { Person, change_password, enter, log_in, owner_of, sign_up, try_login }
import ./support/replies { each_item }
import ./support/requests { statement, totals }

test "logging out ends just that session, even after a restart" with scenarios {
  with_server(() => {
    sessions = [owner_of(open_year([march]), "ann"), enter("/login", "ann")]
    expect sessions[0].client.post("/logout", "").status() == 204
    expect sessions.map(session => totals(session, "ann").status()) == [401, 200]

    kill()
    start([])
    expect sessions.map(session => totals(session, "ann").status()) == [401, 200]
  })
}

test "a new password ends the account's sessions, and a refused one changes nothing"
    with scenarios {
  with_server(() => {
    clerk = books_with_lines()
    ann = owner_of(clerk, "ann")
    sessions = [ann, enter("/login", "ann")]
    expect change_password(anonymous(), "ann password", "a better one").status() == 401
    expect change_password(ann.client, "a wrong guess", "a better one").status() == 403
    expect ann.client.post("/me/password", `{"new_password":"a better one"}`).status() == 400
    for bad in ["abc", "password", "x".repeat(4_097)] {
      joining = json.object().put("name", "newcomer").put("password", bad).finish()
      expect anonymous().post("/join", joining).status() == 400
      expect change_password(ann.client, "ann password", bad).status() == 400
    }

    for session in sessions { expect statement(session, "ann").status() == 200 }

    changed = change_password(ann.client, "ann password", "a better one")
    expect changed.status() == 200
    client = as_user("ann").with_header("authorization", "Bearer {changed.text_at("token")}")
    expect each_item(statement(Person { ..ann, client }, "ann"), "line") == "feb jan"
    for session in sessions { expect statement(session, "ann").status() == 401 }
    expect try_login("ann", "ann password").status() == 401
    expect try_login("ann", "a better one").text_at("id") == ann.id
    expect clerk.get("/songs").status() == 200
  })
}

test "the admin's new password outlasts a restart with the old settings" with scenarios {
  with_server(() => {
    expect change_password(log_in("admin"), "admin password", "a better one").status() == 200
    kill()
    start([])

    expect try_login("admin", "admin password").status() == 401
    admin = as_user("admin").with_login(try_login("admin", "a better one"))
    expect admin.put("/accountants/{sign_up("cal").id}", "").status() == 204
  })
}

test "a leaked password that's used as it's being changed leaves one way in" with scenarios {
  with_server(() => {
    sessions = [sign_up("ann").client, log_in("ann")]
    replies = simulate(only: [], () => tasks.map_index(3, at => {
      if at == 2 { return try_login("ann", "ann password") }
      change_password(sessions[at], "ann password", "better password {at}")
    }))

    [winner] = [0, 1].filter(at => replies[at].status() == 200) else panic("just one change wins")
    expect try_login("ann", "better password {winner}").status() == 200
    for at, reply in replies {
      if reply.status() != 200 { continue }
      status = as_user("ann").with_login(reply).get("/me/parties").status()
      expect status == if at == winner { 200 } else { 401 }
    }
  })
}
