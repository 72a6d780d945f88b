// What a party's people see on its statement.
import tasks
import server/scenarios { wait }
import /src/main { with_server }
import ./support/books { books_with_lines, march, open_books, open_year }
import ./support/people { Person, appoint, auditor_for, manager_of, owner_of }
import ./support/replies { each_item, outcome }
import ./support/requests { line, load, record, revise, statement, transfer }

test "a seller keeps the earlier periods, and a buyer sees only their portion" with scenarios {
  with_server(() => {
    clerk = books_with_lines()
    (ann, bo, cy) = (owner_of(clerk, "ann"), owner_of(clerk, "bo"), owner_of(clerk, "cy"))
    before = statement(ann, "ann").json_at("items.1")
    _ = record(clerk, "sale ann bo 1/4 2026-02-01")
    _ = record(clerk, "sale ann cy 3/4 2026-02-01")

    expect statement(ann, "ann").json_at("items") == "[{before}]"
    expect statement(bo, "bo").json_at("items")
      == `[{"song":"blue","title":"Blue","line":"feb","territory":"US",`
        + `"first_day":"2026-02-01","last_day":"2026-02-28","currency":"USD",`
        + `"owned":{"amount":70.000000,`
        + `"shares":[{"first_day":"2026-02-01","last_day":"2026-02-28","share":"1/4"}]}}]`
    expect statement(cy, "bo").status() == 404 and statement(cy, "nobody").status() == 404
  })
}

test "a delegate sees the owner's lines within their scope, until they're removed" with scenarios {
  with_server(() => {
    clerk = books_with_lines()
    ann = owner_of(clerk, "ann")
    max = manager_of(ann, "max")
    expect statement(max, "ann").body == statement(ann, "ann").body

    appoint(ann, max, auditor_for(2h, `{"last_day":"2026-02-27"}`))
    repeating = Person { ..max, client: max.client.with_header("idempotency-key", "k") }
    expect each_item(statement(repeating, "ann", `{"last_day":"2030-01-01"}`), "line") == "jan"

    if each(true, false) { wait(2h) } else { _ = ann.client.delete("/parties/ann/people/{max.id}") }
    expect statement(repeating, "ann", `{"last_day":"2030-01-01"}`).status() == 404
  })
}

test "a statement comes in pages across songs, and can be filtered" with scenarios {
  with_server(() => {
    clerk = books_with_lines()
    ann = owner_of(clerk, "ann")
    _ = clerk.put("/songs/green", `{"title":"Green"}`)
    _ = revise(
      clerk,
      [],
      [transfer("claim - ann 1/2 2025-01-01", `{"only":["FR"]}`)],
      song: "green",
    )
    others = ["a FR", "b DE", "c FR", "z DE"].map(
      start => line("{start} 2026-01-01 2026-01-31 1", song: "green")
    )
    _ = load(clerk, others)

    first = statement(ann, "ann", query: "?limit=3")
    second = statement(ann, "ann", query: "?limit=1&from={first.text_at("next")}")
    expect each_item(first, "line") == "feb jan a"
    expect each_item(second, "line") == "c" and second.json_at("next") == "null"
    expect each_item(statement(ann, "ann", `{"songs":["green"]}`), "line") == "a c"
    expect each_item(statement(ann, "ann", `{"first_day":"2026-02-01"}`), "line") == "feb"
  })
}

test "a filter has to fit in 64 KB" with scenarios {
  with_server(() => {
    ann = owner_of(open_year([march]), "ann")
    (path, largest) = ("/parties/ann/{each("statement", "totals")}", `{}`.pad_end(65_536))
    expect outcome(ann.client.post(path, largest)) == "200"
    expect outcome(ann.client.post(path, largest + " ")) == "413 too_large"
  })
}

test "a co-owner can't tell that the other share of their song was sold or lent" with scenarios {
  with_server(() => {
    clerk = books_with_lines()
    _ = record(clerk, "sale ann bo 1/2 2026-01-01")
    bo = owner_of(clerk, "bo")
    before = statement(bo, "bo")
    expect record(clerk, "{each("sale", "loan")} ann cy 1/2 2026-01-15").status() == 201
    expect each_item(before, "line") == "feb jan" and statement(bo, "bo").body == before.body
  })
}

test "a co-owner's pages are the same after any number of sales of the other share" with scenarios {
  set_time_limit(120s)
  with_server(() => {
    clerk = open_books()
    for party in ["ann", "bo"] { _ = record(clerk, "claim - {party} 1/2 2000-01-01") }
    months = List.filled_by(300, at => "{2001 + at / 12}-{(1 + at % 12).zero_pad(2)}")
    _ = load(clerk, months.map(month => line("{month} US {month}-01 {month}-28 100")))
    ann = owner_of(clerk, "ann")
    before = statement(ann, "ann", query: "?limit=200")
    expect before.int_at("items.size") == 200

    sales = List.filled(1_997, transfer("sale bo cy 0.01% 2000-06-01"))
    expect revise(clerk, [], sales).status() == 201
    after = statement(ann, "ann", query: "?limit=200")
    expect after.int_at("items.size") == 200 and after.body == before.body
  })
}

test "a cursor doesn't name a line that a backdated sale has just taken away" with scenarios {
  with_server(() => {
    clerk = books_with_lines()
    ann = owner_of(clerk, "ann")
    replies = simulate(only: [], () => tasks.map_index(3, at => {
      if at == 0 { return record(clerk, "sale ann bo 1/1 2026-02-01") }
      statement(ann, "ann", query: "?limit=1")
    }))

    for page in replies[1..] {
      expect not page.contains("feb") or each_item(replies[0], "line", "exposures.items") == "feb"
      if each_item(page, "line") != "jan" {
        rest = statement(ann, "ann", query: "?from={page.text_at("next")}")
        expect each_item(rest, "line") == "jan"
      }
    }
  })
}
