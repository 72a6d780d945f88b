// What a statement comes to, and the record that its lines were shown.
import json
import tasks
import server/scenarios { TestClient, anonymous, kill, set_disk_fault, start, wait }
import /src/main { with_server }
import ./support/books { books_with_lines, open_books }
import ./support/people { Person, accountant, appoint, auditor_for, manager_of, owner_of }
import ./support/replies { all_pages, each_item, entries }
import ./support/requests {
  in_february, in_january, line, load, only_gb, only_us, record, revise, statement, totals,
  transfer,
}

// The books that the tests of totals start from. Returns an accountant.
fn open_quarter() -> TestClient {
  clerk = open_books(["a", "b", "c"], ["ann", "bob", "pub"])
  loan = transfer("loan ann pub 1/3 2026-01-16", only_gb)
  expect revise(clerk, [], [transfer("claim - ann 1/3 2020-01-01"), loan], "a").status() == 201
  claims = [transfer("claim - ann 1/2 2020-01-01"), transfer("claim - pub 1/4 2020-01-01")]
  expect revise(clerk, [], claims, "b").status() == 201
  expect revise(clerk, [], [transfer("claim - bob 1/1 2020-01-01")], "c").status() == 201

  lines = [
    line("a1 US {in_january} 100", "a"),
    line("a2 US {in_february} 100", "a"),
    line("a3 US {in_february} 100", "a"),
    line("a4 GB {in_january} 93", "a", "GBP"),
    line("b1 US {in_january} 40", "b"),
    line("b2 DE {in_january} 8", "b", "EUR"),
    line("b3 DE {in_january} -8", "b", "EUR"),
    line("b4 GB {in_february} -10", "b", "GBP"),
    line("c1 JP {in_january} 500", "c", "JPY"),
  ]

  expect load(clerk, lines).status() == 200
  clerk
}

test "an owner's totals are the same each time, and after a restart" with scenarios {
  with_server(() => {
    ann = owner_of(open_quarter(), "ann")
    expected =
      `{"totals":[{"currency":"EUR","lines":2,"owned":"0.000000","administered":"0.000000"},`
        + `{"currency":"GBP","lines":2,"owned":"26.000000","administered":"0.000000"},`
        + `{"currency":"USD","lines":4,"owned":"119.999999","administered":"0.000000"}]}`
    first = totals(ann, "ann")
    expect first.status() == 200 and first.body == expected
    expect totals(ann, "ann").body == expected

    kill()
    start([])
    expect totals(ann, "ann").body == expected
  })
}

test "totals keep owned and administered amounts apart, and count a line once" with scenarios {
  with_server(() => {
    clerk = open_quarter()
    agent = owner_of(clerk, "pub")
    expect entries(totals(agent, "pub"))
      == ["EUR 2 0.000000 0.000000", "GBP 2 -2.500000 16.000000", "USD 1 10.000000 0.000000"]

    // Pub now both owns and administers some of a4.
    _ = revise(clerk, [], [transfer("claim - pub 1/3 2020-01-01", only_gb)], "a")
    expect entries(totals(agent, "pub"))[1] == "GBP 2 28.500000 16.000000"
  })
}

test "totals follow the filter, and a delegate's scope" with scenarios {
  with_server(() => {
    ann = owner_of(open_quarter(), "ann")
    expect entries(totals(ann, "ann", `{"first_day":"2026-02-01"}`))
      == ["GBP 1 -5.000000 0.000000", "USD 2 66.666666 0.000000"]
    expect totals(ann, "ann", `{"songs":["c"]}`).body == `{"totals":[]}`

    (max, in_gb) = (manager_of(ann, "max"), "\{\"territories\":{only_gb}}")
    expect entries(totals(max, "ann", in_gb)) == ["GBP 2 26.000000 0.000000"]

    appoint(ann, max, auditor_for(2h, `{"songs":["a"]}`))
    repeating = Person { ..max, client: max.client.with_header("idempotency-key", "k") }
    expect entries(totals(repeating, "ann", in_gb)) == ["GBP 1 31.000000 0.000000"]
    if each(true, false) { wait(2h) } else { _ = ann.client.delete("/parties/ann/people/{max.id}") }
    expect totals(repeating, "ann", in_gb).status() == 404
  })
}

test "totals are refused as the statement is" with scenarios {
  with_server(() => {
    clerk = open_quarter()
    (ann, bob) = (owner_of(clerk, "ann"), owner_of(clerk, "bob"))
    unknown_territory = `{"territories":{"only":["XX"]}}`
    for (person, party, filter, status) in [
      (bob, "ann", `{}`, 404),
      (accountant(clerk, "cal"), "ann", `{}`, 404),
      (ann, "nobody", `{}`, 404),
      (Person { id: "", client: anonymous() }, "ann", `{}`, 401),
      (ann, "ann", unknown_territory, 400),
      (bob, "ann", unknown_territory, 400),
      (ann, "ann", `{"songs":null}`, 400),
      (ann, "ann", `{"song":"a"}`, 400),
    ] {
      refused = totals(person, party, filter)
      expect refused.status() == status and refused.body == statement(person, party, filter).body
    }
  })
}

test "totals are exact when they're larger than any amount can be" with scenarios {
  with_server(() => {
    clerk = open_quarter()
    largest = List.filled_by(100, at => line("x{at} JP {in_february} 100000000000", "c", "JPY"))
    expect load(clerk, largest).status() == 200
    expect entries(totals(owner_of(clerk, "bob"), "bob"))
      == ["JPY 101 10000000000500.000000 0.000000"]
  })
}

test "a backdated sale lists the lines that were in someone's totals, and no other" with scenarios {
  with_server(() => {
    clerk = open_quarter()
    ann = owner_of(clerk, "ann")
    for _ in 0..2 { _ = totals(ann, "ann", `{"last_day":"2026-01-31"}`) }
    kill()
    start([])

    sale = revise(clerk, [], [transfer("sale ann bob 1/3 2026-01-01", only_us)], "a")
    expect each_item(sale, "line", "exposures.items") == "a1"
    expect sale.json_at("exposures.items.0.shown.owned.amount") == "33.333333"
    expect entries(totals(ann, "ann"))[2] == "USD 1 20.000000 0.000000"
  })
}

// Each earned 1 USD in February.
fn many_lines(count: Int) -> List<Text> {
  List.filled_by(count, at => line("x{at} US {in_february} 1"))
}

fn exposure_count(clerk: TestClient) -> Int {
  path = "/songs/blue/exposures?limit=200"
  all_pages(clerk.get(path).body, cursor => clerk.get("{path}&from={cursor}"))
    .sum(page => json.parse(page).at("items").items().count())
}

test "totals count and record each line once, wherever the pages end" with scenarios {
  with_server(() => {
    count = each(199, 200, 201, 401)
    clerk = books_with_lines(many_lines(count))
    expect entries(totals(owner_of(clerk, "ann"), "ann")) == ["USD {count} {count}.000000 0.000000"]
    _ = record(clerk, "sale ann bo 1/2 2026-02-01")
    expect exposure_count(clerk) == count
  })
}

test "during a backdated sale, just the lines that totals count are listed" with scenarios {
  set_time_limit(120s)
  with_server(() => {
    clerk = books_with_lines(many_lines(201))
    ann = owner_of(clerk, "ann")
    max = manager_of(ann, "max")
    replies = simulate(only: [], () => tasks.map_index(3, at => {
      if at == 2 { return record(clerk, "sale ann bo 1/1 2026-02-01") }
      totals(if at == 0 { ann } else { max }, "ann")
    }))

    var counted = 0
    for reply in replies[..2] {
      if entries(reply).is_empty() { continue }
      lines = reply.int_at("totals.0.lines")
      expect entries(reply) == ["USD {lines} {lines}.000000 0.000000"]
      counted += lines
    }

    expect replies[2].status() == 201 and exposure_count(clerk) == counted
  })
}

test "a delegate who is removed during their totals gets all of them or none" with scenarios {
  set_time_limit(120s)
  with_server(() => {
    ann = owner_of(books_with_lines(many_lines(201)), "ann")
    max = manager_of(ann, "max")
    replies = simulate(only: [], () => tasks.map_index(2, at => {
      if at == 0 { totals(max, "ann") } else { ann.client.delete("/parties/ann/people/{max.id}") }
    }))

    expect replies[1].status() == 204
    expect replies[0].status() == 404 or entries(replies[0]) == ["USD 201 201.000000 0.000000"]
  })
}

test "whatever fails, totals that were given are whole and on record" with scenarios {
  set_time_limit(120s)
  with_server(() => {
    clerk = books_with_lines(many_lines(201))
    ann = owner_of(clerk, "ann")
    reply = simulate(() => totals(ann, "ann"))
    expect record(clerk, "sale ann bo 1/2 2026-02-01").status() == 201
    if reply.end is :status(200) {
      expect entries(reply) == ["USD 201 201.000000 0.000000"] and exposure_count(clerk) == 201
    }
  })
}

test "on a full disk, totals are only given if all of their lines are on record" with scenarios {
  with_server(() => {
    ann = owner_of(books_with_lines(many_lines(201)), "ann")
    _ = statement(ann, "ann", query: "?limit=200")
    set_disk_fault(:full)
    expect totals(ann, "ann").status() == 507

    set_disk_fault(:ok)
    wait(1m)
    expect entries(totals(ann, "ann")) == ["USD 201 201.000000 0.000000"]

    // Asking again writes nothing, so it never meets this fault.
    set_disk_fault(:full, optional: true)
    expect entries(totals(ann, "ann")) == ["USD 201 201.000000 0.000000"]
  })
}
