// Which of the lines that were shown are listed after a late transfer or deal.
import json
import tasks
import server/scenarios { TestClient, set_disk_fault, wait }
import /src/main { with_server }
import ./support/books { books_with_lines, open_catalog, the_sale }
import ./support/people { manager_of, owner_of }
import ./support/replies { all_pages, each_item }
import ./support/requests { line, load, record, revise, statement, terms, transfer, void_deal }

test "a backdated sale lists the lines that were shown to the seller's people" with scenarios {
  with_server(() => {
    clerk = books_with_lines()
    ann = owner_of(clerk, "ann")
    (max, _) = (manager_of(ann, "max"), manager_of(ann, "idle"))
    for person in [ann, max, ann] { _ = statement(person, "ann") }
    _ = ann.client.delete("/parties/ann/people/{max.id}")

    // March's line is loaded after they looked.
    _ = load(clerk, [line("mar US 2026-03-01 2026-03-31 1")])
    sale = record(clerk, "sale ann bo 1/1 2026-02-15")
    expect each_item(sale, "line", "exposures.items") == "feb feb"
    expect each_item(sale, "member_name", "exposures.items") == "ann max"
    expect sale.json_at("exposures.items.0.shown.owned.amount") == "280.000000"
    expect sale.json_at("exposures.items.0.held.owned.amount") == "140.000000"
    expect clerk.get("/songs/blue/exposures").body == sale.json_at("exposures")

    // Another sale lists only what it exposed itself.
    expect record(clerk, "sale bo cy 1/1 2026-02-20").int_at("exposures.items.size") == 0

    // Once the sale turns out to be a mistake, nothing is wrong, but its own list stays.
    _ = revise(clerk, [2, 3], [])
    expect clerk.get("/songs/blue/exposures").int_at("items.size") == 0
    expect clerk.get("/songs/blue/exposures?revision=2").body == sale.json_at("exposures")
    expect clerk.get("/songs/blue/exposures?revision={each(0, 5)}").status() == 404
  })
}

test "a line that's read during a backdated sale is either hidden or listed" with scenarios {
  with_server(() => {
    clerk = books_with_lines()
    ann = owner_of(clerk, "ann")
    replies = simulate(only: [], () => tasks.map_index(3, at => {
      if at == 0 { record(clerk, "sale ann bo 1/1 2026-02-01") } else { statement(ann, "ann") }
    }))

    saw_february = replies[1..].any(reply => each_item(reply, "line") == "feb jan")
    expect each_item(replies[0], "line", "exposures.items") == if saw_february { "feb" } else { "" }
  })
}

test "whatever fails, a line that was shown is on record, and a sale is saved once" with scenarios {
  with_server(() => {
    clerk = books_with_lines()
    ann = owner_of(clerk, "ann")
    retrying = clerk.with_header("idempotency-key", "sale")
    shown = simulate(() => {
      reply = statement(ann, "ann")
      _ = record(retrying, "sale ann bo 1/4 2026-02-01")
      reply
    })

    expect record(retrying, "sale ann bo 1/4 2026-02-01").int_at("revision") == 2
    expect clerk.get("/songs/blue/history").int_at("transfers.size") == 2
    if shown.end is :status(200) {
      expect each_item(clerk.get("/songs/blue/exposures"), "line") == "feb"
    }
  })
}

test "on a full disk, a line is only shown if it's already on record" with scenarios {
  with_server(() => {
    clerk = books_with_lines()
    ann = owner_of(clerk, "ann")
    just_january = `{"last_day":"2026-01-31"}`
    _ = statement(ann, "ann", just_january)

    set_disk_fault(:full)
    refused = statement(ann, "ann")
    expect refused.status() == 507 and not refused.contains("feb")
    expect each_item(statement(ann, "ann", just_january), "line") == "jan"
    expect record(clerk, "sale ann bo 1/2 2026-01-01").status() == 507
    expect clerk.get("/songs/blue/exposures").status() == 200

    set_disk_fault(:ok)
    wait(1m)
    sale = record(clerk, "sale ann bo 1/2 2026-01-01")
    expect each_item(sale, "line", "exposures.items") == "jan"
    expect each_item(statement(ann, "ann"), "line") == "feb jan"
  })
}

// Each exposure's song, revision, party and line, from all the pages.
fn deal_exposures(clerk: TestClient, id: Str, limit: Int) -> List<Text> {
  path = "/deals/{id}/exposures?limit={limit}"
  var found = List<Text>()
  for page in all_pages(clerk.get(path).body, cursor => clerk.get("{path}&from={cursor}")) {
    body = json.parse(page)
    expect body.at("items").items().count() <= limit
    for item in body.at("items").items() {
      start = "{item.at("song").text()} {item.at("revision").int()}"
      found.push("{start} {item.at("party").text()} {item.at("line").text()}")
    }
  }

  found
}

test "a deal lists what it exposed, and what its voiding did" with scenarios {
  with_server(() => {
    clerk = open_catalog()
    (ann, fund) = (owner_of(clerk, "ann"), owner_of(clerk, "fund"))
    expect clerk.get("/deals/d1/exposures").status() == 404
    _ = statement(ann, "ann")
    _ = clerk.put("/deals/d1", terms(the_sale))
    expect deal_exposures(clerk, "d1", 100)
      == ["a 2 ann a-gb", "a 2 ann a-us", "b 2 ann b-gb", "b 2 ann b-us"]
    expect clerk.get("/deals/d1/exposures").json_at("items.0")
      == `{"song":"a","revision":2,` + clerk.get("/songs/a/exposures").json_at("items.0")[1..]

    _ = statement(fund, "fund")
    _ = void_deal(clerk, "d1")

    // What another revision exposes isn't the deal's.
    _ = revise(clerk, [], [transfer("sale ann bob 1/8 2026-01-01")], "a")
    expect deal_exposures(clerk, "d1", each(1, 100)) == [
      "a 2 ann a-gb", "a 2 ann a-us", "a 3 fund a-gb", "a 3 fund a-us",
      "b 2 ann b-gb", "b 2 ann b-us", "b 3 fund b-gb", "b 3 fund b-us",
    ]
  })
}
