// Voiding a deal.
import tasks
import server/scenarios
import /src/main { with_server }
import ./support/books { open_catalog, revisions, the_sale }
import ./support/people { owner_of }
import ./support/replies { amounts, as_read, conflict_in, each_item }
import ./support/requests { only_us, revise, statement, terms, transfer, void_deal }

test "voiding a deal gives every share back, once" with scenarios {
  with_server(() => {
    clerk = open_catalog()
    (ann, fund) = (owner_of(clerk, "ann"), owner_of(clerk, "fund"))
    expect void_deal(clerk, "d1").status() == 404
    sale = clerk.put("/deals/d1", terms(the_sale))
    expect clerk.post("/deals/d1/void?preview=true", `{}`).status() == 400
    expect void_deal(clerk, "d1", `{"songs":["a"]}`).status() == 400

    (body, note) = each(("", ""), (`{}`, ""), (`{"note":"Unsigned"}`, "Unsigned"))
    voided = void_deal(clerk, "d1", body)
    expect voided.status() == 200
    expect voided.body == sale.body.replace(`"voided":false`, `"voided":true`)
    expect clerk.get("/deals").json_at("items.0.voided") == "true"
    for song in ["a", "b"] {
      history = clerk.get("/songs/{song}/history")
      expect history.text_at("revisions.2.deal") == "d1"
      expect history.text_at("revisions.2.note") == note
    }

    expect amounts(ann, "ann") == "155.000000 77.500000 206.666666 206.666666"
    expect amounts(fund, "fund") == ""

    expect conflict_in(void_deal(clerk, "d1")) == "not_in_force"
    again = clerk.put("/deals/d1", terms(the_sale))
    expect again.status() == 200 and again.body == as_read(voided) and revisions(clerk) == [3, 3, 1]
  })
}

test "a voiding is refused whole, and leaves what was replaced by hand" with scenarios {
  with_server(() => {
    clerk = open_catalog()
    sale = clerk.put("/deals/d1", terms(the_sale))
    _ = revise(clerk, [], [transfer("sale fund bob 1/4 2026-02-01", only_us)], "b")
    expect conflict_in(void_deal(clerk, "d1")) == "overdrawn b" and revisions(clerk) == [2, 3, 1]
    expect clerk.get("/deals/d1").body == as_read(sale)

    expect revise(clerk, [6], [], "b").status() == 201
    expect revise(clerk, [3, 4], [transfer("sale ann fund 1/4 2026-01-16")], "a").status() == 201
    expect void_deal(clerk, "d1").json_at("changes") == sale.json_at("changes")
    expect revisions(clerk) == [3, 5, 1]

    fund = owner_of(clerk, "fund")
    expect amounts(fund, "fund") == "40.000000 40.000000"
    expect each_item(statement(fund, "fund"), "line") == "a-gb a-us"
  })
}

test "a voiding takes just what's left of a deal" with scenarios {
  with_server(() => {
    clerk = open_catalog()
    for song in ["a", "b"] {
      _ = clerk.put("/deals/{song}", terms(the_sale, more: ",\"songs\":[\"{song}\"]"))
      expect revise(clerk, [3, 4], [], song).status() == 201
    }

    expect conflict_in(void_deal(clerk, "a")) == "not_in_force"
    expect void_deal(clerk, "b").status() == 200
    expect clerk.get("/songs/b/history").int_at("transfers.4.voided_in") == 4
    expect clerk.get("/deals/a").json_at("voided") == "false" and revisions(clerk) == [3, 4, 1]
  })
}

test "of two voidings and a resale at once, just one gets the shares" with scenarios {
  with_server(() => {
    clerk = open_catalog()
    _ = clerk.put("/deals/d1", terms(the_sale))
    statuses = simulate(only: [], () => tasks.map_index(3, at => {
      if at > 0 { return void_deal(clerk, "d1").status() }
      clerk.put("/deals/d2", terms("sale fund bob 1/1 2026-02-01")).status()
    }))

    expect statuses == [201, 409, 409]
      or (statuses[0] == 409 and statuses[1..].sorted() == [200, 409])
    expect revisions(clerk) == [3, 3, 1]
  })
}

test "whatever fails, a deal or its voiding changes all of its songs or none" with scenarios {
  with_server(() => {
    clerk = open_catalog()
    (sale, voiding) =
      simulate(() => (clerk.put("/deals/d1", terms(the_sale)), void_deal(clerk, "d1")))

    saved = clerk.get("/deals/d1")
    made = if saved.status() == 404 {
      0
    } else if saved.json_at("voided") == "false" {
      1
    } else {
      2
    }

    expect revisions(clerk) == [1 + made, 1 + made, 1]
    if sale.end is :status(201) { expect made >= 1 }
    if voiding.end is :status(200) { expect made == 2 }
  })
}
