// Recording, previewing, repeating and listing deals.
import tasks
import server/scenarios { anonymous, kill, start }
import /src/main { with_server }
import ./support/books { march, open_catalog, open_year, revisions, the_sale }
import ./support/people { owner_of }
import ./support/replies { amounts, as_read, changes_in, conflict_in, each_item }
import ./support/requests { only_us, revise, statement, terms, transfer, void_deal }

test "a deal sells all that the seller holds, in every song" with scenarios {
  with_server(() => {
    clerk = open_catalog()
    (ann, fund, agent) = (owner_of(clerk, "ann"), owner_of(clerk, "fund"), owner_of(clerk, "pub"))
    preview = clerk.put("/deals/d1?preview=true", terms(the_sale))
    expect preview.status() == 200 and clerk.get("/deals/d1").status() == 404
    expect revisions(clerk) == [1, 1, 1]

    sale = clerk.put("/deals/d1", terms(the_sale))
    expect sale.status() == 201 and sale.body == preview.body
    expect clerk.get("/deals/d1").body == as_read(sale)
    expect sale.body.starts_with("\{\"id\":\"d1\",\"terms\":{terms(the_sale)},\"voided\":false,")
    expect changes_in(sale) == [
      `a 2 3 1/2 {"except":["US"]}`,
      `a 2 4 1/4 {"only":["US"]}`,
      `b 2 3 2/3 {"except":["GB"]}`,
      `b 2 4 1/3 {"only":["GB"]}`,
      `b 2 5 1/3 {"only":["GB"]} pub`,
    ]

    expect revisions(clerk) == [2, 2, 1]
    for at, song in ["a", "b"] {
      history = clerk.get("/songs/{song}/history")
      expect history.text_at("revisions.1.deal") == "d1"
      expect not history.json_at("revisions.0").contains("deal")
      expect history.json_at("transfers.2.transfer")
        == sale.json_at("changes.{at}.transfers.0.transfer")
    }

    expect amounts(ann, "ann") == "75.000000 37.500000 100.000000 100.000000"
    expect amounts(fund, "fund") == "80.000000 40.000000 106.666666 106.666666"
    administered = statement(agent, "pub")
    expect each_item(administered, "line") == "b-gb"
    expect administered.json_at("items.0.administered.amount") == "103.333333"
  })
}

test "a catalog is lent, sold with its loans and returned" with scenarios {
  with_server(() => {
    clerk = open_catalog()
    loan = clerk.put("/deals/loan", terms("loan ann pub 1/1 2026-01-01"))
    expect changes_in(loan)[2..] == [`b 2 3 2/3 {"except":["GB"]}`, `b 2 4 1/3 {"only":["GB"]}`]
    handback = clerk.put("/deals/return", terms("return pub ann 1/1 2027-01-01"))
    expect changes_in(handback)[2..] == [`b 3 5 2/3 "world"`]
    expect conflict_in(clerk.put("/deals/d1", terms(the_sale))) == "overdrawn a"

    expect void_deal(clerk, "return").status() == 200
    sale = clerk.put("/deals/d1", terms(the_sale))
    expect sale.status() == 201 and changes_in(sale)[2..] == [`b 5 6 2/3 "world" pub`]

    expect clerk.put("/deals/d2", terms("return pub fund 1/1 2027-01-01")).status() == 201
    expect clerk.get("/songs/b/holders?territory=GB&day=2026-12-31").json_at("holders")
      == `[{"owner":"fund","administrator":"pub","share":"2/3"}]`
    expect clerk.get("/songs/b/holders?territory=GB&day=2027-01-01").json_at("holders")
      == `[{"owner":"fund","share":"2/3"}]`
  })
}

test "deals are listed by id, in pages, without their changes" with scenarios {
  with_server(() => {
    clerk = open_catalog()
    half = terms("sale ann fund 1/2 2026-01-16")
    for id in ["d3", "d1", "d2"] { expect clerk.put("/deals/{id}", half).status() == 201 }

    first = clerk.get("/deals?limit=2")
    expect each_item(first, "id") == "d1 d2"
    expect clerk.get("/deals?limit=2&from={first.text_at("next")}").body
      == "\{\"items\":[\{\"id\":\"d3\",\"terms\":{half},\"voided\":false}],\"next\":null}"
  })
}

test "only accountants use deals" with scenarios {
  with_server(() => {
    clerk = open_catalog()
    _ = clerk.put("/deals/d1", terms("sale ann fund 1/2 2026-01-16"))
    for (client, status) in [(owner_of(clerk, "ann").client, 403), (anonymous(), 401)] {
      for path in ["/deals/d2", "/deals/d2?preview=true"] {
        expect client.put(path, terms(the_sale)).status() == status
      }

      for path in ["/deals", "/deals/d1", "/deals/d1/exposures"] {
        expect client.get(path).status() == status
      }

      expect void_deal(client, "d1").status() == status
    }

    expect revisions(clerk) == [2, 2, 1]
  })
}

test "a deal that's sent again records nothing, and nothing is rounded" with scenarios {
  with_server(() => {
    clerk = open_catalog()
    half = terms("sale ann fund 50% 2026-01-16", only_us)
    first = clerk.put("/deals/d1", half)
    expect changes_in(first) == ["a 2 3 1/8 {only_us}", "b 2 3 1/3 {only_us}"]
    kill()
    start([])

    again = clerk.put("/deals/d1", half)
    expect again.status() == 200 and again.body == as_read(first)
    for (song, share) in [("a", "1/8"), ("b", "1/3")] {
      holders = clerk.get("/songs/{song}/holders?territory=US&day=2026-01-16")
      expect holders.json_at("holders.0") == "\{\"owner\":\"ann\",\"share\":\"{share}\"}"
    }

    quarter = clerk.put("/deals/d1", terms("sale ann fund 25% 2026-01-16", only_us))
    expect conflict_in(quarter) == "deal_differs"
    sliver = clerk.put("/deals/d2", terms("sale ann fund 1/1024 2026-01-16", only_us))
    expect conflict_in(sliver) == "inexact_share a" and revisions(clerk) == [2, 2, 1]
  })
}

test "a repeat may be written another way, but has to mean the same" with scenarios {
  with_server(() => {
    clerk = open_catalog()
    (region, more) = (`{"only":["US","GB"]}`, `,"songs":["b","a","b"],"note":"Page 4"`)
    first = clerk.put("/deals/d1", terms(the_sale, region, more))
    expect first.json_at("terms") == terms(the_sale, region, more)
    expect each_item(first, "song", "changes") == "a b"
    expect clerk.get("/songs/b/history").text_at("revisions.1.note") == "Page 4"

    same = terms("sale ann fund 100% 2026-01-16", `{"only":["GB","US"]}`, more.replace(`"b",`, ""))
    expect clerk.put("/deals/d1", same).body == as_read(first)
    for other in [
      terms("loan ann fund 1/1 2026-01-16", region, more),
      terms("sale bob fund 1/1 2026-01-16", region, more),
      terms("sale ann bob 1/1 2026-01-16", region, more),
      terms("sale ann fund 1/1 2026-01-17", region, more),
      terms(the_sale, only_us, more),
      terms(the_sale, region, `,"songs":["a"],"note":"Page 4"`),
      terms(the_sale, region, `,"note":"Page 4"`),
      terms(the_sale, region, `,"songs":["a","b"]`),
    ] {
      expect conflict_in(clerk.put("/deals/d1", other)) == "deal_differs"
    }
  })
}

test "a repeat gets the deal as it stands, even with the first request's key" with scenarios {
  with_server(() => {
    clerk = open_catalog()
    retrying = clerk.with_header("idempotency-key", "sale")
    expect retrying.put("/deals/d1", terms(the_sale)).status() == 201
    voided = void_deal(clerk, "d1")
    again = retrying.put("/deals/d1", terms(the_sale))
    expect again.status() == 200 and again.body == as_read(voided)
  })
}

test "a preview saves nothing, even if it's garbled, repeats a deal or has its key" with scenarios {
  with_server(() => {
    clerk = open_catalog().with_header("idempotency-key", "sale")
    for query in ["preview", "preview=", "preview=maybe"] {
      expect clerk.put("/deals/d1?{query}", terms(the_sale)).status() == 400
    }

    preview = clerk.put("/deals/d1?preview=true", terms(the_sale))
    expect clerk.put("/deals/d1?preview=false", terms(the_sale)).status() == 201
    again = clerk.put("/deals/d1?preview=true", terms(the_sale))
    expect again.status() == 200 and again.body == as_read(preview)
    expect conflict_in(clerk.put("/deals/d1?preview=true", terms(the_sale, only_us)))
      == "deal_differs"
    expect revisions(clerk) == [2, 2, 1]
  })
}

test "a deal with bad terms gets 400" with scenarios {
  with_server(() => {
    clerk = open_catalog()
    for bad in [
      terms("claim ann fund 1/1 2026-01-16"),
      terms("sale ann ann 1/1 2026-01-16"),
      terms("sale nobody fund 1/1 2026-01-16"),
      terms("sale ann nobody 1/1 2026-01-16"),
      terms("sale ann fund 3/2 2026-01-16"),
      terms("sale ann fund 0% 2026-01-16"),
      terms(the_sale, `{"only":[]}`),
      terms(the_sale, more: `,"songs":["a","unregistered"]`),
      terms(the_sale, more: `,"songs":null`),
      terms(the_sale, more: `,"song":"a"`),
      terms(the_sale, more: `,"administrator":"pub"`),
      terms(the_sale, more: ",\"note\":\"{"x".repeat(501)}\""),
    ] {
      expect clerk.put("/deals/d1", bad).status() == 400
      expect clerk.put("/deals/d1?preview=true", bad).status() == 400
    }

    expect clerk.put("/deals/-d1", terms(the_sale)).status() == 404
    expect revisions(clerk) == [1, 1, 1]
  })
}

test "a deal that one song refuses changes no song" with scenarios {
  with_server(() => {
    clerk = open_catalog()
    _ = revise(clerk, [], [transfer("sale ann bob 1/2 2026-06-01", only_us)], "b")
    refused = clerk.put("/deals/d1", terms(the_sale))
    expect conflict_in(refused) == "overdrawn b" and refused.text_at("transfer.to") == "bob"
    expect refused.text_at("territory") == "US" and refused.text_at("held") == "0/1"
    preview = clerk.put("/deals/d1?preview=true", terms(the_sale))
    expect preview.status() == 409 and preview.body == refused.body

    for (songs, fault) in [
      (`["a","c"]`, "nothing_held c"),
      (`["c","b"]`, "overdrawn b"),
      (`[]`, "nothing_held"),
    ] {
      expect conflict_in(clerk.put("/deals/d1", terms(the_sale, more: ",\"songs\":{songs}")))
        == fault
    }

    expect revisions(clerk) == [1, 2, 1] and clerk.get("/deals").json_at("items") == "[]"
    expect clerk.put("/deals/d1", terms(the_sale, more: `,"songs":["a"]`)).status() == 201
    expect conflict_in(clerk.put("/deals/d2", terms("sale pub fund 1/1 2026-01-16")))
      == "nothing_held"
    expect revisions(clerk) == [2, 2, 1]
  })
}

test "a loan's return that's already recorded refuses a deal to sell the share" with scenarios {
  with_server(() => {
    clerk = open_year([march])
    loan = [transfer("loan ann carl 1/2 2025-01-01"), transfer("return carl ann 1/2 2028-01-01")]
    expect revise(clerk, [], loan, "a").status() == 201

    refused = clerk.put("/deals/d", terms("sale ann bob 1/2 2026-02-01"))
    expect conflict_in(refused) == "overdrawn a" and refused.text_at("held") == "1/4"
    expect refused.json_at("transfer")
      == `{"kind":"return","from":"carl","to":"ann","share":"1/2","territories":"world",`
        + `"effective":"2028-01-01"}`
  })
}

test "a deal can't take a song past its limit of transfers" with scenarios {
  with_server(() => {
    clerk = open_catalog()
    claims = List.filled(1_996, transfer("claim - bob 0.01% 2020-01-01"))
    expect revise(clerk, [], claims, "b").status() == 201
    refused = clerk.put("/deals/d1", terms(the_sale))
    expect conflict_in(refused) == "too_many_transfers b" and revisions(clerk) == [1, 2, 1]
    expect refused.text_at("message") == "a song can have 2000 transfers in force"
  })
}

test "deals that are sent at once each take their part of what's left, once" with scenarios {
  with_server(() => {
    clerk = open_catalog()
    half = terms("sale ann fund 1/2 2026-01-01")
    ids = ["d1", "d1", "d2"]
    statuses = simulate(only: [], () => tasks.map_index(3, at => {
      clerk.put("/deals/{ids[at]}", half).status()
    }))

    expect statuses.sorted() == [200, 201, 201] and revisions(clerk) == [3, 3, 1]
    expect amounts(owner_of(clerk, "ann"), "ann") == "38.750000 19.375000 51.666666 51.666666"
  })
}
