// The `deals_to_check` in a reply.
import server/scenarios
import /src/main { with_server }
import ./support/books { all_of_anns, march, open_year }
import ./support/people { owner_of }
import ./support/replies { conflict_in, each_item, outcome, to_check }
import ./support/requests { dates, only_gb, only_us, revise, statement, terms, transfer, void_deal }

test "late paperwork names the deal that it may have made wrong" with scenarios {
  with_server(() => {
    clerk = open_year()
    expect to_check(clerk.put("/deals/d", terms(all_of_anns))) == ""
    expect to_check(revise(clerk, [], [transfer("claim - ann 1/4 2020-01-01")], "a")) == "d"
    page = statement(owner_of(clerk, "ann"), "ann", dates("03-01", "03-31"))
    expect each_item(page, "line") == "m" and page.json_at("items.0.owned.amount") == "25.000000"

    expect to_check(revise(clerk, [3], [], "a")) == "d"
    expect to_check(revise(clerk, [], [transfer("claim - ann 1/4 2026-02-02")], "a")) == ""
    expect to_check(revise(clerk, [], [transfer("claim - carl 1/4 2020-01-01")], "a")) == ""
    expect to_check(revise(clerk, [], [transfer("sale carl ann 1/2 2025-01-01")], "b")) == "d"
  })
}

test "a new deal, its preview and a voiding name the other deals to check" with scenarios {
  with_server(() => {
    clerk = open_year()
    _ = clerk.put("/deals/d", terms(all_of_anns, only_gb))
    half = "sale carl ann 50% 2025-01-01"
    expect to_check(clerk.put("/deals/e?preview=true", terms(half, only_us)), 200) == ""
    expect to_check(clerk.put("/deals/e?preview=true", terms(half)), 200) == "d"
    expect to_check(clerk.put("/deals/e", terms(half))) == "d"

    read = clerk.get("/deals/e")
    expect not read.contains("deals_to_check")
    for path in ["/deals/e", "/deals/e?preview=true"] {
      again = clerk.put(path, terms(half))
      expect again.status() == 200 and again.body == read.body
    }

    expect to_check(void_deal(clerk, "e"), 200) == "d"
    expect to_check(void_deal(clerk, "d"), 200) == ""
    expect to_check(revise(clerk, [], [transfer("claim - ann 1/4 2020-01-01")], "a")) == ""
  })
}

test "deals to check are in order of id, and include one that was undone by hand" with scenarios {
  with_server(() => {
    clerk = open_year([march])
    half = terms("sale ann bob 1/2 2026-02-01")
    for (id, share, others) in [("d2", "1/4", ""), ("d10", "1/8", "d2"), ("D3", "1/16", "d10 d2")] {
      sale = clerk.put("/deals/{id}", half)
      expect sale.text_at("changes.0.transfers.0.transfer.share") == share
      expect to_check(sale) == others
    }

    expect to_check(revise(clerk, [4], [], "a")) == "D3 d10 d2"
    expect clerk.get("/deals/D3").json_at("voided") == "false"
    expect conflict_in(void_deal(clerk, "D3")) == "not_in_force"
    expect outcome(clerk.put("/deals/d2", terms("sale ann zed 1/2 2026-02-01")))
      == "400 unknown_party"

    voided = clerk.post("/deals/d10/void?preview=false", `{}`)
    expect to_check(voided, 200) == "D3 d2"
    expect clerk.get("/deals/d10").json_at("voided") == "true"
  })
}
