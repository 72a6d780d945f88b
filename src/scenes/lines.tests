// Loading lines, and how each is split.
import server/scenarios
import /src/main { with_server }
import ./support/books { march, open_books, open_year }
import ./support/people { owner_of }
import ./support/replies { amounts, each_item, entries }
import ./support/requests { february, january, line, load, record, statement, totals }

test "a line is loaded once, and a batch with a bad line saves nothing" with scenarios {
  with_server(() => {
    clerk = open_books(["blue", "green"])
    expect load(clerk, [line(january)]).body == `{"added":1,"unchanged":0}`
    expect load(clerk, [line(january)]).body == `{"added":0,"unchanged":1}`

    (bad, status) = each(
      (line("jan US 2026-01-01 2026-01-31 311"), 409),
      (line(january, song: "green"), 409),
      (line("feb US 2026-02-01 2026-02-28 1"), 409),
      (line("x US 2026-01-01 2026-01-31 1", song: "red"), 400),
      (line("x US 2026-01-02 2026-01-01 1"), 400),
      (line("x US 2016-01-01 2026-01-08 1"), 400),
      (line("x US 2026-01-01 2026-01-31 0.0000001"), 400),
      (line("x US 2026-01-01 2026-01-31 100000000001"), 400),
    )

    refused = load(clerk, [line(february), bad])
    expect refused.status() == status and refused.text_at("field").starts_with("lines[1]")
    expect clerk.get("/songs/blue/lines").int_at("items.size") == 1
  })
}

test "an accountant sees how a line is split" with scenarios {
  with_server(() => {
    clerk = open_books()
    _ = record(clerk, "claim - ann 1/2 2026-01-01")
    _ = record(clerk, "loan ann agency 1/2 2026-01-22")
    _ = load(clerk, [line(january)])

    split = clerk.get("/lines/jan")
    expect split.json_at("parties.0.owned.amount") == "155.000000"
    expect split.json_at("parties.1.administered.amount") == "50.000000"
    expect split.json_at("unclaimed.amount") == "155.000000"
    expect clerk.get("/lines/feb").status() == 404
  })
}

test "a line that's offset stays on the statement, and isn't exposed" with scenarios {
  with_server(() => {
    clerk = open_year([march])
    ann = owner_of(clerk, "ann")
    expect entries(totals(ann, "ann")) == ["USD 1 50.000000 0.000000"]

    expect load(clerk, [line("m-back US 2026-03-01 2026-03-31 -100", "a")]).status() == 200
    expect each_item(statement(ann, "ann"), "line") == "m m-back"
    expect amounts(ann, "ann") == "50.000000 -50.000000"
    expect entries(totals(ann, "ann")) == ["USD 2 0.000000 0.000000"]
    expect clerk.get("/songs/a/exposures").body == `{"items":[],"next":null}`
  })
}
