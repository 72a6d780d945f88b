// Recording and correcting one song's transfers.
import tasks
import server/scenarios
import /src/main { with_server }
import ./support/books { books_with_lines, march, open_books, open_year }
import ./support/people { owner_of }
import ./support/requests { january, line, load, record, revise, statement, terms, transfer }

test "a share is claimed, sold in one territory, lent and returned" with scenarios {
  with_server(() => {
    clerk = open_books()
    expect record(clerk, "claim - ann 2/3 2026-01-01").int_at("numbers.0") == 1
    expect record(clerk, "sale ann bo 1/3 2026-02-01", `{"only":["US"]}`).status() == 201
    expect record(clerk, "loan ann agency 1/3 2026-03-01").status() == 201
    expect record(clerk, "return agency ann 1/3 2026-04-01").int_at("revision") == 4

    lent = clerk.get("/songs/blue/holders?territory=US&day=2026-03-31")
    expect lent.json_at("holders")
      == `[{"owner":"bo","share":"1/3"},{"owner":"ann","administrator":"agency","share":"1/3"}]`
    expect lent.text_at("unclaimed") == "1/3"

    returned = clerk.get("/songs/blue/holders?territory=GB&day=2026-04-01")
    expect returned.json_at("holders") == `[{"owner":"ann","share":"2/3"}]`
  })
}

test "a backdated sale that overdraws a later one is refused until that's voided" with scenarios {
  with_server(() => {
    clerk = open_books()
    _ = record(clerk, "claim - ann 1/1 2026-01-01")
    _ = record(clerk, "sale ann bo 1/2 2026-03-01")

    late = transfer("sale ann cy 3/4 2026-02-01", `{"only":["FR"]}`)
    refused = revise(clerk, [], [late])
    expect refused.status() == 409 and refused.text_at("transfer.to") == "bo"
    expect refused.text_at("territory") == "FR" and refused.text_at("held") == "1/4"
    expect revise(clerk, [2], [late]).int_at("revision") == 3

    // The voided sale stays on record, even if the song gets a new title.
    expect clerk.put("/songs/blue", `{"title":"Bluer"}`).status() == 200
    history = clerk.get("/songs/blue/history")
    expect history.int_at("transfers.2.voided_in") == 3 and history.int_at("revisions.size") == 3
  })
}

test "a correction may rest on a transfer of its own day that stays in force" with scenarios {
  with_server(() => {
    clerk = open_books()
    _ = record(clerk, "claim - ann 1/2 2026-01-01")
    _ = record(clerk, "sale ann bo 1/2 2026-02-01")
    _ = record(clerk, "loan bo cy 1/2 2026-02-01")
    _ = record(clerk, "claim - cy 1/4 2026-03-01")

    // Ann's share was larger, and Bo's administrator was the agency.
    fixes = [transfer("claim - ann 2/3 2026-01-01"), transfer("loan bo agency 1/2 2026-02-01")]
    expect revise(clerk, [1, 3], fixes).status() == 201

    // Cy's share came from a buyer, on the day that the buyer got it.
    _ = record(clerk, "claim - bo 1/12 2026-04-01")
    expect revise(clerk, [4], [transfer("sale bo cy 1/12 2026-04-01")]).status() == 201
  })
}

test "a transfer that makes no sense is refused" with scenarios {
  with_server(() => {
    clerk = open_books()
    expect record(clerk, "claim - nobody 1/2 2026-01-01").text_at("error") == "unknown_party"
    expect record(clerk, "claim - ann 3/2 2026-01-01").status() == 400
    expect record(clerk, "claim - ann 1/2 2026-02-30").status() == 400
    expect record(clerk, "claim - ann 1/2 2026-01-01", `{"only":["UK"]}`).status() == 400
    expect record(clerk, "claim - ann 1/2 2026-01-01", `{"only":[]}`).status() == 400
    expect revise(clerk, [], []).status() == 400
    expect revise(clerk, [1], []).text_at("error") == "not_in_force"
    expect revise(clerk, [], [transfer("claim - ann 1/2 2026-01-01")], song: "red").status() == 404
  })
}

test "a revision that's empty, or voids what isn't in force, is told so" with scenarios {
  with_server(() => {
    clerk = open_year([march])
    unknown = revise(clerk, [9], [], "a")
    expect unknown.status() == 409
    expect unknown.body == `{"error":"not_in_force","message":"transfer 9 isn't in force"}`

    empty = clerk.post("/songs/a/transfers", `{}`)
    expect empty.status() == 400
    expect empty.body == `{"error":"bad_request","message":"there's nothing to record or to void"}`
  })
}

test "an overdraft is described in the same way for a revision and for a deal" with scenarios {
  with_server(() => {
    clerk = open_year([march])
    start = `{"error":"overdrawn","message":"this transfer would move more than its giver held",`
    refused = revise(clerk, [], [transfer("sale ann bob 3/4 2026-06-01")], "a")
    expect refused.status() == 409
    expect refused.body
      == start
        + `"transfer":{"kind":"sale","from":"ann","to":"bob","share":"3/4","territories":"world",`
        + `"effective":"2026-06-01"},"territory":"AD","held":"1/2"}`
    expect revise(clerk, [], [transfer("sale ann bob 1/2 2026-06-01")], "a").status() == 201

    earlier = clerk.put("/deals/d", terms("sale ann carl 1/2 2026-02-01"))
    expect earlier.status() == 409
    expect earlier.body
      == start
        + `"song":"a",`
        + `"transfer":{"kind":"sale","from":"ann","to":"bob","share":"1/2","territories":"world",`
        + `"effective":"2026-06-01"},"territory":"AD","held":"1/4"}`
  })
}

test "an owner can't record a transfer, even of their own song" with scenarios {
  with_server(() => {
    ann = owner_of(books_with_lines(), "ann")
    expect record(ann.client, "sale ann bo 1/2 2026-01-01").status() == 403
  })
}

test "a revision can't list more to void than a song can have" with scenarios {
  with_server(() => {
    clerk = open_books()
    _ = record(clerk, "claim - ann 1/1 2026-01-01")
    expect revise(clerk, List.filled(2_001, 1), []).status() == 400
    expect revise(clerk, List.filled(2_000, 1), []).status() == 201
  })
}

test "a song with 2,000 transfers can be corrected until it has had 4,000" with scenarios {
  set_time_limit(120s)
  with_server(() => {
    clerk = open_books()
    cy = owner_of(clerk, "cy")
    _ = load(clerk, [line(january)])
    _ = record(clerk, "claim - ann 1/1 2010-01-01")
    loans = List.filled_by(1_999, at => {
      transfer(
        if at % 2 == 0 { "loan ann bo 1/2 2011-01-01" } else { "return bo ann 1/2 2011-01-01" }
      )
    })

    expect revise(clerk, [], loans).int_at("numbers.1998") == 2_000

    sale = transfer("sale ann cy 1/4 2026-01-16")
    too_many = revise(clerk, [], [sale])
    expect too_many.status() == 409 and too_many.text_at("error") == "too_many_transfers"
    corrected = revise(clerk, [2_000], [sale])
    expect corrected.status() == 201 and corrected.json_at("numbers") == "[2001]"
    expect statement(cy, "cy").json_at("items.0.owned.amount") == "40.000000"
    expect too_many.text_at("message") == "a song can have 2000 transfers in force"

    // Replacing the loans uses up the numbers in one step. slow/many_corrections.py takes them one
    // at a time.
    expect revise(clerk, List.filled_by(1_998, at => 2 + at), loans[..1_998]).status() == 201
    expect revise(clerk, [2_001], [sale]).json_at("numbers") == "[4000]"

    before = clerk.get("/songs/blue/history").body
    used_up = revise(clerk, [4_000], [sale])
    expect used_up.status() == 409 and used_up.text_at("error") == "too_many_transfers"
    expect used_up.text_at("message") == "a song can have 4000 transfers, counting the voided ones"
    expect clerk.get("/songs/blue/history").body == before
    expect revise(clerk, [4_000], []).status() == 201
  })
}

test "when one share is sold to three buyers at once, only one gets it" with scenarios {
  with_server(() => {
    clerk = open_books()
    _ = record(clerk, "claim - ann 1/1 2026-01-01")
    buyers = ["bo", "cy", "agency"]
    statuses = simulate(only: [], () => tasks.map_index(3, at => {
      record(clerk, "sale ann {buyers[at]} 2/3 2026-02-01").status()
    }))

    expect statuses.sorted() == [201, 409, 409]
  })
}
