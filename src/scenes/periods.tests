// Which period a line counts in, by a filter's dates and by a scope's.
import json
import random
import server/scenarios
import /src/main { with_server }
import ./support/books { open_year }
import ./support/people { Person, appoint, manager_for, manager_of, owner_of }
import ./support/replies { each_item, entries }
import ./support/requests { date_at, dates, line, load, revise, statement, totals, transfer }

test "a line that runs into the next quarter counts in that one, whole" with scenarios {
  with_server(() => {
    ann = owner_of(open_year(), "ann")
    expect entries(totals(ann, "ann", dates("01-01", "12-31"))) == ["USD 3 105.000000 0.000000"]
    expect entries(totals(ann, "ann", dates("01-01", "03-31"))) == ["USD 2 70.000000 0.000000"]
    expect entries(totals(ann, "ann", dates("04-01", "06-30"))) == ["USD 1 35.000000 0.000000"]

    second = statement(ann, "ann", dates("04-01", "06-30"))
    expect each_item(second, "line") == "w"
      and second.json_at("items.0.owned.amount") == "35.000000"
    expect each_item(second, "first_day") == "2026-03-30"
    expect each_item(second, "last_day") == "2026-04-05"
    expect each_item(statement(ann, "ann", dates("03-30", "04-04")), "line") == "m"
  })
}

test "a delegate's scope takes only the lines that lie wholly within it, whatever the filter"
    with scenarios {
  with_server(() => {
    (ann, second_quarter) = (owner_of(open_year(), "ann"), dates("04-01", "06-30"))
    max = manager_of(ann, "max", second_quarter)
    for filter in [`{}`, second_quarter] {
      expect totals(max, "ann", filter).body == `{"totals":[]}`
    }

    appoint(ann, max, manager_for(dates("03-01", "06-30")))
    expect entries(totals(max, "ann", second_quarter)) == ["USD 1 35.000000 0.000000"]
  })
}

// The number of lines and the owned amount, in millionths, from one day to another.
fn period_totals(person: Person, first: Int, last: Int) -> (Int, Int) {
  filter = json.object().put("first_day", date_at(first)).put("last_day", date_at(last))
  reply = totals(person, "ann", filter.finish())
  if entries(reply).is_empty() { return (0, 0) }
  owned = reply.text_at("totals.0.owned").replace(".", "").to_int() else panic("not an amount")
  (reply.int_at("totals.0.lines"), owned)
}

test "however a year is divided, its periods' totals add up to its own" (seed: u64) with scenarios {
  set_time_limit(120s)
  with_server(() => {
    var rng = random.new(seed)
    clerk = open_year()
    lines = List.filled_by(30, at => {
      first = rng.below(425) - 30
      last = first + rng.below([1, 40, 400][at % 3])
      line("x{at} US {date_at(first)} {date_at(last)} {rng.below(1_000) - 100}", "a")
    })

    expect load(clerk, lines).status() == 200
    expect revise(clerk, [], [transfer("sale ann bob 1/3 {date_at(rng.below(365))}")], "a").status()
      == 201
    ann = owner_of(clerk, "ann")
    max = manager_of(ann, "max", dates("02-10", "11-20"))

    starts =
      Set.of([0, 365] + List.filled_by(1 + rng.below(12), _ => rng.below(365))).keys().sorted()
    for person in [ann, max] {
      periods =
        List.filled_by(starts.size - 1, at => period_totals(person, starts[at], starts[at + 1] - 1))
      expect (periods.sum(period => period.0), periods.sum(period => period.1))
        == period_totals(person, 0, 364)
    }
  })
}
