// How many requests one party's people may have open.
import json
import random
import tasks
import server/scenarios { Call, set_disk_fault, wait }
import /src/main { with_server }
import ./support/books { books_with_lines }
import ./support/people { appoint, auditor_for, manager, manager_of, owner_of, sign_up }
import ./support/replies { each_item, outcome }
import ./support/requests { date_at, line, record, statement }

// How many requests for a party's statement and totals may be open at once, by README.md.
const allowance = 40

// A line for each of the year's first days, which is named for its day.
fn daily_lines(count: Int) -> List<Text> {
  List.filled_by(count, day => line("{day} US {date_at(day)} {date_at(day)} 1"))
}

fn just_day(day: Int) -> Text {
  json.object().put("first_day", date_at(day)).put("last_day", date_at(day)).finish()
}

// Each request that records a line stays open until all have been sent.
fn send_at_once(calls: [Call]) -> List<Int> {
  set_disk_fault(:slow(2s))
  statuses = tasks.map_index(calls.size, at => calls[at].send().status())
  set_disk_fault(:ok)
  statuses
}

test "a crowd of any kind gets just its party's allowance, and everyone else is served" (seed: u64)
    with scenarios {
  set_time_limit(120s)
  with_server(() => {
    var rng = random.new(seed)
    size = allowance + 1 + rng.below(20)
    clerk = books_with_lines(daily_lines(size))
    (ann, bo) = (owner_of(clerk, "ann"), owner_of(clerk, "bo"))
    people = [ann] + List.filled_by(rng.below(4), at => manager_of(ann, "max{at}"))

    (removed, expired) = (manager_of(ann, "removed"), sign_up("expired"))
    _ = ann.client.delete("/parties/ann/people/{removed.id}")
    appoint(ann, expired, auditor_for(1m))
    wait(1m)

    // The strangers come first, and their requests are slow to arrive.
    paths = ["ann/statement", "ann/totals", "%61nn/statement?limit=1", "ann/%74otals"]
    strangers = [bo.client, removed.client, expired.client, clerk]
    var calls = List.filled_by(size, _ => {
      stranger = strangers[rng.below(4)].with_slow_body(1s)
      stranger.new_request("POST", "/parties/{paths[rng.below(4)]}", `{}`)
    })

    for day in 0..size {
      client = people[rng.below(people.size)].client
      calls.push(client.new_request("POST", "/parties/{paths[rng.below(4)]}", just_day(day)))
    }

    for route in ["statement", "totals"] {
      calls.push(bo.client.new_request("POST", "/parties/bo/{route}", `{}`))
    }

    for _ in 0..size {
      calls.push(clerk.new_request("PUT", "/parties/cy", `{"name":"Cy"}`))
    }

    calls.push(ann.client.new_request("GET", "/parties/ann/people", ""))

    statuses = send_at_once(calls)
    own = statuses[size..2 * size]
    expect statuses[..size].all(status => status == 404)
    expect own.sorted() == List.filled(allowance, 200) + List.filled(size - allowance, 429)
    expect statuses[2 * size..].all(status => status == 200)

    // A request that was refused recorded nothing, and the allowance is free again.
    sale = record(clerk, "sale ann bo 1/2 2026-01-01")
    served = List.filled_by(size, day => day).filter(day => own[day] == 200)
    expect each_item(sale, "line", "exposures.items") == served.map(day => "{day}").join(" ")
    expect send_at_once(calls[size..size + allowance]) == List.filled(allowance, 200)
  })
}

test "a crowd that's given access while its requests arrive gets no more" with scenarios {
  with_server(() => {
    size = allowance + 5
    (ann, max) = (owner_of(books_with_lines(daily_lines(size)), "ann"), sign_up("max"))
    slow = max.client.with_slow_body(10s)
    route = each("statement", "totals")
    var calls =
      List.filled_by(size, day => slow.new_request("POST", "/parties/ann/{route}", just_day(day)))
    calls.push(ann.client.new_request("PUT", "/parties/ann/delegates/{max.id}", manager))
    expect send_at_once(calls).sorted() == List.filled(allowance, 200) + [204] + List.filled(5, 429)
  })
}

test "a manager who was removed can't keep the allowance by sending slowly" with scenarios {
  with_server(() => {
    ann = owner_of(books_with_lines(), "ann")
    max = manager_of(ann, "max")
    slow = max.client.with_slow_body(5m).with_timeout(10m)
    statuses = tasks.map_index(allowance + 1, at => {
      if at < allowance {
        return slow.post("/parties/ann/totals", just_day(at)).status()
      }

      wait(1s)
      expect outcome(statement(ann, "ann")) == "429 too_many"
      expect ann.client.delete("/parties/ann/people/{max.id}").status() == 204
      wait(1m)
      statement(ann, "ann").status()
    })

    expect statuses == List.filled(allowance, 408) + [200]
  })
}
