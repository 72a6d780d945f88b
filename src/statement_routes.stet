// The routes by which owners and their delegates see lines, one by one or added up.
import error
import json { Json }
import time
import server/http { Request, SignedIn }
import server/rules
import server/saved_state
import server/slots
import server/verbs { Verbs }
import ./access
import ./allowances
import ./days
import ./filters { Filter }
import ./ids { Id }
import ./pages { Page, Wanted }
import ./replies { PortionReply }
import ./search { Query }
import ./state { database, State }
import ./statements { Item, LineKey }
import ./territories { Territory }
import ./totals { Total, Totals }

// Without this, someone could keep their party's allowance after being removed, by sending slowly.
const body_timeout = 60s

// They're POSTs because they save a record of what they show.
pub fn add_routes(edit router: http.Router<Text>) {
  router.with(http.Options { cpu: 2s, body_timeout }, group => {
    group.write("POST /parties/:party/statement", show_statement)
  })

  // A statement may have any number of pages, so these limits are as high as they go. The request
  // may use 40 times `cpu` in all, and other requests run between its pages. Once its client has
  // gone, no more lines are recorded as shown.
  options = http.Options { cpu: 60s, time_limit: 24h, cancel_on_disconnect: true, body_timeout }
  router.with(options, group => group.write("POST /parties/:party/totals", show_totals))
}

data ItemReply is Json {
  song: Text,
  title: Text,
  line: Text,
  territory: Territory,
  first_day: time.Date,
  last_day: time.Date,
  currency: Text,
  owned: PortionReply?,
  administered: PortionReply?,
}

fn show_statement(
  caller: SignedIn<Text>,
  request: Request,
  party: Id,
  wanted: Wanted,
  filter: Filter,
) -> Page<ItemReply> {
  // The reply has just the items that `show` put on record for this party, in a change that was
  // saved.
  claim if succeeds {
    any saved_state.Database<State>.change<List<Item>>(_, _) returned items {
      result.items == items.map(item => to_reply(item))
        and any statements.show(_, viewer, _, _) returned shown {
          shown == items and viewer.party == party
        }
    }
  }

  (song, line) = wanted.from.cut('~')
  query = Query { filter, after: (song, line else ""), limit: wanted.limit }
  ShownPage { items, next } =
    allowances.run(caller, party, () => show_page(caller, request, party, query))
  Page { items: items.map(item => to_reply(item)), next: next.map(key => "{key.0}~{key.1}") }
}

// The amounts are strings, since many JSON readers would round a number that long.
data TotalReply { currency: Text, lines: Int, owned: Text, administered: Text }
data TotalsReply is Json { totals: List<TotalReply> }

// Each request for totals holds memory while it runs, so the rest of a party's wait their turn.
const totals_at_once = 4

fn show_totals(caller: SignedIn<Text>, request: Request, party: Id, filter: Filter) -> TotalsReply {
  claim if succeeds {
    any add_up_pages(_, _, asked_of, asked) returned found {
      asked_of == party
        and asked == filter
        and result.totals == found.map(total => to_total_reply(total))
    }
  }

  found = allowances.run(caller, party, () => {
    slots.run_when_free("totals of {party}", () => totals_at_once, forever, () => {
      add_up_pages(caller, request, party, filter)
    }) else fail error.new(503, code: "unavailable")
  })

  TotalsReply { totals: found.map(total => to_total_reply(total)) }
}

// A filter can narrow the totals to one line, so each line in them is recorded as shown. That's
// done a page at a time, so that other writers never wait long, and memory holds just one page.
fn add_up_pages(
  caller: SignedIn<Text>,
  request: Request,
  party: Id,
  filter: Filter,
) -> List<Total> {
  // It reads this statement from its start, and each page from where the last one ended.
  claim before show_page(_, _, asked_of, asked) {
    asked_of == party
      and asked.filter == filter
      and ((show_page never called and asked.after == ("", ""))
        or (last show_page returned page and page.next == asked.after))
  }

  // It goes on to the end, and adds up just what those pages showed.
  claim if succeeds {
    last show_page returned page
      and page.next is none
      and totals.are_totals_of(result, items_shown())
  }

  var so_far = Totals(), query = Query { filter, after: ("", ""), limit: pages.max_size }
  loop {
    invariant so_far.added == items_shown()

    spec earlier = so_far.added
    page = show_page(caller, request, party, query)
    for done, item in page.items {
      invariant so_far.added == earlier + page.items[..done]

      so_far.add(item)
    }

    query.after = page.next else return so_far.list()
  }
}

spec fn items_shown() -> [Item] { show_page.calls.flat_map(call => call.result?.items else []) }

fn to_total_reply(total: Total) -> TotalReply {
  Total { currency, lines, owned, administered } = total
  TotalReply { currency, lines, owned: "{owned}", administered: "{administered}" }
}

// The following page, if there is one, starts after `next`.
data ShownPage { items: List<Item>, next: LineKey? }

fn show_page(caller: SignedIn<Text>, request: Request, party: Id, query: Query) -> ShownPage {
  // The page has just the items that `show` put on record for this party, in a change that was
  // saved.
  claim if succeeds {
    any saved_state.Database<State>.change<List<Item>>(_, _) returned items {
      result.items == items and any statements.show(_, viewer, _, _) returned shown {
        shown == items and viewer.party == party
      }
    }
  }

  now = Clock.now()
  found = database.read(request, state => {
    viewer = access.viewer_for(state, party, caller.id, now)
    search.find(state, viewer, query)
  })

  // Access and ownership may have changed since, so both are looked up again. This isn't a
  // `database.write`, which would answer a repeated idempotency key with what was true before.
  items = database.change(rules.caller(caller), (state, tx) => {
    viewer = access.viewer_for(state, party, tx.user_id, tx.now)
    statements.show(edit state, viewer, found.keys, tx.now)
  })

  // The cursor is the key of the last line that was shown, and not of one that was only found. If a
  // transfer has just taken them all away, the next page starts where this one did.
  last = items.last().map(item => item.key()) else query.after
  ShownPage { items, next: if found.has_more { some(last) } else { none } }
}

fn to_reply(item: Item) -> ItemReply {
  Item { song, title, line, territory, period, currency, view } = item
  ItemReply {
    song,
    title,
    line,
    territory,
    first_day: days.date_of(period.first),
    last_day: days.date_of(period.last),
    currency,
    owned: replies.of_portion(view.owned),
    administered: replies.of_portion(view.administered),
  }
}
