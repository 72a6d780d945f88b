// The routes by which owners and their delegates see lines, one by one or added up.
import json { Json }
import time
import server/http { Request, SignedIn }
import server/saved_state
import server/verbs { Verbs }
import ./allowances { body_timeout }
import ./days
import ./filters { Filter }
import ./ids { Id }
import ./pages { Page, Wanted }
import ./reading { ShownPage }
import ./replies { PortionReply }
import ./search { Query }
import ./state { State }
import ./statements { Item }
import ./territories { Territory }
import ./totals { Total }

// They're POSTs because they save a record of what they show.
pub fn add_routes(edit router: http.Router<Text>) {
  router.with(http.Options { cpu: 2s, body_timeout }, group => {
    group.write("POST /parties/:party/statement", show_statement)
  })

  // A statement may have any number of pages, so these limits are as high as they go. The request
  // may use 40 times `cpu` in all, and other requests run between its pages. Once its client has
  // gone, no more lines are recorded as shown.
  options = http.Options { cpu: 60s, time_limit: 24h, cancel_on_disconnect: true, body_timeout }
  router.with(options, group => group.write("POST /parties/:party/totals", show_totals))
}

data ItemReply is Json {
  song: Text,
  title: Text,
  line: Text,
  territory: Territory,
  first_day: time.Date,
  last_day: time.Date,
  currency: Text,
  owned: PortionReply?,
  administered: PortionReply?,
}

fn show_statement(
  caller: SignedIn<Text>,
  request: Request,
  party: Id,
  wanted: Wanted,
  filter: Filter,
) -> Page<ItemReply> {
  // The reply has just the items that `show` put on record for this party, in a change that was
  // saved.
  claim if succeeds {
    any saved_state.Database<State>.change<List<Item>>(_, _) returned items {
      result.items == items.map(item => to_reply(item))
        and any statements.show(_, viewer, _, _) returned shown {
          shown == items and viewer.party == party
        }
    }
  }

  (song, line) = wanted.from.cut('~')
  query = Query { filter, after: (song, line else ""), limit: wanted.limit }
  ShownPage { items, next } =
    allowances.run(caller, party, () => reading.show_page(caller, request, party, query))
  Page { items: items.map(item => to_reply(item)), next: next.map(key => "{key.0}~{key.1}") }
}

// The amounts are strings, since many JSON readers would round a number that long.
data TotalReply { currency: Text, lines: Int, owned: Text, administered: Text }
data TotalsReply is Json { totals: List<TotalReply> }

fn show_totals(caller: SignedIn<Text>, request: Request, party: Id, filter: Filter) -> TotalsReply {
  claim if succeeds {
    any reading.add_up_pages(_, _, asked_of, asked) returned found {
      asked_of == party
        and asked == filter
        and result.totals == found.map(total => to_total_reply(total))
    }
  }

  found = allowances.run_totals(caller, party, () => {
    reading.add_up_pages(caller, request, party, filter)
  })

  TotalsReply { totals: found.map(total => to_total_reply(total)) }
}

fn to_total_reply(total: Total) -> TotalReply {
  Total { currency, lines, owned, administered } = total
  TotalReply { currency, lines, owned: "{owned}", administered: "{administered}" }
}

fn to_reply(item: Item) -> ItemReply {
  Item { song, title, line, territory, period, currency, view } = item
  ItemReply {
    song,
    title,
    line,
    territory,
    first_day: days.date_of(period.first),
    last_day: days.date_of(period.last),
    currency,
    owned: replies.of_portion(view.owned),
    administered: replies.of_portion(view.administered),
  }
}
