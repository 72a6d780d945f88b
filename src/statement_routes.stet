// The one route by which owners and their delegates see lines.
import json { Json }
import time
import server/http { Request, SignedIn }
import server/rules
import server/saved_state
import server/verbs { Verbs }
import ./access
import ./days
import ./grants { Scope }
import ./ids { Id }
import ./pages { Page, Wanted }
import ./replies { PortionReply }
import ./search { Query }
import ./state { database, State }
import ./statements { Item, LineKey }
import ./territories { Territory }

// It's a POST because it saves a record of what it shows.
pub fn add_routes(edit router: http.Router<Text>) {
  router.with(http.Options { cpu: 2s }, group => {
    group.write("POST /parties/:party/statement", show_statement)
  })
}

data ItemReply is Json {
  song: Text,
  title: Text,
  line: Text,
  territory: Territory,
  first_day: time.Date,
  last_day: time.Date,
  currency: Text,
  owned: PortionReply?,
  administered: PortionReply?,
}

fn show_statement(
  caller: SignedIn<Text>,
  request: Request,
  party: Id,
  wanted: Wanted,
  filter: Scope,
) -> Page<ItemReply> {
  // The reply has just the items that `show` put on record for this party, in a change that was
  // saved.
  claim if succeeds {
    any saved_state.Database<State>.change<List<Item>>(_, _) returned items {
      result.items == items.map(item => to_reply(item))
        and any statements.show(_, viewer, _, _) returned shown {
          shown == items and viewer.party == party
        }
    }
  }

  (song, line) = wanted.from.cut('~')
  query = Query { filter, after: (song, line else ""), limit: wanted.limit }
  ShownPage { items, next } = show_page(caller, request, party, query)
  Page { items: items.map(item => to_reply(item)), next: next.map(key => "{key.0}~{key.1}") }
}

// The following page, if there is one, starts after `next`.
data ShownPage { items: List<Item>, next: LineKey? }

fn show_page(caller: SignedIn<Text>, request: Request, party: Id, query: Query) -> ShownPage {
  now = Clock.now()
  found = database.read(request, state => {
    viewer = access.viewer_for(state, party, caller.id, now)
    search.find(state, viewer, query)
  })

  // Access and ownership may have changed since, so both are looked up again. This isn't a
  // `database.write`, which would answer a repeated idempotency key with what was true before.
  items = database.change(rules.caller(caller), (state, tx) => {
    viewer = access.viewer_for(state, party, tx.user_id, tx.now)
    statements.show(edit state, viewer, found.keys, tx.now)
  })

  // The cursor is the key of the last line that was shown, and not of one that was only found. If a
  // transfer has just taken them all away, the next page starts where this one did.
  last = items.last().map(item => item.key()) else query.after
  ShownPage { items, next: if found.has_more { some(last) } else { none } }
}

fn to_reply(item: Item) -> ItemReply {
  Item { song, title, line, territory, period, currency, view } = item
  ItemReply {
    song,
    title,
    line,
    territory,
    first_day: days.date_of(period.first),
    last_day: days.date_of(period.last),
    currency,
    owned: replies.of_portion(view.owned),
    administered: replies.of_portion(view.administered),
  }
}
