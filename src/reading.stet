// Reading a party's statement, a page at a time or added up. Each page is put on record before it's
// used.
import server/http { Request, SignedIn }
import server/rules
import server/saved_state
import ./access
import ./filters { Filter }
import ./ids { Id }
import ./pages
import ./search { Query }
import ./state { database, State }
import ./statements { Item, LineKey }
import ./totals { Total, Totals }

// The following page, if there is one, starts after `next`.
pub data ShownPage { items: List<Item>, next: LineKey? }

pub fn show_page(caller: SignedIn<Text>, request: Request, party: Id, query: Query) -> ShownPage {
  // The page has just the items that `show` put on record for this party, in a change that was
  // saved.
  claim if succeeds {
    any saved_state.Database<State>.change<List<Item>>(_, _) returned items {
      result.items == items and any statements.show(_, viewer, _, _) returned shown {
        shown == items and viewer.party == party
      }
    }
  }

  now = Clock.now()
  found = database.read(request, state => {
    viewer = access.viewer_for(state, party, caller.id, now)
    search.find(state, viewer, query)
  })

  // Access and ownership may have changed since, so both are looked up again. This isn't a
  // `database.write`, which would answer a repeated idempotency key with what was true before.
  items = database.change(rules.caller(caller), (state, tx) => {
    viewer = access.viewer_for(state, party, tx.user_id, tx.now)
    statements.show(edit state, viewer, found.keys, tx.now)
  })

  // The cursor is the key of the last line that was shown, and not of one that was only found. If a
  // transfer has just taken them all away, the next page starts where this one did.
  last = items.last().map(item => item.key()) else query.after
  ShownPage { items, next: if found.has_more { some(last) } else { none } }
}

// A filter can narrow the totals to one line, so each line in them is recorded as shown. That's
// done a page at a time, so that other writers never wait long, and memory holds just one page.
pub fn add_up_pages(
  caller: SignedIn<Text>,
  request: Request,
  party: Id,
  filter: Filter,
) -> List<Total> {
  // It reads this statement from its start, and each page from where the last one ended.
  claim before show_page(_, _, asked_of, asked) {
    asked_of == party
      and asked.filter == filter
      and ((show_page never called and asked.after == ("", ""))
        or (last show_page returned page and page.next == asked.after))
  }

  // It goes on to the end, and adds up just what those pages showed.
  claim if succeeds {
    last show_page returned page
      and page.next is none
      and totals.are_totals_of(result, items_shown())
  }

  var so_far = Totals(), query = Query { filter, after: ("", ""), limit: pages.max_size }
  loop {
    invariant so_far.added == items_shown()

    spec earlier = so_far.added
    page = show_page(caller, request, party, query)
    for done, item in page.items {
      invariant so_far.added == earlier + page.items[..done]

      so_far.add(item)
    }

    query.after = page.next else return so_far.list()
  }
}

spec fn items_shown() -> [Item] { show_page.calls.flat_map(call => call.result?.items else []) }
