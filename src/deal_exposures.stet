// What a deal's revisions exposed, its voiding included, by song and then by revision.
import ./deals { Deal }
import ./exposures { Exposure }
import ./history { SongRevision }
import ./state { State }
import ./statements { ShowingKey }

pub data Item { change: SongRevision, exposure: Exposure }

// A page starts at this revision, with the showings that come `after` that one.
pub data Cursor { change: SongRevision, after: ShowingKey? }

pub data Listed { items: List<Item>, next: Cursor? }

spec fn is_exposed(state: State, deal: Deal, change: SongRevision, key: ShowingKey) -> Bool {
  (deal.changes.has(change) or deal.voidings.has(change))
    and exposures.is_exposed(state, change.song, key, change.revision)
}

spec fn is_right(item: Item, state: State, deal: Deal) -> Bool {
  (deal.changes.has(item.change) or deal.voidings.has(item.change))
    and exposures.is_right(item.exposure, state, item.change.song, item.change.revision)
}

spec fn lists(items: [Item], change: SongRevision, key: ShowingKey) -> Bool {
  any item in items { item.change == change and item.exposure.key == key }
}

// Whether a page that starts at the cursor is yet to reach that showing.
spec fn is_ahead(change: SongRevision, key: ShowingKey, start: Cursor?) -> Bool {
  cursor = start else return true
  cursor.change < change or (cursor.change == change and exposures.is_after(key, cursor.after))
}

// All of a page's revisions share its `limit` and its `budget`, which are as in `exposures.list`.
pub fn list(state: State, deal: Deal, start: Cursor?, limit: Int, budget: Int) -> Listed {
  claim if succeeds {
    every item in result.items { is_right(item, state, deal) }
  }

  // No showing is skipped, from where this page starts to where the next one does.
  claim if succeeds and state.is_valid() {
    every change: SongRevision, key: ShowingKey {
      if is_exposed(state, deal, change, key) and is_ahead(change, key, start) {
        lists(result.items, change, key)
          or (result.next is not none and is_ahead(change, key, result.next))
      }
    }
  }

  changes = (deal.changes + deal.voidings).sorted()
  var items = List<Item>(), spent = 0
  for done, change in changes {
    invariant if state.is_valid() {
      every passed in changes[..done] {
        every key: ShowingKey {
          if is_exposed(state, deal, passed, key) and is_ahead(passed, key, start) {
            lists(items, passed, key)
          }
        }
      }
    }

    if start is some(cursor) and change < cursor.change { continue }
    after = if start?.change == change { start?.after } else { none }
    if items.size >= limit or spent >= budget {
      return Listed { items, next: Cursor { change, after } }
    }

    page =
      exposures.list(state, change.song, change.revision, after, limit - items.size, budget - spent)
    items += page.items.map(exposure => Item { change, exposure })
    if page.last is not none {
      return Listed { items, next: Cursor { change, after: page.last } }
    }

    spent += page.cost
  }

  Listed { items, next: none }
}
