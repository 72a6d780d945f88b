// What a deal's revisions exposed, its voiding included, by song and then by revision.
import ./catalog_deals { CatalogDeal, Change }
import ./exposures { Exposure }
import ./state { State }
import ./statements { ShowingKey }

pub data Item { change: Change, exposure: Exposure }

// A page starts at this revision, with the showings that come `after` that one.
pub data Cursor { change: Change, after: ShowingKey? }

pub data Listed { items: List<Item>, next: Cursor? }

// All of a page's revisions share its `limit` and its `budget`, which are as in `exposures.list`.
pub fn list(state: State, deal: CatalogDeal, start: Cursor?, limit: Int, budget: Int) -> Listed {
  changes = (deal.changes + deal.voidings).sorted()
  var items = List<Item>(), spent = 0
  for change in changes {
    if start is some(cursor) and change < cursor.change { continue }
    after = if start?.change == change { start?.after } else { none }
    if items.size >= limit or spent >= budget {
      return Listed { items, next: Cursor { change, after } }
    }

    page =
      exposures.list(state, change.song, change.revision, after, limit - items.size, budget - spent)
    items += page.items.map(exposure => Item { change, exposure })
    if page.last is not none {
      return Listed { items, next: Cursor { change, after: page.last } }
    }

    spent += page.cost
  }

  Listed { items, next: none }
}
