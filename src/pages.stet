// The form that every long list takes.
import json { Json }
import server/http
import server/store

pub const max_size = 200

pub type PageSize = Int where 1 <= it <= max_size

// `from` is the previous page's `next`.
pub data Wanted { from: Text = "", limit: PageSize = 100 }
pub Wanted is http.Query

pub data Page<T> { items: List<T>, next: Text? }
pub Page<T: Json> is Json { writes_null = true }

pub fn of<T: Owned>(take page: store.Page<T>) -> Page<T> {
  Page { items: page.items, next: page.next }
}
