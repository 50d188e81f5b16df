// How long lists are asked for and sent.
import json { Json }
import server/http
import server/store

pub type PageSize = Int where 1 <= it <= 100

pub data Wanted is http.Query { from: Text = "", limit: PageSize = 50 }

// `next` is the `from` of the following page, or null on the last one.
pub data Page<T> { items: List<T>, next: Text? }
pub Page<T: Json + Owned> is Json { writes_null = true }

pub fn Page.of<T: Owned>(take page: store.Page<T>) -> Page<T> {
  Page { items: take page.items, next: page.next }
}
