// Every list is sent in pages. A page's `next` is the `from` for the following one.

import json { Json }
import server/http
import server/store

pub type PageSize = Int where 1 <= it <= 500

// The query of a list that has no filter. One that does has this as a `Flat` field.
pub data Paging is http.Query { from: Text = "", limit: PageSize = 100 }

pub data Page<T> { items: List<T>, next: Text? }
pub Page<T: Json> is Json { writes_null = true }

pub fn Page.new<T: Owned>(take page: store.Page<T>) -> Page<T> {
  Page { items: page.items, next: page.next }
}
