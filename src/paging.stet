// What every list has in common.
import json { Json }
import server/http
import server/store

pub type PageSize = Int where 1 <= it <= 500
pub data PageQuery is http.Query { from: Text = "", limit: PageSize = 100 }

// `next` is the `from` of the following page.
pub data Listing<T> { items: List<T>, next: Text? }
pub Listing<T: Json> is Json { writes_null = true }

pub fn listing<T: Owned>(take page: store.Page<T>) -> Listing<T> {
  Listing { items: take page.items, next: take page.next }
}
