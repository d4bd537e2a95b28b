// How a long list is read a page at a time.
import server/http

type PageSize = Int where 1 <= it <= 1_000
pub data PageQuery is http.Query { skip: Size = 0, limit: PageSize = 100 }

// Returns up to `limit` of the items, leaving out the first `skip`.
pub fn page_of<T>(items: [T], skip: Size, limit: Size) -> [T] {
  items[min(skip, items.size)..].first_items(limit)
}
