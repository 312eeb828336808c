// Long lists are sent a page at a time.
import server/http

pub type PageSize = Int where 1 <= it <= 10_000

pub data Paging is http.Query { offset: Size = 0, limit: PageSize = 1000 }

pub fn Paging.page_of<T>(self, items: [T]) -> [T] {
  if @offset < items.size { items[@offset..].first_items(@limit) } else { items[..0] }
}
