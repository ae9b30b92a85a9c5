// What a table asks the server for, and the page of rows that it gets back.
//
// extra/data_table has all of this, but importing it would load its views into the server, along
// with their opt-out `markup.attribute_text`. paging.tests checks that the two agree.
import extra/data_table/showing { PageNumber, PageSize }

const usual_page_size = 25
const max_page_size = 1_000

// These come from an address, so they may be anything. `sort` is written as in "author,-speed".
pub data PageRequest { sort: Text = "", page: Int = 1, page_size: Int = usual_page_size }

// The answer to `request`: one page of rows, out of `total`.
pub data Page<T: Owned> { rows: List<T>, total: Int, request: PageRequest }

pub data Sort { field: Text, is_descending: Bool }

// The first decides, and each later one settles ties. A field counts only the first time it comes.
pub fn PageRequest.sorts(self) -> List<Sort> {
  var found = Map<Text, Sort>()
  for written in @sort.split(',') {
    field = written.strip_prefix("-") else written
    if field.is_empty() or found.has(field) { continue }
    found[field] = Sort { field, is_descending: field != written }
  }

  found.values()
}

// A page that's past the end gives the last one, and what can't be a page's number gives the first.
pub fn PageRequest.cut_from<T>(self, rows: [T]) -> [T] {
  size = min(PageSize.of(@page_size) else usual_page_size, max_page_size)
  number = min(PageNumber.of(@page) else 1, showing.count_pages(rows.size, size))
  (start, end) = showing.page_bounds(rows.size, number, size)
  rows[start..end]
}
