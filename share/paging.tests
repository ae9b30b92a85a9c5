import extra/data_table

test "a page is cut just as the table expects" {
  rows = List.filled_by(each(0, 1, 25, 26, 2_500), i => i)
  page = each(-1, 0, 1, 2, 3, 100, 0xff_ffff, 0x100_0000, Int.max_value())
  page_size = each(-1, 0, 1, 25, 1_000, 1_001, 0xffff_ffff, 0x1_0000_0000, Int.max_value())
  expect PageRequest { page, page_size }.cut_from(rows)
    == data_table.Query { page, page_size }.page_of(rows).rows
}

expect PageRequest {}.page_size == data_table.Query {}.page_size

table Scrap | text: Str {
  speed     | "speed"
  author    | "author"
  minus     | "-"
  comma     | ","
  space     | " "
}

test "an order is read just as the table reads it" (scraps: List<Scrap>) {
  sort = scraps.map(it => it.text).join("")
  expect PageRequest { sort }.sorts().map(it => (it.field, it.is_descending))
    == data_table.read_sorts(sort).map(it => (it.field, it.is_descending))
}
