// The order of the Estimates sheet's rows. They're sorted only when a heading is clicked, so that
// no entry moves them under the cursor.
import locale
import extra/data_table { Query }
import extra/data_table/showing { Order, SortKey }
import ./rows { Column, column_named, Row }

pub helper row_order(given: List<Row>) {
  // This says which headings have an arrow.
  pub var query = Query { sort: Column.page.name }

  // The page numbers as the last click left them. Any other pages follow by their numbers.
  var pages: List<Int> = []

  pub live rows = given.sorted_by(row => (@pages.find(row.page) else @pages.size, row.page))

  // A second click on a heading asks for the other direction, and a third for none. But if the rows
  // are no longer in that heading's order, the click just puts them back in it.
  pub fn sort_by(asked: Str) {
    is_same_heading = data_table.read_sorts(asked).all(it => it.field == @query.order("").field)
    if not is_same_heading or @rows.map(row => row.page) == sorted_pages(given, @query) {
      @query.sort = if asked.is_empty() { Column.page.name } else { asked }
    }

    @pages = sorted_pages(given, @query)
  }
}

// Blanks go last in both directions, and rows that tie stay as they were given.
fn sorted_pages(rows: [Row], query: Query) -> List<Int> {
  keys = query.orders("").map(sort => SortKey {
    values: sort_values(rows, column_named(sort.field)),
    is_descending: sort.is_descending,
  })

  Order.by_each(keys, rows.size).positions.map(position => rows[position].page)
}

// A number for each row to be sorted by, or none for a blank.
fn sort_values(rows: [Row], column: Column) -> List<Int?> {
  match column {
    :page => rows.map(row => some(row.page))
    :inking => rows.map(row => row.inking?.units)
    :backgrounds => rows.map(row => row.backgrounds?.units)
    :note => alphabetical_ranks(rows.map(row => row.note else ""))
    :place => rows.map(row => some(row.place))
    :status => alphabetical_ranks(rows.map(row => row.status))
    :finish => rows.map(row => some(row.finish_at.ms()))
  }
}

fn alphabetical_ranks(texts: [Text]) -> List<Int?> {
  ranks = locale.ranks(texts)
  List.filled_by(texts.size, i => if texts[i].is_empty() { none } else { some(ranks[i]) })
}
