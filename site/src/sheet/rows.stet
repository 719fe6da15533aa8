// The Estimates sheet's columns, and its row for each page.
import fields
import extra/data_table { Width }
import ../../../share/hours { Estimate }
import ../../../share/japan_time { moment_text }
import ../../../share/roles { Side }
import ../../../src/board { Board, Page }
import ../../../src/pages { Note }
import ../wording
import ../work { finish_of }

// From left to right. The grid knows a column by its name, which is that of its field in `Row`.
pub table Column | heading: Str      | width: Width? | side: Side? {
  page           | "Page"            | 72            | none
  inking         | "Inking (h)"      | 124           | :inking
  backgrounds    | "Backgrounds (h)" | 156           | :backgrounds
  note           | "What's on it"    | none          | none
  place          | "Order"           | 90            | none
  status         | "Status"          | 170           | none
  finish         | "Finished by"     | 210           | none
}

pub fn column_named(field: Str) -> Column {
  Column.from_name(field) else panic("the sheet has no such column")
}

pub fn grid_columns() -> List<data_table.Column> {
  Column.all.map(column => data_table.column(column.name, column.heading, width: column.width))
}

pub data Row {
  page: Int,
  inking: Estimate?,
  backgrounds: Estimate?,  // A marked page sorts and is copied as its stand-in's 0 hours.
  note: Note?,
  place: Int,
  status: Text,

  // The grid would copy a Moment in the reader's time zone, so the column has the text.
  finish: Text,
  finish_at: Moment,
}

pub Row is fields.Fields

// In the order of inking.
pub fn rows_of(board: Board) -> List<Row> {
  var rows = List<Row>()
  for i, page in board.pages {
    rows.push(Row {
      page: page.number,
      inking: page.inking.estimate,
      backgrounds: page.backgrounds.estimate,
      note: if page.note.is_empty() { none } else { page.note },
      place: i + 1,
      status: wording.status(page),
      finish: moment_text(finish_of(page), board.this_year),
      finish_at: finish_of(page),
    })
  }

  rows
}

pub fn Row.estimate(self, side: Side) -> Estimate? {
  if side is :inking { @inking } else { @backgrounds }
}

pub fn page_of(board: Board, row: Row) -> Page? {
  board.pages.first_where(page => page.number == row.page)
}
