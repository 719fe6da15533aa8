// Every page's estimates and note, as a sheet to type in. Each person edits only their own columns.
import browser
import fields
import extra/data_table
import extra/data_table/clipboard_text
import extra/data_table/grid
import ../../share/hours { Estimate }
import ../../share/japan_time { moment_text }
import ../../share/roles { Role, Side }
import ../../src/board { Board, Page }
import ../../src/pages { EstimateChange, Note, NoteChange }
import ./layout { Field }
import ./steady { Steady }
import ./wording
import ./work { blank_count, work_of }

pub data Row {
  page: Int,
  inking: Estimate?,
  backgrounds: Estimate?,
  note: Note?,
  place: Int,
  status: Text,

  // The grid would copy a Moment in the reader's time zone, so the column has the text.
  finish: Text,
  finish_at: Moment,
}

pub Row is fields.Fields

fn rows_of(board: Board) -> List<Row> {
  var rows = List<Row>()
  for i, page in board.pages {
    rows.push(Row {
      page: page.number,
      inking: page.inking.estimate,
      backgrounds: page.backgrounds.estimate,
      note: if page.note.is_empty() { none } else { page.note },
      place: i + 1,
      status: wording.status(page),
      finish: moment_text(page.backgrounds.period.to, board.this_year),
      finish_at: page.backgrounds.period.to,
    })
  }

  rows
}

fn Row.estimate(self, side: Side) -> Estimate? {
  if side is :inking { @inking } else { @backgrounds }
}

fn page_of(board: Board, row: Row) -> Page? {
  board.pages.first_where(page => page.number == row.page)
}

fn can_edit(board: Board, row: Row, field: Str) -> Bool {
  if field == "note" { return board.my_role.may(:edit_chapter) }
  side = Side.from_name(field) else return false
  page = page_of(board, row) else return false
  board.my_role.may(side.action) and work.can_estimate(page, side)
}

// The board as it will be once these entries are saved. The sheet is drawn from this, so that a
// second entry in a cell starts from the first.
fn with_entries(board: Board, estimates: [EstimateChange], notes: [NoteChange]) -> Board {
  var entered = copy board
  for edit page in entered.pages {
    if estimates.last_where(it => it.page == page.number) is some(change) {
      edit own = if board.my_role.side() == :inking { page.inking } else { page.backgrounds }
      own.estimate = change.now
    }

    if notes.last_where(it => it.page == page.number) is some(change) { page.note = change.now }
  }

  entered
}

// These calls aren't awaited, so each is pending at once. They're sent in the order that they're
// made.
fn save(id: Text, role: Role, edits: [grid.Edit<Row>]) {
  if role.side() is some(side) {
    changes = edits.filter(it => it.fields.has(side.name)).map(it => EstimateChange {
      page: it.before.page,
      was: it.before.estimate(side),
      now: it.after.estimate(side),
    })

    if not changes.is_empty() { Server.pages.estimate(id, side, changes) }
  }

  notes = edits.filter(it => it.fields.has("note")).map(it => NoteChange {
    page: it.before.page,
    was: it.before.note else "",
    now: it.after.note else "",
  })

  if not notes.is_empty() { Server.pages.describe(id, notes) }
}

pub view Estimates(id: Text, board: Board) {
  live entered = with_entries(
    board,
    Server.pages.estimate.pending.filter(it => it.args.id == id).flat_map(it => it.args.changes),
    Server.pages.describe.pending.filter(it => it.args.id == id).flat_map(it => it.args.changes),
  )
  live columns = [
    data_table.column("page", "Page", width: 72),
    data_table.column("inking", "Inking (h)", width: 124),
    data_table.column("backgrounds", "Backgrounds (h)", width: 156),
    data_table.column("note", "What's on it"),
    data_table.column("place", "Order", width: 90),
    data_table.column("status", "Status", width: 170),
    data_table.column("finish", "Finished by", width: 210),
  ]
  live rows = rows_of(@entered)
  live order = row_order(@rows, @columns)

  // A table that has a `server_total` leaves its rows in the order that it's given them.
  live table = data_table.table(
    @order.rows,
    row => "{row.page}",
    @columns,
    @order.query,
    is_paged: false,
    server_total: @rows.size,
    server_sorts: @columns.size,
    on.query: @order.sort_by(value.sort),
  )
  live cursor = grid.cursor(
    @table,
    can_edit: (row, field) => can_edit(board, row, field),
    on.edit: save(id, board.my_role, value),
  )

  // The grid keeps its keys to itself, so this has to hear them first.
  fn watch_for_copy(box: HTMLElement) {
    box.on_keydown(event => if is_copy(event) { copy_times() }, capture: true)
  }

  // Lets the grid make its copy, and then replaces that if it has times in quotation marks.
  action copy_times() {
    overlap if running

    _ = await Window.next_frame()
    block = @cursor.block else return
    chosen = @columns[block.left..=block.right]
    if chosen.last()?.field != "finish" { return }
    texts = @order.rows[block.top..=block.bottom].map(row => @table.cell_texts(row, chosen))
    if unquoted(texts) is some(text) { _ = await Clipboard.write(text) }
  }

  <section class="stack">
    <div class="row">
      <p class="muted">{instructions(board.my_role)}</p>
      if board.my_role.side() is some(side) and blank_count(board, side) > 0 {
        <FillForm id={id} side={side} blanks={blank_count(board, side)}/>
      }
    </div>
    <Steady cursor={@cursor}>
      <grid.Grid
        table={@table}
        cursor={@cursor}
        label="Estimates"
        class="pin-first estimates"
        on.mount={watch_for_copy(element)}
      >
        view cell(row, field) {
          if Side.from_name(field) is some(side) and page_of(@entered, row) is some(page) {
            <EstimateCell page={page} side={side} is_editable={can_edit(board, row, field)}/>
          } else if field == "finish" {
            <span class.danger={row.finish_at > board.outlook.deadline}>{row.finish}</span>
          } else {
            "{@table.cell_text(row, field)}"
          }
        }
      </grid.Grid>
    </Steady>
  </section>
}

// Sorts the rows only when a heading is clicked, so that no entry moves them under the cursor.
helper row_order(given: List<Row>, columns: [data_table.Column]) {
  var sort = "page"

  // The page numbers as that click left them. Any other pages follow by their numbers.
  var pages: List<Int> = []

  pub live query = data_table.Query { sort: @sort }
  pub live rows = given.sorted_by(row => (@pages.find(row.page) else @pages.size, row.page))

  // "Finished by" goes by time, and not by its text.
  live sorter = data_table.table(
    given,
    row => "{row.page}",
    columns + [data_table.column("finish_at", "")],
    data_table.Query { sort: @sort.replace("finish", "finish_at") },
    is_paged: false,
  )

  live sorted_pages = @sorter.matching_rows().map(row => row.page)

  // A second click on a heading asks for the other direction, and a third for none. But if the rows
  // are no longer in that heading's order, the click just puts them back in it.
  pub fn sort_by(asked: Str) {
    is_same_heading = data_table.read_sorts(asked).all(it => it.field == @query.order("").field)
    if not is_same_heading or @rows.map(row => row.page) == @sorted_pages {
      @sort = if asked.is_empty() { "page" } else { asked }
    }

    @pages = @sorted_pages
  }
}

// Ctrl+C on the cells, and not in a heading or a cell's field.
fn is_copy(event: KeyboardEvent) -> Bool {
  is_on_cells = event.target?.as<Element>()?.role == "grid"
  is_on_cells and (event.ctrl_key or event.meta_key) and event.key is "c" | "C"
}

// The grid puts every copied cell in quotation marks if one has a comma, as a time does. This gives
// rows that end in a time without them, unless another cell needs them too, as a note might.
fn unquoted(rows: [List<Text>]) -> Text? {
  without_times = rows.map(row => row[..row.size - 1] + ["time"])
  if clipboard_text.write(without_times).has('"') { return none }
  rows.map(row => row.join("\t")).join("\n")
}

table instructions(role: Role) -> Str {
  :artist    => "Double-click a cell to enter your inking hours or a note. You can also type over it, or paste from a spreadsheet."
  :assistant => "Double-click a shaded cell, or type over it, to say how many hours the whole team needs for that page."
  :editor    => "The artist and the assistants each keep their own estimates."
}

view EstimateCell(page: Page, side: Side, is_editable: Bool) {
  live own = work_of(page, side)

  <span
    class="estimate estimate-{side.name}"
    class.editable={is_editable}
    class.muted={@own.estimate is none}
  >
    if not work.has_work(page, side) {
      "No backgrounds"
    } else if @own.estimate is some(estimate) {
      {wording.hours(estimate)}
    } else if @own.progress is :done {
      "None"
    } else {
      {wording.planned_hours(@own)}
    }
  </span>
}

view FillForm(id: Text, side: Side, blanks: Int) {
  <form class="inline-form end" on.submit={await Server.pages.fill_blanks(id, side, form)}>
    <Field
      label="Hours for each blank page"
      name="hours"
      inputmode="decimal"
      required
      autocomplete="off"
    />
    <button>"Fill {blanks.with_noun("blank", "blanks")}"</button>
  </form>
}
