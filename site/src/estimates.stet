// Every page's estimates and note, as a sheet to type in. Each person edits only their own columns.
import browser  // so that `element` is an HTMLElement
import extra/data_table
import extra/data_table/grid
import ../../share/roles { Role, Side }
import ../../src/board { Board, Page }
import ../../src/pages
import ./layout { Field }
import ./sheet/copying { plain_copier }
import ./sheet/entries { can_edit, save, with_pending_entries }
import ./sheet/rows { column_named, grid_columns, page_of, rows_of }
import ./sheet/sorting { row_order }
import ./sheet/steady { Steady }
import ./wording
import ./work { blank_count, work_of }

pub view Estimates(id: Text, board: Board) {
  live entered = with_pending_entries(id, board)
  live columns = grid_columns()
  live order = row_order(rows_of(@entered.board))

  // A table that has a `server_total` leaves its rows in the order that it's given them.
  live table = data_table.table(
    @order.rows,
    row => "{row.page}",
    @columns,
    @order.query,
    is_paged: false,
    server_total: @order.rows.size,
    server_sorts: @columns.size,
    on.query: @order.sort_by(value.sort),
  )
  live cursor = grid.cursor(
    @table,
    can_edit: (row, field) => can_edit(board, row, column_named(field)),
    on.edit: save(id, board.my_role, value),
  )
  live copier = plain_copier(@table, @cursor)

  <section class="stack">
    <div class="row">
      <p class="muted">{instructions(board.my_role)}</p>
      if board.my_role.side() is some(side) and blank_count(board, side) > 0 {
        <FillForm id={id} side={side} blanks={blank_count(board, side)}/>
      }
    </div>
    <Steady cursor={@cursor}>
      <grid.Grid
        table={@table}
        cursor={@cursor}
        label="Estimates"
        class="pin-first estimates"
        on.mount={@copier.watch(element)}
      >
        view cell(row, field) {
          column = column_named(field)
          if column.side is some(side) and page_of(@entered.board, row) is some(page) {
            <EstimateCell page={page} side={side} is_editable={can_edit(board, row, column)}/>
          } else if column is :finish {
            <span class.danger={row.finish_at > board.outlook.deadline}>{row.finish}</span>
          } else {
            "{@table.cell_text(row, field)}"
          }
        }
      </grid.Grid>
    </Steady>
  </section>
}

table instructions(role: Role) -> Str {
  :artist    => "Double-click a cell to enter your inking hours or a note. You can also type over it, or paste from a spreadsheet."
  :assistant => "Double-click a shaded cell, or type over it, to say how many hours the whole team needs for that page."
  :editor    => "The artist and the assistants each keep their own estimates."
}

view EstimateCell(page: Page, side: Side, is_editable: Bool) {
  live own = work_of(page, side)

  <span
    class="estimate estimate-{side.name}"
    class.editable={is_editable}
    class.muted={@own.estimate is none}
  >
    if not work.has_work(page, side) {
      "No backgrounds"
    } else if @own.estimate is some(estimate) {
      {wording.hours(estimate)}
    } else if @own.progress is :done {
      "None"
    } else {
      {wording.planned_hours(@own)}
    }
  </span>
}

view FillForm(id: Text, side: Side, blanks: Int) {
  <form class="inline-form end" on.submit={await Server.pages.fill_blanks(id, side, form)}>
    <Field
      label="Hours for each blank page"
      name="hours"
      inputmode="decimal"
      required
      autocomplete="off"
    />
    <button>"Fill {blanks.with_noun("blank", "blanks")}"</button>
  </form>
}
