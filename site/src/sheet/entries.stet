// Who may type where on the Estimates sheet, and how an entry is saved and shown until it has been.
import extra/data_table/grid
import ../../../share/roles { Role }
import ../../../src/board { Board }
import ../../../src/pages { EstimateChange, NoteChange }
import ../work
import ./rows { Column, page_of, Row }

pub fn can_edit(board: Board, row: Row, column: Column) -> Bool {
  if column is :note { return board.my_role.may(:edit_chapter) }
  side = column.side else return false
  page = page_of(board, row) else return false
  board.my_role.may(side.action) and work.can_estimate(page, side)
}

// These calls aren't awaited, so each is pending at once. They're sent in the order that they're
// made.
pub fn save(id: Text, role: Role, edits: [grid.Edit<Row>]) {
  if role.side() is some(side) {
    changes = edits.filter(it => it.fields.has(side.name)).map(it => EstimateChange {
      page: it.before.page,
      was: it.before.estimate(side),
      now: it.after.estimate(side),
    })

    if not changes.is_empty() { Server.pages.estimate(id, side, changes) }
  }

  notes = edits.filter(it => it.fields.has(Column.note.name)).map(it => NoteChange {
    page: it.before.page,
    was: it.before.note else "",
    now: it.after.note else "",
  })

  if not notes.is_empty() { Server.pages.describe(id, notes) }
}

// The board as it will be once the pending entries are saved. The sheet is drawn from this, so that
// a second entry in a cell starts from the first.
pub helper with_pending_entries(id: Text, saved: Board) {
  pub live board = with_entries(
    saved,
    Server.pages.estimate.pending.filter(it => it.args.id == id).flat_map(it => it.args.changes),
    Server.pages.describe.pending.filter(it => it.args.id == id).flat_map(it => it.args.changes),
  )
}

fn with_entries(saved: Board, estimates: [EstimateChange], notes: [NoteChange]) -> Board {
  var entered = copy saved
  for edit page in entered.pages {
    if estimates.last_where(it => it.page == page.number) is some(change) {
      edit own = if saved.my_role.side() == :inking { page.inking } else { page.backgrounds }
      own.estimate = change.now
    }

    if notes.last_where(it => it.page == page.number) is some(change) { page.note = change.now }
  }

  entered
}
