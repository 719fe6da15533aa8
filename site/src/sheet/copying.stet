// Has a time that's copied from the Estimates sheet read as it's shown. The grid puts every copied
// cell in quotation marks if one has a comma, as a time does. So this lets the grid make its copy,
// and then replaces that with a plain one.
import browser
import extra/data_table
import extra/data_table/clipboard_text
import extra/data_table/grid
import ./rows { Column, Row }

pub helper plain_copier(table: data_table.table<Row>, cursor: grid.cursor<Row>) {
  // The grid keeps its keys to itself, so this has to hear them first.
  pub fn watch(box: HTMLElement) {
    box.on_keydown(event => if is_copy(event) { replace_copy() }, capture: true)
  }

  action replace_copy() {
    overlap if running

    _ = await Window.next_frame()
    block = cursor.block else return
    columns = table.visible_columns[block.left..=block.right]
    if columns.last()?.field != Column.finish.name { return }
    rows = table.records[block.top..=block.bottom].map(row => table.cell_texts(row, columns))

    // The marks stay if the other cells need them too, as a note might.
    others = rows.map(cells => cells[..cells.size - 1].list())
    if clipboard_text.write(others).has('"') { return }
    _ = await Clipboard.write(rows.map(cells => cells.join("\t")).join("\n"))
  }
}

// Ctrl+C on the cells, and not in a heading or a cell's field.
fn is_copy(event: KeyboardEvent) -> Bool {
  is_on_cells = event.target?.as<Element>()?.role == "grid"
  is_on_cells and (event.ctrl_key or event.meta_key) and event.key is "c" | "C"
}
