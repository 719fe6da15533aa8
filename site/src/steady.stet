// Keeps a grid where it is in the window while someone works in it. A grid takes whichever cell is
// under the pointer, so if it moved during a click, the click would choose other cells.
import browser
import fields
import extra/data_table/grid

// How far the grid's box is below the top of the window, and how far it's scrolled inside.
data Place { top: F64, across: F64, down: F64 }

fn place_of(box: Element) -> Place {
  Place { top: box.get_bounding_client_rect().top, across: box.scroll_left, down: box.scroll_top }
}

// Goes round the `grid.Grid` that has this cursor.
pub view Steady<T: fields.Fields + Owned + Copy>(cursor: grid.cursor<T>, children: view()) {
  var place: Place? = none

  fn watch(frame: HTMLElement) {
    box = frame.query_selector(".data-grid") else panic("there's no grid")

    // These two come before and after the grid's own handler, which scrolls to show all of the
    // grid and of the cell. A tap sends a mousedown too.
    frame.on_mousedown(_ => @place = place_of(box), capture: true)
    frame.on_mousedown(_ => undo_scroll(box))
    frame.on_keydown(_ => if cursor.editing is not none { follow_key(box) }, capture: true)
  }

  action undo_scroll(box: Element) {
    overlap if running

    await next_draw()
    was = @place else return
    box.scroll_to(was.across, was.down)
    move_to(box, was.top)
  }

  // The grid also scrolls to show all of itself as a key ends an edit. Only its cursor has to show.
  action follow_key(box: Element) {
    skip if running

    top = place_of(box).top
    _ = await Window.next_frame()
    move_to(box, top)
    if cursor.cell is some(cell) { Window.scroll_into_view(cursor.id_of(cell)) }
  }

  fn move_to(box: Element, top: F64) { window.scroll_by(0, place_of(box).top - top) }

  // The grid doesn't end a tap's drag, and would go on with it at the next touch.
  <div on.mount={watch(element)} on.mouseup={cursor.end_drag()}>children()</div>
}
