// Keeps a grid where it is in the window once someone has begun to work in it. A grid takes
// whichever cell is under the pointer, so a move during a click would choose other cells.
import browser
import fields
import extra/data_table/grid

data Place {
  top: F64,              // of the grid's box, from the top of the window
  scrolled: (F64, F64),  // inside the box, across and down

  // The box's top in the whole page, and the page's height. No scrolling changes these.
  layout: (F64, Int),
}

fn place_of(box: Element) -> Place {
  top = box.get_bounding_client_rect().top
  layout = ((top + window.scroll_y).round(), document.document_element.scroll_height)
  Place { top, scrolled: (box.scroll_left, box.scroll_top), layout }
}

// Goes round the `grid.Grid` that has this cursor.
pub view Steady<T: fields.Fields + Owned + Copy>(cursor: grid.cursor<T>, children: view()) {
  // Where the person last had it. That's none until they press it or type in it.
  var place: Place? = none

  fn watch(frame: HTMLElement) {
    box = frame.query_selector(".data-grid") else panic("there's no grid")

    // The person may scroll the grid, or resize the window, and it then stays at its new place.
    frame.on_pointerdown(_ => @place = place_of(box), capture: true)
    frame.on_keydown(_ => @place = place_of(box), capture: true)
    window.on_scroll(_ => @place = @place.map(_ => place_of(box)))
    window.on_resize(_ => @place = @place.map(_ => place_of(box)))

    // Anyone's entry can add a warning above it, or take one away, or make a figure wrap.
    observer = MutationObserver(_ => {
      if @place is some(was) and was.layout != place_of(box).layout { move_to(frame, box, was.top) }
    })

    observer.observe(
      document.document_element,
      subtree: true,
      child_list: true,
      character_data: true,
    )

    // These two come before and after the grid's own handler, which scrolls to show all of the
    // grid and of the cell. A tap sends a mousedown too.
    frame.on_mousedown(_ => @place = place_of(box), capture: true)
    frame.on_mousedown(_ => undo_scroll(frame, box))

    // It also scrolls to show all of itself as a key ends an edit.
    frame.on_keydown(_ => if cursor.editing is not none { follow_key(frame, box) }, capture: true)
  }

  action undo_scroll(frame: HTMLElement, box: Element) {
    overlap if running

    await next_draw()
    was = @place else return
    box.scroll_to(was.scrolled.0, was.scrolled.1)
    move_to(frame, box, was.top)
  }

  // Once the grid has had the key, this leaves it scrolled only as far as its cursor needs.
  action follow_key(frame: HTMLElement, box: Element) {
    skip if running

    top = place_of(box).top
    _ = await Window.next_frame()
    move_to(frame, box, top)
    cell = cursor.cell else return
    document.get_element_by_id("{cursor.id_of(cell)}")?.scroll_into_view(block: :nearest)
    @place = place_of(box)
  }

  // Scrolls the window so that the box is at `top`. If the page is too short for that, above the
  // box or below it, the frame makes up the rest.
  fn move_to(frame: HTMLElement, box: Element, top: F64) {
    start = frame.get_bounding_client_rect().top + window.scroll_y
    scroll = max(start - top, 0.0).ceil()
    frame.style.set_property("--above", "{top + scroll - start}px")
    frame.style.set_property("--reach", "{scroll + F64(window.inner_height) - start}px")
    window.scroll_to(window.scroll_x, scroll)
    @place = place_of(box)
  }

  // After a tap the grid is still dragging, and would select up to wherever it's next touched.
  <div class="stack frame" on.mount={watch(element)} on.mouseup={cursor.end_drag()}>children()</div>
}
