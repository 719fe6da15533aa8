// Every page in the order of inking. Pressing one opens it.
import icons { Icon }
import ../../src/board { Board, Page }
import ./manuscript_page { ManuscriptPage }
import ./wording { duration, planned_hours, status }

pub view PageOrder(board: Board, on.open: Int) {
  live started = board.pages.filter(page => page.inking.progress is not :waiting)
  live waiting = board.pages.filter(page => page.inking.progress is :waiting)

  <section class="stack">
    <hgroup>
      <h2>"Inking order"</h2>
      <p id="saving">
        "Quick inking goes first, and quick backgrounds last."
        if board.minutes_saved > 0 {
          " That finishes "
          <strong>"{duration(board.minutes_saved)} sooner"</strong>
          " than going by the page numbers."
        }
      </p>
    </hgroup>
    <div class="page-groups">
      if not @waiting.is_empty() {
        <h3><Icon name={icons.list_ordered}/>"Still to ink, in this order"</h3>
        <PageTiles id="waiting-pages" pages={@waiting} on.open={on.open(value)}/>
      }
      if not @started.is_empty() {
        <h3><Icon name={icons.pin}/>"Started, and keeping their places"</h3>
        <PageTiles id="started-pages" pages={@started} on.open={on.open(value)}/>
      }
    </div>
  </section>
}

view PageTiles(pages: List<Page>, on.open: Int, ...ol) {
  <ol class="page-tiles" ...>
    for page in pages {
      <li>
        <button class="plain" aria-label="Page {page.number}" on.click={on.open(page.number)}>
          <ManuscriptPage page={page}/>
          if page.inking.progress is :waiting {
            <small class="hours inking">
              <Icon name={icons.pen_tool}/>{planned_hours(page.inking)}
            </small>
            if not page.is_marked {
              <small class="hours backgrounds">
                <Icon name={icons.building_2}/>{planned_hours(page.backgrounds)}
              </small>
            }
          } else {
            <small>{status(page)}</small>
          }
          if page.is_marked { <small class="marked backgrounds">"No backgrounds"</small> }
        </button>
      </li>
    }
  </ol>
}
