// One page, where its own side can change the estimate or start it out of turn, and the artist
// can mark it as having no backgrounds.
import editing { Draft }
import widgets/dialog
import ../../share/japan_time { moment_text }
import ../../share/roles { Side }
import ../../src/board { Board, Page, Work }
import ../../src/pages { PageEstimate }
import ./desks { CheckInButton }
import ./layout { Field }
import ./wording { duration, status }
import ./work { work_of }

pub view PageDialog(id: Text, board: Board, page: Page, on.close) {
  live own_side = board.my_role.side()

  <dialog.Dialog aria-label="About page {page.number}" on.close={on.close()}>
    <hgroup>
      <h2>"Page {page.number} " <span class="badge">{status(page)}</span></h2>
      if not page.note.is_blank() { <p>{page.note}</p> }
    </hgroup>
    <ul class="list">
      for side in Side.all {
        own = work_of(page, side)
        <li>
          if work.has_work(page, side) {
            <div>{side.label}<small>{times(own, board.this_year)}</small></div>
            <span>
              {duration(own.minutes)} if own.estimate is none { ", a guess" }
            </span>
          } else {
            <div>{side.label}<small>"Inking finishes the page"</small></div>
            <span>"No backgrounds"</span>
          }
        </li>
      }
    </ul>
    if board.my_role.may(:mark_page) { <MarkBox id={id} page={page}/> }
    if @own_side is some(side) and work.can_estimate(page, side) {
      <EstimateForm id={id} side={side} page={page}/>
    }
    <footer>
      <button on.click={on.close()} autofocus>"Close"</button>
      if @own_side is some(side) {
        <CheckInButton
          id={id}
          board={board}
          side={side}
          page={page}
          key={work_of(page, side).progress}
        />
      }
    </footer>
  </dialog.Dialog>
}

fn times(own: Work, this_year: Int) -> Text {
  match own.progress {
    :waiting => "Planned for {wording.period(own.period, this_year)}"
    :under_way => "Started {moment_text(own.period.from, this_year)}, expected by {moment_text(own.period.to, this_year)}"
    :done => "Done from {wording.period(own.period, this_year)}"
  }
}

// The call isn't awaited, so the box shows the latest one until it's saved or refused.
view MarkBox(id: Text, page: Page) {
  live sent =
    Server.pages.mark.pending.last_where(it => it.args.id == id and it.args.page == page.number)
  live is_too_late = not page.is_marked and page.backgrounds.progress is not :waiting

  <div>
    <label>
      <input
        type="checkbox"
        checked={@sent?.args.is_marked else page.is_marked}
        disabled={@is_too_late}
        on.change={Server.pages.mark(id, page.number, checked)}
      />
      "No backgrounds"
    </label>
    if @is_too_late {
      <small class="muted">"The assistants have already started on this page."</small>
    }
  </div>
}

view EstimateForm(id: Text, side: Side, page: Page) {
  var draft = Draft.of(PageEstimate { hours: work_of(page, side).estimate })

  <form
    class="inline-form"
    edits={edit @draft}
    key={page.number}
    on.submit={await Server.pages.revise(id, side, page.number, form)}
  >
    <Field
      label="Your estimate, in hours"
      inputmode="decimal"
      value={edit @draft.hours}
      autocomplete="off"
    />
    <button>"Save"</button>
  </form>
}
