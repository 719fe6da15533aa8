// One page, where its own side can change the estimate or start it out of turn.
import editing { Draft }
import widgets/dialog
import ../../share/japan_time { moment_text }
import ../../share/roles { Side }
import ../../src/board { Board, Page, Work }
import ../../src/pages { PageEstimate }
import ./desks { CheckInButton }
import ./layout { Field }
import ./wording { duration, status }
import ./work { work_of }

pub view PageDialog(id: Text, board: Board, page: Page, on.close) {
  live own_side = board.my_role.side()

  <dialog.Dialog aria-label="About page {page.number}" on.close={on.close()}>
    <hgroup>
      <h2>"Page {page.number} " <span class="badge">{status(page)}</span></h2>
      if not page.note.is_blank() { <p>{page.note}</p> }
    </hgroup>
    <ul class="list">
      for side in Side.all {
        own = work_of(page, side)
        <li>
          <div>{side.label}<small>{times(own, board.this_year)}</small></div>
          <span>
            {duration(own.minutes)} if own.estimate is none { ", a guess" }
          </span>
        </li>
      }
    </ul>
    if @own_side is some(side) and work_of(page, side).progress is not :done {
      <EstimateForm id={id} side={side} page={page}/>
    }
    <footer>
      <button on.click={on.close()} autofocus>"Close"</button>
      if @own_side is some(side) {
        <CheckInButton
          id={id}
          board={board}
          side={side}
          page={page}
          key={work_of(page, side).progress}
        />
      }
    </footer>
  </dialog.Dialog>
}

fn times(own: Work, this_year: Int) -> Text {
  match own.progress {
    :waiting => "Planned for {wording.period(own.period, this_year)}"
    :under_way => "Started {moment_text(own.period.from, this_year)}, expected by {moment_text(own.period.to, this_year)}"
    :done => "Done from {wording.period(own.period, this_year)}"
  }
}

view EstimateForm(id: Text, side: Side, page: Page) {
  var draft = Draft.of(PageEstimate { hours: work_of(page, side).estimate })

  <form
    class="inline-form"
    edits={edit @draft}
    key={page.number}
    on.submit={await Server.pages.revise(id, side, page.number, form)}
  >
    <Field
      label="Your estimate, in hours"
      inputmode="decimal"
      value={edit @draft.hours}
      autocomplete="off"
    />
    <button>"Save"</button>
  </form>
}
