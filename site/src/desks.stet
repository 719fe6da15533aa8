// What each side has in hand or should take next, with its buttons for checking in.
import calls
import icons { Icon }
import ../../share/japan_time { moment_text }
import ../../share/roles { Side }
import ../../src/board { Board, Page, Progress }
import ../../src/check_ins { Undoable }
import ./manuscript_page { ManuscriptPage }
import ./wording { duration }
import ./work { next_page, work_of }

pub view Desk(id: Text, board: Board, side: Side, on.open: Int) {
  live is_mine = board.my_role.may(side.action)

  <article id="desk-{side.name}" class="card desk {side.name}" class.mine={@is_mine}>
    if next_page(board, side) is some(page) {
      <ManuscriptPage page={page}/>
      <div class="desk-text">
        <small>{side.worker}</small>
        <PageInHand side={side} page={page} this_year={board.this_year}/>
        <ComingUp pages={work.pages_after(board, side, page)}/>
        if @is_mine {
          <div class="row">
            <CheckInButton
              id={id}
              board={board}
              side={side}
              page={page}
              key={(page.number, work_of(page, side).progress)}
            />
            <button class="ghost small" on.click={on.open(page.number)}>"Change estimate"</button>
            if board.undoable is some(latest) { <UndoButton id={id} side={side} latest={latest}/> }
          </div>
        }
      </div>
    } else {
      <span class="all-done"><Icon name={icons.check}/></span>
      <div class="desk-text">
        <small>{side.worker}</small>
        <h2>{all_done(side, board.outlook.is_finished)}</h2>
        if @is_mine and board.undoable is some(latest) {
          <div class="row"><UndoButton id={id} side={side} latest={latest}/></div>
        }
      </div>
    }
  </article>
}

// The assistants can be done while a page with no backgrounds is still to ink.
table all_done(side: Side, is_finished: Bool) -> Str {
  :inking      | _     => "Every page is inked"
  :backgrounds | true  => "Every page is finished"
  :backgrounds | false => "No backgrounds left to draw"
}

view PageInHand(side: Side, page: Page, this_year: Int) {
  live own = work_of(page, side)

  <h2>{headline(side, page)}</h2>
  if not page.note.is_blank() { <p class="note">{page.note}</p> }
  if @own.progress is :under_way {
    <p class="muted">
      "{@own.started_by else ""} started {moment_text(@own.period.from, this_year)}. "
      if @own.is_overdue {
        <strong class="warning">
          "It has run past the {duration(@own.minutes)} planned, so it needs a new estimate."
        </strong>
      } else {
        "It should be done {moment_text(@own.period.to, this_year)}."
      }
    </p>
  } else {
    <p class="muted">{reason(side, page, this_year)}</p>
  }
}

view ComingUp(pages: List<Int>) {
  if not pages.is_empty() {
    <p class="muted coming-up">
      "Then {pages[..min(pages.size, 5)].map(page => "{page}").join(", ")}"
      if pages.size > 5 { "…" }
    </p>
  }
}

table headline_words(side: Side, own: Progress, inking: Progress) -> Str {
  :inking      | :under_way | _     => "Inking page"
  :inking      | _          | _     => "Ink next: page"
  :backgrounds | :under_way | _     => "Drawing page"
  :backgrounds | _          | :done => "Ready now: page"
  :backgrounds | _          | _     => "Waiting for page"
}

fn headline(side: Side, page: Page) -> Text {
  "{headline_words(side, work_of(page, side).progress, page.inking.progress)} {page.number}"
}

// Why the page is next, or when it will come.
fn reason(side: Side, page: Page, this_year: Int) -> Text {
  (inking, backgrounds) = (duration(page.inking.minutes), duration(page.backgrounds.minutes))
  match side {
    :inking if page.is_marked => "It takes {inking} to ink, and has no backgrounds."
    :inking if page.inking.minutes <= page.backgrounds.minutes =>
      "Quick inking goes first. Its {inking} of inking gives the assistants {backgrounds} of work."
    :inking => "It takes {inking} to ink, and no page still to ink has longer backgrounds than its {backgrounds}."
    :backgrounds if page.inking.progress is :done =>
      "It's inked, and its backgrounds should take {backgrounds}."
    :backgrounds => "Its inking should end {moment_text(page.inking.period.to, this_year)}."
  }
}

// Draws nothing if the server would refuse both a start and a finish.
pub view CheckInButton(id: Text, board: Board, side: Side, page: Page) {
  if work_of(page, side).progress is :under_way {
    <button class="primary" on.click={await Server.check_ins.finish(id, side, page.number)}>
      <Icon name={icons.check}/>"Finish page {page.number}"
    </button>
  } else if work.can_start(board, side, page) {
    <button class="primary" on.click={await Server.check_ins.start(id, side, page.number)}>
      <Icon name={icons.play}/>"Start page {page.number}"
    </button>
  }
}

view UndoButton(id: Text, side: Side, latest: Undoable) {
  live decision = calls.deciding_on(latest)

  <button class="ghost small" on.click={await Server.check_ins.undo(id, side, @decision.seen)}>
    <Icon name={icons.undo_2}/>"Undo {latest.step.name} of page {latest.page}"
  </button>
}
