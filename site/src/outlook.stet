// How a chapter stands against its deadline.
import ../../share/japan_time { moment_text }
import ../../share/roles { Side }
import ../../src/board { Board }
import ../../src/forecast { Outlook }
import ./wording { duration }
import ./work { blank_count }

pub view OutlookFigures(board: Board) {
  live outlook = board.outlook
  live idle_minutes = board.idle.sum(idle => idle.minutes)

  <dl class="stats">
    <div id="finish">
      <dt>
        if @outlook.is_finished { "Finished" } else { "Projected finish" }
      </dt>
      <dd>{moment_text(@outlook.finish, board.this_year)}</dd>
      <dd><Verdict outlook={@outlook}/></dd>
    </div>
    <div id="deadline">
      <dt>"Deadline"</dt>
      <dd>{moment_text(@outlook.deadline, board.this_year)}</dd>
      if @outlook.deadline < board.now and not @outlook.is_finished {
        <dd class="danger">"This has passed"</dd>
      } else if @outlook.deadline != board.first_deadline {
        <dd>"Moved from {moment_text(board.first_deadline, board.this_year)}"</dd>
      } else {
        <dd>"All times are Japan time"</dd>
      }
    </div>
    <div id="idle">
      <dt>"Assistants will wait"</dt>
      if board.idle.is_empty() {
        <dd>"None"</dd>
      } else {
        <dd>{duration(@idle_minutes)}</dd>
        <dd>"In {board.idle.size.with_noun("stretch", "stretches")}"</dd>
      }
    </div>
    <div id="progress">
      <dt>"Pages finished"</dt>
      <dd>"{@outlook.finished_count} of {@outlook.page_count}"</dd>
      <dd>"{@outlook.inked_count} inked"</dd>
    </div>
  </dl>
}

// Reasons not to trust the projection too far.
pub view Caveats(board: Board) {
  live blanks = Side.all.filter(side => blank_count(board, side) > 0).map(side => {
    "the {side.name} of {blank_count(board, side).with_noun("page", "pages")}"
  })

  if not @blanks.is_empty() {
    <p class="alert warning">
      "This plan is partly a guess. There's no estimate yet for {@blanks.join(" or ")}."
    </p>
  }
  if board.other_open_chapters > 0 and not board.outlook.is_finished {
    others = board.other_open_chapters.with_noun("other open chapter", "other open chapters")
    <p class="alert">"This plan leaves no time for the studio's {others}."</p>
  }
}

pub view Verdict(outlook: Outlook) {
  live is_late = outlook.finish > outlook.deadline

  <span class="badge verdict" class.danger={@is_late} class.success={not @is_late}>
    match (@is_late, outlook.spare_minutes == 0) {
      (true, true) => "After the deadline"
      (true, false) => "Late by {duration(-outlook.spare_minutes)} of work"
      (false, true) => "Just in time"
      (false, false) => "{duration(outlook.spare_minutes)} of work to spare"
    }
  </span>
}
