// The chapter's board: who is doing what, the order of the pages, and the days ahead.
import ../../share/roles { Side }
import ../../src/board { Board }
import ./desks { Desk }
import ./page_dialog { PageDialog }
import ./page_order { PageOrder }
import ./side_lists { ActivityList, IdleList }
import ./timeline { Timeline }

pub view BoardTab(id: Text, board: Board) {
  live has_days_left = not board.outlook.is_finished
  var opened: Int? = none

  <div class="columns">
    for side in Side.all {
      <Desk id={id} board={board} side={side} on.open={@opened = value}/>
    }
  </div>
  <div class="with-aside">
    // An editor comes for the dates, and the others for the order.
    <div class="stack roomy">
      if @has_days_left and board.my_role is :editor { <Timeline board={board}/> }
      <PageOrder board={board} on.open={@opened = value}/>
      if @has_days_left and board.my_role is not :editor { <Timeline board={board}/> }
    </div>
    <div class="stack roomy">
      if @has_days_left {
        <IdleList stretches={board.idle} this_year={board.this_year}/>
      }
      <ActivityList activity={board.activity} this_year={board.this_year}/>
    </div>
  </div>
  if board.pages.first_where(page => page.number == @opened) is some(page) {
    <PageDialog id={id} board={board} page={page} on.close={@opened = none}/>
  }
}
