// One chapter. Everyone on the team sees the same plan, with the buttons for their own role.
import icons { Icon }
import widgets/tabs
import ../../share/roles { Side }
import ../../src/board { Board }
import ./chapter_forms { DeadlineDialog, DetailsDialog }
import ./desks { Desk }
import ./estimates { Estimates }
import ./layout { Shell }
import ./outlook { Caveats, OutlookFigures }
import ./page_order { PageOrder }
import ./side_lists { ActivityList, IdleList }
import ./timeline { Timeline }

table Tab   | label: Str {
  board     | "Board"
  estimates | "Estimates"
}

view ChapterScreen(id: Text, edit tab: Tab = :board) at "/chapters/{id}" in Shell {
  live board = await Server.board.show(id)

  <title>{@board.details.title}</title>
  <ChapterHeader id={id} board={@board}/>
  <OutlookFigures board={@board}/>
  <Caveats board={@board}/>
  <tabs.Tabs id="views" aria-label="Views" items={Tab.all} selected={@tab} on.select={@tab = value}>
    view label(choice) { {choice.label} }
  </tabs.Tabs>
  <tabs.Panel id="views" class="stack roomy">
    match @tab {
      :board => <BoardTab id={id} board={@board}/>
      :estimates => <Estimates id={id} board={@board}/>
    }
  </tabs.Panel>
}

view BoardTab(id: Text, board: Board) {
  <div class="columns desks">
    for side in Side.all { <Desk id={id} board={board} side={side}/> }
  </div>
  <PageOrder id={id} board={board}/>
  if board.outlook.is_finished {
    <ActivityList activity={board.activity}/>
  } else {
    <div class="with-aside">
      <Timeline board={board}/>
      <div class="stack roomy">
        <IdleList stretches={board.idle}/>
        <ActivityList activity={board.activity}/>
      </div>
    </div>
  }
}

view ChapterHeader(id: Text, board: Board) {
  var is_editing = false
  var is_moving = false

  <header>
    <hgroup>
      <a class="back" href="/"><Icon name={icons.arrow_left}/>"All chapters"</a>
      <h1>{board.details.title}</h1>
      <p>"{board.studio} · Your role: {board.my_role.name}"</p>
    </hgroup>
    if board.my_role.may(:edit_chapter) {
      <button class="ghost" on.click={@is_editing = true}>
        <Icon name={icons.pencil}/>"Edit chapter"
      </button>
    }
    if board.my_role.may(:move_deadline) {
      <button class="primary" on.click={@is_moving = true}>
        <Icon name={icons.calendar_clock}/>"Move deadline"
      </button>
    }
  </header>
  if @is_editing {
    <DetailsDialog id={id} details={board.details} on.close={@is_editing = false}/>
  }
  if @is_moving {
    <DeadlineDialog id={id} deadline={board.outlook.deadline} on.close={@is_moving = false}/>
  }
}
