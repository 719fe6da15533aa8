// One chapter. Everyone on the team sees the same plan, with the buttons for their own role.
import icons { Icon }
import widgets/tabs
import ../../src/board { Board }
import ./board_tab { BoardTab }
import ./chapter_forms { DeadlineDialog, DetailsDialog }
import ./estimates { Estimates }
import ./layout { Shell }
import ./outlook { Caveats, OutlookFigures }

table Tab   | label: Str {
  board     | "Board"
  estimates | "Estimates"
}

view ChapterScreen(id: Text, edit tab: Tab = :board) at "/chapters/{id}" in Shell {
  live board = await Server.board.show(id)

  <title>{@board.details.title}</title>
  <ChapterHeader id={id} board={@board}/>
  <OutlookFigures board={@board}/>
  <Caveats board={@board}/>
  <tabs.Tabs id="views" aria-label="Views" items={Tab.all} selected={@tab} on.select={@tab = value}>
    view label(choice) { {choice.label} }
  </tabs.Tabs>
  <tabs.Panel id="views" class="stack roomy">
    match @tab {
      :board => <BoardTab id={id} board={@board}/>
      :estimates => <Estimates id={id} board={@board}/>
    }
  </tabs.Panel>
}

view ChapterHeader(id: Text, board: Board) {
  var is_editing = false
  var is_moving = false

  <header>
    <hgroup>
      <a class="back" href="/"><Icon name={icons.arrow_left}/>"All chapters"</a>
      <h1>{board.details.title}</h1>
      <p>"{board.studio} · Your role: {board.my_role.name}"</p>
    </hgroup>
    if board.my_role.may(:edit_chapter) {
      <button on.click={@is_editing = true}>
        <Icon name={icons.pencil}/>"Edit chapter"
      </button>
    }
    if board.my_role.may(:move_deadline) {
      <button class="primary" on.click={@is_moving = true}>
        <Icon name={icons.calendar_clock}/>"Move deadline"
      </button>
    }
  </header>
  if @is_editing {
    <DetailsDialog id={id} details={board.details} on.close={@is_editing = false}/>
  }
  if @is_moving {
    <DeadlineDialog id={id} deadline={board.outlook.deadline} on.close={@is_moving = false}/>
  }
}
