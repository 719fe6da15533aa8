// Opening a chapter, working on it and reading its board, all by calls to the server.
import calls { Edit, ExportCall, Seen }
import server/scenarios { TestClient, wait }
import ../../share/hours { Estimate }
import ../../share/japan_time { in_japan, JapanTime }
import ../../share/roles { Side }
import ../board { Board }
import ../chapter { PageCount, Title }
import ../chapters { Details }
import ../check_ins
import ../pages { EstimateChange }
import ./calendar { in_march }
import ./crew { Crew }

// Returns the id of a chapter that's due on Thursday at 18:00.
pub fn open_chapter(crew: Crew, page_count: PageCount, title: Title = "The Night Ferry") -> Text {
  crew.artist.send(
    Server.chapters.open(crew.studio, Details { title, page_count }, in_march(4, 18))
  )
}

// Opens a chapter with these hours of inking and of backgrounds, and returns its id.
pub fn estimated_chapter(
  crew: Crew,
  hours: [(Estimate, Estimate)],
  title: Title = "The Night Ferry",
) -> Text {
  id = open_chapter(crew, hours.size, title)
  var inking = List<EstimateChange>(), backgrounds = List<EstimateChange>()
  for i, both in hours {
    inking.push(EstimateChange { page: i + 1, was: none, now: both.0 })
    backgrounds.push(EstimateChange { page: i + 1, was: none, now: both.1 })
  }

  crew.artist.send(Server.pages.estimate(id, :inking, inking))
  crew.assistant.send(Server.pages.estimate(id, :backgrounds, backgrounds))
  id
}

// Worked by hand, in working hours from Monday at 18:00, with days from 10:00 to 22:00:
//
//     page          2      4      3       5       1
//     inking       0-1    1-4    4-13   13-23   23-28
//     backgrounds  1-7    7-15  15-22   23-27   28-30
//
// By their numbers, the pages would take 34 hours.
pub fn textbook_chapter(crew: Crew) -> Text {
  estimated_chapter(crew, [(5.00, 2.00), (1.00, 6.00), (9.00, 7.00), (3.00, 8.00), (10.00, 4.00)])
}

pub fn chapter_due(crew: Crew, page_count: PageCount, due: Str) -> Text {
  details = Details { title: "The Night Ferry", page_count }
  crew.artist.send(Server.chapters.open(crew.studio, details, JapanTime(in_japan(due))))
}

// This chapter's check-ins are in 2027, and its plan and both of its deadlines run into 2028.
pub fn new_year_chapter(crew: Crew) -> Text {
  id = chapter_due(crew, 3, "2028-01-05T18:00")
  (first, moved) = (in_japan("2028-01-05T18:00"), in_japan("2028-01-12T23:00"))
  _ = crew.editor.send(
    Server.chapters.move_deadline(id, Edit.of(JapanTime(first), JapanTime(moved)))
  )
  crew.artist.send(Server.pages.fill_blanks(id, :inking, 70.00))
  crew.assistant.send(Server.pages.fill_blanks(id, :backgrounds, 20.00))
  work_on(crew.artist, id, :inking, 1, 1h)
  work_on(crew.assistant, id, :backgrounds, 1, 1h)
  crew.artist.send(Server.check_ins.start(id, :inking, 2))
  id
}

// The board as the editor gets it.
pub fn board_of(crew: Crew, id: Str) -> Board { crew.editor.send(Server.board.show(id)) }

pub fn order_of(crew: Crew, id: Str) -> List<Int> {
  board_of(crew, id).pages.map(page => page.number)
}

pub fn work_on(person: TestClient, id: Str, side: Side, page: Int, length: Duration = 0s) {
  person.send(Server.check_ins.start(id, side, page))
  wait(length)
  person.send(Server.check_ins.finish(id, side, page))
}

// ## Calls that a scene sends itself, since it may expect a refusal

pub fn estimating(
  id: Str,
  side: Side,
  page: Int,
  was: Estimate?,
  now: Estimate?,
) -> ExportCall<()> {
  Server.pages.estimate(id, side, [EstimateChange { page, was, now }])
}

pub fn marking_page(id: Str, page: Int) -> ExportCall<()> { Server.pages.mark(id, page, true) }

pub fn unmarking_page(id: Str, page: Int) -> ExportCall<()> { Server.pages.mark(id, page, false) }

// Takes back the artist's latest check-in.
pub fn undoing(crew: Crew, id: Str) -> ExportCall<()> {
  latest = crew.artist.send(Server.board.show(id)).undoable else panic("there's nothing to undo")
  Server.check_ins.undo(id, :inking, Seen.of(latest))
}
