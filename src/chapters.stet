// Opening, changing and deleting chapters, and moving their deadlines.
import calls { Edit, Seen }
import server/backend { Tx, User }
import server/private_rows { Private }
import ../share/japan_time { JapanTime }
import ./access
import ./chapter { Chapter, PageCount, Title }
import ./state { State }

const max_chapters = 250

pub data Details { title: Title, page_count: PageCount }

pub fn Details.new(chapter: Chapter) -> Details {
  Details { title: chapter.title, page_count: chapter.page_count }
}

// Returns the new chapter's id.
export mutation open(
  user: User,
  edit db: State,
  edit tx: Tx,
  studio_id: Text,
  details: Details,
  deadline: JapanTime,
) -> Text {
  access.viewer(db, user, studio_id).permit(:open_chapter)
  if db.chapters.count_by(it => it.studio, studio_id) >= max_chapters {
    fail calls.invalid(
      "A studio keeps {max_chapters} chapters. The artist has to delete one first."
    )
  }

  due = checked_deadline(deadline, tx.now)
  Details { title, page_count } = details
  id = tx.new_id()
  db.chapters.insert(id, Private(studio_id, Chapter {
    title,
    page_count,
    first_deadline: due,
    deadline: due,
  }))

  id
}

export mutation change(user: User, edit db: State, id: Text, edited: Edit<Details>) -> Details {
  (viewer, saved) = access.chapter(db, user, id)
  viewer.permit(:edit_chapter)
  details = edited.over(Details(saved))
  if saved.inking.started_pages().first_where(page => page > details.page_count) is some(page) {
    fail calls.invalid("Page {page} has been started, so it has to stay.", field: "page_count")
  }

  viewer.save(edit db, id, Chapter {
    ..saved,
    title: details.title,
    page_count: details.page_count,
  })

  details
}

export mutation move_deadline(
  user: User,
  edit db: State,
  edit tx: Tx,
  id: Text,
  edited: Edit<JapanTime>,
) -> JapanTime {
  (viewer, saved) = access.chapter(db, user, id)
  viewer.permit(:move_deadline)
  deadline = edited.over(JapanTime(saved.deadline))
  viewer.save(edit db, id, Chapter { ..saved, deadline: checked_deadline(deadline, tx.now) })
  deadline
}

export mutation delete(user: User, edit db: State, id: Text, seen: Seen<Details>) {
  (viewer, saved) = access.chapter(db, user, id)
  viewer.permit(:edit_chapter)
  seen.check_unchanged(Details(saved))
  db.chapters.remove(id)
}

// The upper limit catches a mistyped year.
fn checked_deadline(deadline: JapanTime, now: Moment) -> Moment {
  due = deadline.moment()
  if due <= now { fail calls.invalid("That time has already passed in Japan.") }
  if due > now + 24h * 731 {
    fail calls.invalid("A deadline can be at most two years away.")
  }

  due
}
