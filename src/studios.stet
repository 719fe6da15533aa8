// The studios that someone works in.
import calls { Edit }
import time
import server/backend { Now, Tx, User }
import server/private_rows { Private }
import ../share/japan_time { day_of, year_of }
import ../share/roles { Role, Side }
import ../share/working_hours { WorkingHours }
import ./access
import ./forecast { Forecast, Outlook }
import ./state { State }
import ./studio { Studio, StudioName }

const max_studios = 10

pub data ListedChapter { key id: Text, title: Text, outlook: Outlook }

// Its chapters are in the order of their deadlines. `this_year` is Japan's.
pub data ListedStudio {
  key id: Text,
  name: Text,
  my_role: Role,
  chapters: List<ListedChapter>,
  this_year: Int,
}

export query mine(user: User, db: State, now: Now) -> List<ListedStudio> {
  claim if succeeds {
    every listed in result { db.role_of(listed.id, user.id) == listed.my_role }
  }

  access.own_studio_ids(db, user).map(id => {
    viewer = access.viewer(db, user, id)
    studio = viewer.studio(db)
    var chapters = viewer.chapters(db).map(((chapter_id, chapter)) => ListedChapter {
      id: chapter_id,
      title: chapter.title,
      outlook: Forecast(chapter, studio, now).outlook(),
    })

    chapters.sort_by(chapter => chapter.outlook.deadline.ms())
    ListedStudio { id, name: studio.name, my_role: viewer.role, chapters, this_year: year_of(now) }
  })
}

// Whoever starts a studio is its artist. Returns its id.
export mutation start(user: User, edit db: State, edit tx: Tx, name: StudioName) -> Text {
  if db.team.count_by(it => it.artist, user.id) >= max_studios {
    fail calls.invalid("You can be the artist of {max_studios} studios. Delete one first.")
  }

  id = tx.new_id()
  db.studios.insert(id, Private(id, Studio { name }))
  db.team.insert((id, user.id), :artist)
  id
}

pub data Settings { name: StudioName, inking_hours: WorkingHours, backgrounds_hours: WorkingHours }

fn Settings.new(studio: Studio) -> Settings {
  Settings {
    name: studio.name,
    inking_hours: studio.time(:inking).hours,
    backgrounds_hours: studio.time(:backgrounds).hours,
  }
}

pub data DayOff { date: time.Date, side: Side }

// Its days off are those from today on, in the order of their dates.
pub data OpenedStudio { settings: Settings, days_off: List<DayOff>, my_role: Role, this_year: Int }

export query one(user: User, db: State, now: Now, studio_id: Text) -> OpenedStudio {
  viewer = access.viewer(db, user, studio_id)
  studio = viewer.studio(db)
  days_off = Side.all.flat_map(side => {
    coming = studio.time(side).days_off.filter(day => day >= day_of(now))
    coming.map(day => DayOff { date: time.Date.from_day_number(day), side })
  })

  OpenedStudio {
    settings: Settings(studio),
    days_off: days_off.sorted_by(it => it.date.day_number()),
    my_role: viewer.role,
    this_year: year_of(now),
  }
}

export mutation change(
  user: User,
  edit db: State,
  edit tx: Tx,
  studio_id: Text,
  edited: Edit<Settings>,
) -> Settings {
  viewer = access.viewer(db, user, studio_id)
  viewer.permit(:run_studio)
  saved = viewer.studio(db)
  settings = edited.over(Settings(saved))
  changed = Studio { ..saved, name: settings.name }
    .with_hours(:inking, settings.inking_hours, tx.now)
    .with_hours(:backgrounds, settings.backgrounds_hours, tx.now)
  db.studios.put(studio_id, Private(studio_id, changed))
  settings
}

// For a studio that was started by mistake, or whose series is over.
export mutation delete(user: User, edit db: State, studio_id: Text) {
  viewer = access.viewer(db, user, studio_id)
  viewer.permit(:run_studio)
  if db.chapters.count_by(it => it.studio, studio_id) > 0 {
    fail calls.invalid("Delete the studio's chapters first.")
  }

  _ = db.invitations.remove_range(:under(studio_id))
  _ = db.team.remove_range(:under(studio_id))
  db.studios.remove(studio_id)
}
