// How the screens write their dates.
import test_tabs { css }
import time
import server/scenarios { wait }
import ../share/hours { Estimate }
import ../share/japan_time { JapanTime }
import ./board { estimated_chapter }
import ./chapters { Details }
import ./main { play }
import ./team { Crew, new_crew }
import ./chapter
import ./check_ins

with scenarios

fn in_japan(text: Str) -> Moment { time.parse("{text}:00+09:00") else panic("not a time") }

// Waits until halfway through that minute.
fn wait_until(text: Str) { wait(in_japan(text) + 30s - Clock.now()) }

fn chapter_due(crew: Crew, page_count: chapter.PageCount, due: Str) -> Text {
  details = Details { title: "The Night Ferry", page_count }
  crew.artist.send(Server.chapters.open(crew.studio, details, JapanTime(in_japan(due))))
}

test "a finish in another year has its year, and this year's deadline doesn't" with test_tabs {
  play(() => {
    crew = new_crew()
    id = estimated_chapter(crew, List.filled(120, (Estimate(99.00), Estimate(99.00))))
    tab = crew.editor.open_tab("/chapters/{id}")
    expect tab.texts(css("#finish dd"))[0] == "Fri 23 Nov 2029, 21:00"
    expect tab.texts(css("#deadline dd"))[0] == "Thu 4 Mar, 18:00"
    tab.visit("/")
    expect tab.texts(css(".chapter-card strong")) == ["Thu 4 Mar, 18:00", "Fri 23 Nov 2029, 21:00"]
  })
}

test "the year turns when it does in Japan, even on a screen that's left open" with test_tabs {
  play(() => {
    wait_until("2027-12-31T23:30")
    crew = new_crew()
    id = chapter_due(crew, 1, "2028-01-05T18:00")
    crew.artist.send(Server.check_ins.start(id, :inking, 1))

    // It's still 2027 for both readers, whose browsers are in UTC.
    (board, home) = (crew.editor.open_tab("/chapters/{id}"), crew.assistant.open_tab("/"))
    expect board.texts(css("#activity small")) == ["Fri 31 Dec, 23:30"]
    expect home.texts(css(".chapter-card strong"))[0] == "Wed 5 Jan 2028, 18:00"
    wait_until("2028-01-01T00:30")
    expect board.texts(css("#activity small")) == ["Fri 31 Dec 2027, 23:30"]
    expect board.texts(css("#deadline dd"))[0] == "Wed 5 Jan, 18:00"
    expect home.texts(css(".chapter-card strong"))[0] == "Wed 5 Jan, 18:00"
  })
}
