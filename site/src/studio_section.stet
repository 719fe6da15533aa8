// One studio on the home screen, with how each of its chapters stands.
import icons { Icon }
import ../../share/japan_time { moment_text }
import ../../src/studios { ListedChapter, ListedStudio }
import ./chapter_forms { OpenChapterDialog }
import ./outlook { Verdict }

pub view StudioSection(studio: ListedStudio) {
  live finished = studio.chapters.filter(it => it.outlook.is_finished).reversed()
  live may_open = studio.my_role.may(:open_chapter)
  var is_opening = false

  <section class="stack">
    <header>
      <hgroup><h2>{studio.name}</h2><p>"Your role: {studio.my_role.name}"</p></hgroup>
      <a
        class="button ghost"
        href="/studios/{studio.id}"
        aria-label="Team and hours of {studio.name}"
      >
        <Icon name={icons.users}/>"Team and hours"
      </a>
      if @may_open {
        <button aria-label="New chapter of {studio.name}" on.click={@is_opening = true}>
          <Icon name={icons.plus}/>"New chapter"
        </button>
      }
    </header>
    for chapter in studio.chapters if not chapter.outlook.is_finished {
      <ChapterCard chapter={chapter} this_year={studio.this_year}/>
    }
    if studio.chapters.size - @finished.size > 1 {
      <p class="muted">"Each of these is planned as if it had the studio to itself."</p>
    }
    if @finished.size == studio.chapters.size {
      <p class="empty">
        if @may_open {
          "No chapter is under way. Open one to plan its pages."
        } else {
          "No chapter is under way. The artist or an editor opens the next."
        }
      </p>
    }
    if not @finished.is_empty() {
      <details>
        <summary>{@finished.size.with_noun("finished chapter", "finished chapters")}</summary>
        <div class="stack">
          for chapter in @finished {
            <ChapterCard chapter={chapter} this_year={studio.this_year}/>
          }
        </div>
      </details>
    }
  </section>
  if @is_opening {
    <OpenChapterDialog studio_id={studio.id} on.close={@is_opening = false}/>
  }
}

view ChapterCard(chapter: ListedChapter, this_year: Int) {
  live outlook = chapter.outlook

  <a class="card chapter-card" href="/chapters/{chapter.id}">
    <div>
      <h3>{chapter.title}</h3>
      <div class="page-pips" aria-hidden="true">
        for page in 0..@outlook.page_count {
          <i
            class.inked={page < @outlook.inked_count}
            class.finished={page < @outlook.finished_count}
          ></i>
        }
      </div>
      <small>
        "{@outlook.finished_count} of {@outlook.page_count} finished, {@outlook.inked_count} inked"
      </small>
    </div>
    <div><small>"Deadline"</small><strong>{moment_text(@outlook.deadline, this_year)}</strong></div>
    <div>
      <small class="finish-label">
        if @outlook.is_finished {
          "Finished"
        } else if @outlook.has_guesses {
          "Projected finish, partly a guess"
        } else {
          "Projected finish"
        }
      </small>
      <strong>{moment_text(@outlook.finish, this_year)}</strong>
      <Verdict outlook={@outlook}/>
    </div>
  </a>
}
