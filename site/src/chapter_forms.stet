// The dialogs that open a chapter, change it, and move its deadline.
import calls
import editing { Draft }
import router
import widgets/dialog
import ../../share/japan_time { JapanTime }
import ../../src/chapters { Details }
import ./layout { Field }

pub view OpenChapterDialog(studio_id: Text, on.close) {
  <dialog.Dialog aria-label="Open a chapter" on.close={on.close()}>
    <h2>"Open a chapter"</h2>
    <form
      on.submit={
        id = await Server.chapters.open(studio_id, form)
        router.push("/chapters/{id}")
      }
    >
      <Field label="Title" name="title" required autocomplete="off"/>
      <Field label="Pages" name="page_count" type="number" value="19" required/>
      <div class="field-pair">
        <Field label="Deadline" name="deadline.date" type="date" required/>
        <Field label="Time in Japan" name="deadline.time" type="time" value="18:00" required/>
      </div>
      <p class="muted">"Once the chapter is open, only an editor can move its deadline."</p>
      <footer>
        <button type="button" on.click={on.close()}>"Cancel"</button>
        <button class="primary">"Open chapter"</button>
      </footer>
    </form>
  </dialog.Dialog>
}

pub view DeadlineDialog(id: Text, deadline: Moment, on.close) {
  var draft = Draft.of(JapanTime(deadline))

  <dialog.Dialog aria-label="Move the deadline" on.close={on.close()}>
    <h2>"Move the deadline"</h2>
    <form
      edits={edit @draft}
      key={id}
      on.submit={
        await Server.chapters.move_deadline(id, form)
        on.close()
      }
    >
      <div class="field-pair">
        <Field label="Date" type="date" value={edit @draft.date} required/>
        <Field label="Time in Japan" type="time" value={edit @draft.time} required/>
      </div>
      <footer>
        <button type="button" on.click={on.close()}>"Cancel"</button>
        <button class="primary">"Move it"</button>
      </footer>
    </form>
  </dialog.Dialog>
}

pub view DetailsDialog(id: Text, details: Details, on.close) {
  var draft = Draft.of(details)
  live decision = calls.deciding_on(details)

  fn delete() {
    detail = "Its estimates and check-ins go too, for everyone. This can't be undone."
    if await dialog.confirm(
      "Delete {details.title}?",
      detail,
      accept: "Delete it",
      is_destructive: true,
    ) {
      await Server.chapters.delete(id, @decision.seen)
      router.push("/")
    }
  }

  <dialog.Dialog aria-label="Edit the chapter" on.close={on.close()}>
    <h2>"Edit the chapter"</h2>
    <form
      edits={edit @draft}
      key={id}
      on.submit={
        await Server.chapters.change(id, form)
        on.close()
      }
    >
      <Field label="Title" value={edit @draft.title} required/>
      <Field label="Pages" type="number" value={edit @draft.page_count} required/>
      <p class="muted">"Pages are added and dropped at the end."</p>
      <footer>
        <button type="button" class="ghost apart" on.click={await delete()}>
          "Delete chapter"
        </button>
        <button type="button" on.click={on.close()}>"Cancel"</button>
        <button class="primary">"Save"</button>
      </footer>
    </form>
  </dialog.Dialog>
}
