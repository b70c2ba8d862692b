// What a commissioner can do to an exercise from any of its screens.
import calls { Seen }
import editing { Draft }
import icons { Icon }
import router
import widgets/dialog
import widgets/menus
import ../../share/readiness
import ../../src/exercises { Exercise }
import ./exercise_parts { limits_text }
import ./layout { Field }
import ./limits_form
import ./lost_text { unquoted_if_saved }

pub view ManageButtons(exercise: Exercise) {
  live decision = calls.deciding_on(exercise.town)
  live is_ready = readiness.obstacles(exercise.town).is_empty()
  live has_unsaved_limits = limits_form.has_unsaved_limits()
  var is_editing = false

  fn open() {
    if @has_unsaved_limits {
      fail calls.invalid(
        "Save the limits first. What you typed under “People in a district” isn't saved yet."
      )
    }

    detail = "A district will have {limits_text(exercise.town)} people. The neighborhoods, borders and limits can't be changed afterward, apart from correcting a population."
    if await dialog.confirm("Open this exercise?", detail: detail, accept: "Open it") {
      await Server.exercises.open(exercise.id, @decision.seen)
    }
  }

  fn close() {
    detail = "Residents won't be able to submit or withdraw, unless you reopen it."
    if await dialog.confirm("Close this exercise?", detail: detail, accept: "Close it") {
      await Server.exercises.close(exercise.id)
    }
  }

  fn reopen() {
    // allow(unchecked-edit): reopening fixes nothing new, so a correction needn't stop it.
    await Server.exercises.open(exercise.id, Seen.of(exercise.town))
  }

  fn duplicate() {
    id = await Server.exercises.duplicate(exercise.id)
    router.push("/exercises/{id}/setup")
  }

  fn delete() {
    if await dialog.confirm("Delete this exercise?", accept: "Delete it", is_destructive: true) {
      await Server.exercises.delete(exercise.id, @decision.seen)
      router.replace("/")
    }
  }

  <menus.Menu>
    view label() { "Manage" <Icon name={icons.chevron_down}/> }
    <menus.MenuItem on.click={@is_editing = true}>
      "Edit title, guidance and deadline"
    </menus.MenuItem>
    <menus.MenuItem on.click={await duplicate()}>"Make a copy"</menus.MenuItem>
    match exercise.stage {
      :setup => <menus.MenuItem on.click={await delete()}>"Delete"</menus.MenuItem>
      :open => <menus.MenuItem on.click={await close()}>"Close submissions"</menus.MenuItem>
      :closed => <menus.MenuItem on.click={await reopen()}>"Reopen"</menus.MenuItem>
    }
  </menus.Menu>
  if exercise.stage == :setup {
    <button
      class="primary"
      disabled={not @is_ready and not @has_unsaved_limits}
      on.click={await open()}
    >
      "Open to residents"
    </button>
  }
  if @is_editing {
    <DetailsEditor exercise={exercise} on.close={@is_editing = false}/>
  }
}

view DetailsEditor(exercise: Exercise, on.close) {
  var draft = Draft.of(exercise.details)

  <dialog.Dialog aria-label="About this exercise" on.close={on.close()}>
    <h2>"About this exercise"</h2>
    <form
      edits={edit @draft}
      key={exercise.id}
      on.submit={
        await Server.exercises.describe(exercise.id, form)
        await on.close()
      }
    >
      <Field
        label="Title"
        value={edit @draft.title}
        form-value={unquoted_if_saved(@draft.title.value(), exercise.details.title)}
        required
      />
      <label>
        "Guidance for residents"
        <textarea
          value={edit @draft.guidance}
          form-value={unquoted_if_saved(@draft.guidance.value(), exercise.details.guidance)}
        ></textarea>
      </label>
      <Field
        label="Deadline (optional)"
        type="datetime-local"
        value={edit @draft.deadline}
        form-value={unquoted_if_saved(@draft.deadline.value(), exercise.details.deadline)}
      />
      <footer>
        <button type="button" on.click={on.close()}>"Cancel"</button>
        <button class="primary">"Save"</button>
      </footer>
    </form>
  </dialog.Dialog>
}
