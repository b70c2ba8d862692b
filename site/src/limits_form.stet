// The form for how many people a district may have.
import editing { Draft }
import form_state
import ../../src/exercises { Exercise }
import ../../src/setup
import ./layout { Field }
import ./lost_text { restore_caret }

const form_id: HtmlName = "limits"

// This is false on a screen that doesn't have the form.
pub fn has_unsaved_limits() -> Bool { form_state.is_dirty(form_id) }

pub view LimitsForm(exercise: Exercise) {
  var draft = Draft.of(exercise.town.limits)
  live is_as_saved = @draft.value() == exercise.town.limits

  <form
    id={form_id}
    class="card"
    edits={edit @draft}
    key={exercise.id}
    on.input={
      // This stops limits that were typed back from being quoted, as lost_text.stet explains.
      if @is_as_saved {
        as_typed = copy @draft
        form.reset()
        @draft = as_typed
      }
    }
    on.submit={await Server.setup.set_limits(exercise.id, form)}
  >
    <h2>"People in a district"</h2>
    <div class="pair">
      <Field
        label="Smallest"
        id="smallest"
        inputmode="numeric"
        value={edit @draft.smallest}
        required
        on.input={if @is_as_saved { restore_caret("smallest", value, event.selection) }}
      />
      <Field
        label="Largest"
        id="largest"
        inputmode="numeric"
        value={edit @draft.largest}
        required
        on.input={if @is_as_saved { restore_caret("largest", value, event.selection) }}
      />
    </div>
    <button>"Save limits"</button>
  </form>
}
