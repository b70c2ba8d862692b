// A town's limits, and whether it's ready for residents.
import editing { Draft }
import ../../share/readiness
import ../../share/search
import ../../share/town { Town }
import ../../src/exercises { Exercise }
import ../../src/setup
import ./correction_parts { CorrectionList }
import ./exercise_parts { district_count }
import ./heading_notice { HeadingNotice }
import ./layout { Field }
import ./lost_text { restore_caret }

// The children are the buttons that add neighborhoods.
pub view SetupPanel(exercise: Exercise, children: view()) {
  <aside class="stack">
    <HeadingNotice id={exercise.id}/>
    if exercise.stage == :setup {
      <div class="card stack"><h2>"Neighborhoods"</h2><div class="row">children()</div></div>
      <LimitsForm exercise={exercise}/>
      <Readiness town={exercise.town}/>
    } else {
      <div class="card stack">
        <h2>"This map is fixed"</h2>
        <p class="muted">
          "Residents' drafts and proposals depend on it. While the exercise is open, you can correct a population in the table below. To change anything else, choose “Make a copy” under Manage, and open the copy."
        </p>
      </div>
      <CorrectionList exercise={exercise}/>
    }
  </aside>
}

view LimitsForm(exercise: Exercise) {
  var draft = Draft.of(exercise.town.limits)
  live is_as_saved = @draft.value() == exercise.town.limits

  <form
    id="limits"
    class="card"
    edits={edit @draft}
    key={exercise.id}
    on.input={
      // This stops limits that were typed back from being quoted, as lost_text.stet explains.
      if @is_as_saved {
        as_typed = copy @draft
        form.reset()
        @draft = as_typed
      }
    }
    on.submit={await Server.setup.set_limits(exercise.id, form)}
  >
    <h2>"People in a district"</h2>
    <div class="pair">
      <Field
        label="Smallest"
        id="smallest"
        inputmode="numeric"
        value={edit @draft.smallest}
        required
        on.input={if @is_as_saved { restore_caret("smallest", value, event.selection) }}
      />
      <Field
        label="Largest"
        id="largest"
        inputmode="numeric"
        value={edit @draft.largest}
        required
        on.input={if @is_as_saved { restore_caret("largest", value, event.selection) }}
      />
    </div>
    <button>"Save limits"</button>
  </form>
}

view Readiness(town: Town) {
  live obstacles = readiness.obstacles(town)
  live is_solvable = @obstacles.is_empty() and search.find_plan(town) is not none

  <div class="card stack readiness">
    if @obstacles.is_empty() {
      <h2>"The numbers add up"</h2>
      <p>"There are enough people for {district_count(town)}."</p>
      if @is_solvable {
        <p class="alert success">"There's at least one valid way to divide this map."</p>
      } else {
        <p class="alert warning">
          "A quick search found no valid way to divide this map. There may be none, so consider widening the limits before you open it."
        </p>
      }
    } else {
      <h2>"Before it can open"</h2>
      for obstacle in @obstacles[..min(@obstacles.size, 4)] {
        <p class="alert warning">{obstacle}</p>
      }
      if @obstacles.size > 4 { <p class="muted">"And {@obstacles.size - 4} more."</p> }
    }
  </div>
}
