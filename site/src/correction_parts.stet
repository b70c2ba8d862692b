// The form that corrects a population, and the list of what has been corrected.
import calls { Seen }
import locale
import widgets/dialog
import ../../share/correction { no_plan_found, times_corrected }
import ../../share/town { Place, Population }
import ../../src/corrections
import ../../src/exercises { Exercise }
import ./exercise_parts { people }
import ./layout { Field }
import ./lost_text { SaveAnyway }

const form_id: HtmlName = "correction"

pub view CorrectPopulation(exercise: Exercise, place: Place, on.close) {
  // This stays as it was when the form opened, so the server refuses to overwrite a later figure.
  var times_seen = times_corrected(exercise.corrections, place)
  var warning: Text? = none
  live neighborhood = exercise.town.neighborhoods[place]

  action save(population: Population, accepts_no_plan: Bool) {
    skip if running

    @warning = none

    // allow(unchecked-edit): no refresh changes `times_seen`.
    await Server.corrections.correct(
      exercise.id,
      place,
      Seen.of(@times_seen),
      population,
      accepts_no_plan,
    ) catch error {
      if error.code != no_plan_found { fail error }
      @warning = error.message
      return
    }

    await on.close()
  }

  <dialog.Dialog aria-label="Correct population" on.close={on.close()}>
    <h2>"Correct {@neighborhood.name}"</h2>
    <form id={form_id} on.submit={save(form)}>
      <p class="muted">
        "It has {people(@neighborhood.population)} now. The new figure applies at once, and residents will see the correction listed."
      </p>
      <Field
        label="Population"
        name="population"
        inputmode="numeric"
        required
        autofocus
        autocomplete="off"
      />
      <footer>
        <button type="button" on.click={on.close()}>"Cancel"</button>
        <button class="primary" name="accepts_no_plan" value="false">"Save"</button>
      </footer>
    </form>
  </dialog.Dialog>
  if @warning is some(detail) {
    <SaveAnyway
      title="Save this figure anyway?"
      detail={detail}
      form={form_id}
      name="accepts_no_plan"
      value="true"
      on.decline={@warning = none}
    />
  }
}

pub view CorrectionList(exercise: Exercise) {
  if exercise.corrections.is_empty() { return }

  <section class="card corrections">
    <h2>"Corrected populations"</h2>
    <ul class="list" tabindex="0" aria-label="Corrections">
      for number, it in reverse exercise.corrections key number {
        <li>
          <div>
            "{exercise.town.name(it.place)}: {it.from.with_commas()} corrected to {it.to.with_commas()} "
            <small>{locale.moment_date(it.at)}</small>
          </div>
        </li>
      }
    </ul>
  </section>
}
