// The first screen lists the exercises.
import icons { Icon }
import router
import widgets/dialog
import ../../src/account
import ../../src/exercises { Listed, Stage }
import ./exercise_parts { StageBadge, summary }
import ./layout { Field, Shell }
import ./town_map { TownMap, bare_land }

view HomeScreen() at "/" in Shell {
  live listed = await Server.exercises.list()
  live is_commissioner = await Server.account.is_commissioner()
  var is_creating = false

  <main class="flow">
    <header>
      <hgroup>
        <h1>"Districting exercises"</h1>
        <p>"Group neighborhoods into districts, and show the commission what belongs together."</p>
      </hgroup>
      if @is_commissioner {
        <button
          on.click={
            id = await Server.exercises.add_sample()
            router.push("/exercises/{id}/setup")
          }
        >
          "Add a sample town"
        </button>
        <button class="primary" on.click={@is_creating = true}>
          <Icon name={icons.plus}/>
          "New exercise"
        </button>
      }
    </header>
    if @listed.is_empty() {
      <div class="empty">
        <Icon name={icons.map}/>
        <h2>"Nothing to draw yet"</h2>
        <p>"A map appears here once the commission has set it up."</p>
      </div>
    }
    <ul class="gallery">
      for item in @listed key item.exercise.id {
        <ExerciseCard listed={item} is_commissioner={@is_commissioner}/>
      }
    </ul>
    if @is_creating { <NewExercise on.close={@is_creating = false}/> }
  </main>
}

view ExerciseCard(listed: Listed, is_commissioner: Bool) {
  exercise = listed.exercise

  <li class="card exercise">
    <TownMap
      town={exercise.town}
      paints={bare_land(exercise.town)}
      has_labels={false}
      aria-hidden="true"
    />
    <div>
      <h2>
        <a href="/exercises/{exercise.id}/{first_section(exercise.stage, is_commissioner)}">
          {exercise.details.title}
        </a>
      </h2>
      <p class="muted">{summary(exercise.town)}</p>
      <div class="row">
        <StageBadge exercise={exercise}/>
        match listed.progress {
          :not_begun => {}
          :drafting => <span class="badge">"Draft, not submitted"</span>
          :submitted => <span class="badge primary">"Submitted"</span>
        }
      </div>
    </div>
  </li>
}

table first_section(stage: Stage, is_commissioner: Bool) -> Str {
  :setup | _     => "setup"
  _      | true  => "results"
  _      | false => "draw"
}

view NewExercise(on.close) {
  <dialog.Dialog aria-label="Start an exercise" on.close={on.close()}>
    <h2>"Start an exercise"</h2>
    <form
      on.submit={
        id = await Server.exercises.create(form)
        router.push("/exercises/{id}/setup")
      }
    >
      <Field label="Title" name="title" placeholder="City council wards" required autofocus/>
      <div class="pair">
        <Field
          label="Smallest district"
          name="smallest"
          inputmode="numeric"
          placeholder="People"
          required
        />
        <Field
          label="Largest district"
          name="largest"
          inputmode="numeric"
          placeholder="People"
          required
        />
      </div>
      <p class="muted">
        "You'll enter the neighborhoods next. Residents see nothing until you open it."
      </p>
      <footer>
        <button type="button" on.click={on.close()}>"Cancel"</button>
        <button class="primary">"Create"</button>
      </footer>
    </form>
  </dialog.Dialog>
}
