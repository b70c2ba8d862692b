// Goes around the screens of one exercise.
import ../../src/exercises
import ./exercise_parts { StageBadge, summary }
import ./layout { Shell }

pub view ExerciseLayout(id: Text, children: view()) at "/exercises/{id}" in Shell {
  live exercise = await Server.exercises.get(id)

  <title>{@exercise.details.title}</title>
  <main class="flow roomy">
    <header>
      <hgroup>
        <div class="row"><h1>{@exercise.details.title}</h1><StageBadge exercise={@exercise}/></div>
        <p>{summary(@exercise.town)}</p>
      </hgroup>
    </header>
    children()
  </main>
}
