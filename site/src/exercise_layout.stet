// Goes around the screens of one exercise.
import ../../src/account
import ../../src/exercises
import ./exercise_parts { StageBadge, summary }
import ./layout { Shell }
import ./manage { ManageButtons }

pub view ExerciseLayout(id: Text, children: view()) at "/exercises/{id}" in Shell {
  live exercise = await Server.exercises.get(id)
  live is_commissioner = await Server.account.is_commissioner()

  <title>{@exercise.details.title}</title>
  <main class="flow roomy">
    <header>
      <hgroup>
        <div class="row"><h1>{@exercise.details.title}</h1><StageBadge exercise={@exercise}/></div>
        <p>{summary(@exercise.town)}</p>
      </hgroup>
      if @is_commissioner { <ManageButtons exercise={@exercise}/> }
    </header>
    children()
  </main>
}
