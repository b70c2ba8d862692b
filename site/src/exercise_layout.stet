// Goes around the screens of one exercise.
import router
import widgets/tabs
import ../../src/account
import ../../src/exercises
import ./exercise_parts { StageBadge, summary }
import ./layout { Shell }
import ./manage { ManageButtons }

// A case's name is the end of its address. Residents only have `draw`, and so get no tabs.
table Section | label: Str {
  results     | "Kept together"
  proposals   | "Proposals"
  setup       | "Neighborhoods"
  draw        | "Try it"
}

pub view ExerciseLayout(id: Text, children: view()) at "/exercises/{id}" in Shell {
  live exercise = await Server.exercises.get(id)
  live is_commissioner = await Server.account.is_commissioner()
  live section = Section.from_name(router.segments().get(2) else "") else :draw

  <title>{@exercise.details.title}</title>
  <main class="flow compact">
    <header>
      <hgroup>
        <div class="row"><h1>{@exercise.details.title}</h1><StageBadge exercise={@exercise}/></div>
        <p>{summary(@exercise.town)}</p>
      </hgroup>
      if @is_commissioner { <ManageButtons exercise={@exercise}/> }
    </header>
    if @is_commissioner and @exercise.stage != :setup {
      <tabs.Tabs
        id="sections"
        aria-label="Sections"
        items={Section.all}
        selected={@section}
        on.select={router.push("/exercises/{id}/{value.name}")}
      >
        view label(tab) { {tab.label} }
      </tabs.Tabs>
      <tabs.Panel id="sections" class="stack">children()</tabs.Panel>
    } else {
      children()
    }
  </main>
}
