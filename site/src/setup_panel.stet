// A town's limits, and whether it's ready for residents.
import ../../share/readiness
import ../../share/search
import ../../share/town { Town }
import ../../src/exercises { Exercise }
import ./correction_parts { CorrectionList }
import ./exercise_parts { district_count }
import ./heading_notice { HeadingNotice }
import ./limits_form { LimitsForm }

// The children are the buttons that add neighborhoods.
pub view SetupPanel(exercise: Exercise, children: view()) {
  <aside class="stack">
    <HeadingNotice id={exercise.id}/>
    if exercise.stage == :setup {
      <div class="card stack"><h2>"Neighborhoods"</h2><div class="row">children()</div></div>
      <LimitsForm exercise={exercise}/>
      <Readiness town={exercise.town}/>
    } else {
      <div class="card stack">
        <h2>"This map is fixed"</h2>
        <p class="muted">
          "Residents' drafts and proposals depend on it. While the exercise is open, you can correct a population in the table below. To change anything else, choose “Make a copy” under Manage, and open the copy."
        </p>
      </div>
      <CorrectionList exercise={exercise}/>
    }
  </aside>
}

view Readiness(town: Town) {
  live obstacles = readiness.obstacles(town)
  live is_solvable = @obstacles.is_empty() and search.find_plan(town) is not none

  <div class="card stack readiness">
    if @obstacles.is_empty() {
      <h2>"The numbers add up"</h2>
      <p>"There are enough people for {district_count(town)}."</p>
      if @is_solvable {
        <p class="alert success">"There's at least one valid way to divide this map."</p>
      } else {
        <p class="alert warning">
          "A quick search found no valid way to divide this map. There may be none, so consider widening the limits before you open it."
        </p>
      }
    } else {
      <h2>"Before it can open"</h2>
      for obstacle in @obstacles[..min(@obstacles.size, 4)] {
        <p class="alert warning">{obstacle}</p>
      }
      if @obstacles.size > 4 { <p class="muted">"And {@obstacles.size - 4} more."</p> }
    }
  </div>
}
