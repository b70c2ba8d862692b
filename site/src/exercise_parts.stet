// What the screens say about an exercise as a whole.
import locale
import ../../share/town { Town }
import ../../src/exercises { Exercise }

pub view StageBadge(exercise: Exercise) {
  match (exercise.stage, exercise.details.deadline) {
    (:setup, _) => <span class="badge warning">"Being set up"</span>
    (:open, none) => <span class="badge success">"Open"</span>
    (:open, some(end)) => <span class="badge success">"Open until {locale.date_time(end)}"</span>
    (:closed, _) => <span class="badge">"Closed"</span>
  }
}

pub fn people(count: Int) -> Text { count.with_noun("person", "people") }
pub fn neighborhoods(count: Int) -> Text { count.with_noun("neighborhood", "neighborhoods") }

pub fn summary(town: Town) -> Text {
  range = "{town.limits.smallest.with_commas()} to {town.limits.largest.with_commas()}"
  "{neighborhoods(town.size())} · {people(town.total_population())} · {range} in a district"
}
