// What the screens say about an exercise as a whole.
import locale
import ../../share/town { Town }
import ../../src/exercises { Exercise }

pub view StageBadge(exercise: Exercise) {
  match (exercise.stage, exercise.details.deadline) {
    (:setup, _) => <span class="badge warning">"Being set up"</span>
    (:open, none) => <span class="badge success">"Open"</span>
    (:open, some(end)) => <span class="badge success">"Open until {locale.date_time(end)}"</span>
    (:closed, _) => <span class="badge">"Closed"</span>
  }
}

pub fn people(count: Int) -> Text { count.with_noun("person", "people") }
pub fn neighborhoods(count: Int) -> Text { count.with_noun("neighborhood", "neighborhoods") }

pub fn limits_text(town: Town) -> Text {
  "{town.limits.smallest.with_commas()} to {town.limits.largest.with_commas()}"
}

pub fn summary(town: Town) -> Text {
  "{neighborhoods(town.size())} · {people(town.total_population())} · {limits_text(town)} in a district"
}

// How many districts the town's total allows, as in "5 districts" or "4 to 6 districts".
pub fn district_count(town: Town) -> Text {
  total = town.total_population()
  fewest = town.limits.fewest_districts(total)
  most = min(town.limits.most_districts(total), town.size())
  if fewest < most {
    "{fewest} to {most} districts"
  } else {
    fewest.with_noun("district", "districts")
  }
}
