// What a commissioner does to an exercise's map before it's opened.
import calls { Edit, Seen }
import server/backend { Staff }
import ../share/entries { Entry, find }
import ../share/geometry { Spot }
import ../share/limits { Limits }
import ../share/town { Place, Town }
import ./access
import ./arranging
import ./pasting
import ./state { Exercise, State }
import ./town_edits

export mutation set_limits(staff: Staff, edit db: State, id: Text, limits: Edit<Limits>) -> Limits {
  var exercise = access.exercise_to_set_up(db, staff, id)
  exercise.town.limits = limits.over(exercise.town.limits)
  db.exercises.put(id, exercise)
  exercise.town.limits
}

export mutation add(staff: Staff, edit db: State, id: Text, entry: Entry) {
  add_all(staff, edit db, id, [entry])
}

pub type Heading = pasting.Heading

// Adds every row, or none of them. It returns the one that it left out as a heading, if any.
export mutation paste(staff: Staff, edit db: State, id: Text, rows: Text) -> Heading? {
  pasted = pasting.read(rows)
  add_all(staff, edit db, id, pasted.entries)
  pasted.heading
}

fn add_all(staff: Staff, edit db: State, id: Str, entries: [Entry]) {
  var exercise = access.exercise_to_set_up(db, staff, id)
  town_edits.add(edit exercise.town, entries)
  redraw(edit exercise, added: entries.size)
  db.exercises.put(id, exercise)
}

export mutation update(
  staff: Staff,
  edit db: State,
  id: Text,
  old_name: Text,
  entry: Edit<Entry>,
) -> Entry {
  var exercise = access.exercise_to_set_up(db, staff, id)
  place = place_of(exercise.town, old_name)
  edited = entry.over(Entry(exercise.town, place))
  town_edits.update(edit exercise.town, place, edited)
  redraw(edit exercise)
  db.exercises.put(id, exercise)
  Entry(exercise.town, place)
}

export mutation remove(staff: Staff, edit db: State, id: Text, seen: Seen<Entry>) {
  var exercise = access.exercise_to_set_up(db, staff, id)
  place = place_of(exercise.town, seen.value.name)
  seen.check_unchanged(Entry(exercise.town, place))
  town_edits.remove(edit exercise.town, place)
  redraw(edit exercise)
  db.exercises.put(id, exercise)
}

export mutation move(staff: Staff, edit db: State, id: Text, name: Text, spot: Spot) {
  var exercise = access.exercise_to_set_up(db, staff, id)
  place = place_of(exercise.town, name)
  exercise.town.neighborhoods[place].spot = spot
  exercise.is_arranged_by_hand = true
  db.exercises.put(id, exercise)
}

export mutation arrange(staff: Staff, edit db: State, id: Text) {
  var exercise = access.exercise_to_set_up(db, staff, id)
  exercise.is_arranged_by_hand = false
  redraw(edit exercise)
  db.exercises.put(id, exercise)
}

// `added` is how many neighborhoods at the end of the list are new.
fn redraw(edit exercise: Exercise, added: Size = 0) {
  claim arranging.only_spots_differ(old exercise.town, exercise.town)

  edit town = exercise.town
  if not exercise.is_arranged_by_hand { return arranging.arrange(edit town) }
  for place in town.size() - added..town.size() { arranging.fit_in(edit town, place) }
}

fn place_of(town: Town, name: Str) -> Place {
  find(town, name) else fail calls.invalid("Someone has renamed or removed {name}.")
}
