// What scenes in several files do by calling the server. Their users come from account.tests and
// people.tests, and their towns and plans from share/town.tests and share/plan.tests.
import calls { Edit, Seen }
import server/scenarios { TestClient }
import ../share/correction { times_corrected }
import ../share/entries { Entry }
import ../share/plan { Plan }
import ../share/town { Place, Population, Town, six_blocks }
import ./corrections
import ./drafts
import ./exercises { Details }
import ./sample_town { alder_bay }
import ./setup

// ## Setting the scene

// Enters a town as a new exercise, and returns its id.
pub fn entered(commissioner: TestClient, town: Town = six_blocks()) -> Text {
  id = commissioner.send(Server.exercises.create("Wards", town.limits))
  for place in town.places() {
    borders = town.neighbors(place).filter(it => it < place).map(it => town.name(it))
    commissioner.send(Server.setup.add(id, Entry { ..Entry(town, place), borders }))
  }

  id
}

// Enters a town and opens it to residents, and returns the exercise's id. The sample is added as
// its button does it, since entering it would redraw its map.
pub fn opened(commissioner: TestClient, town: Town = six_blocks()) -> Text {
  id = if town == alder_bay() {
    commissioner.send(Server.exercises.add_sample())
  } else {
    entered(commissioner, town)
  }

  commissioner.send(Server.exercises.open(id, seen_town(commissioner, id)))
  id
}

pub fn set_deadline(commissioner: TestClient, id: Str, deadline: Moment?) {
  details = commissioner.send(Server.exercises.get(id)).details
  _ = commissioner.send(Server.exercises.describe(id, Edit.of(details, Details {
    ..details,
    deadline,
  })))
}

// Corrects a population from a form that has just been opened, and accepts any warning.
pub fn correct_now(commissioner: TestClient, id: Str, place: Place, population: Population) {
  seen = times_corrected(commissioner.send(Server.exercises.get(id)).corrections, place)
  commissioner.send(
    Server.corrections.correct(id, place, Seen.of(seen), population, accepts_no_plan: true)
  )
}

pub fn save_draft(author: TestClient, id: Str, plan: Plan) {
  author.send(Server.drafts.save(id, Seen.of(author.send(Server.drafts.mine(id)).plan), plan))
}

// ## Reading back

pub fn saved_town(client: TestClient, id: Str) -> Town {
  client.send(Server.exercises.get(id)).town
}

// For a call that checks that the town hasn't changed since it was shown.
pub fn seen_town(client: TestClient, id: Str) -> Seen<Town> { Seen.of(saved_town(client, id)) }

// Returns none if there's no such neighborhood.
pub fn saved_borders(admin: TestClient, id: Str, name: Str) -> List<Text>? {
  town = saved_town(admin, id)
  Entry(town, try town.neighborhoods.find_where(it => it.name == name)).borders
}

// Each correction's place and figures, oldest first.
pub fn saved_corrections(client: TestClient, id: Str) -> List<(Int, Int, Int)> {
  corrections = client.send(Server.exercises.get(id)).corrections
  corrections.map(it => (Int(it.place), Int(it.from), Int(it.to)))
}
