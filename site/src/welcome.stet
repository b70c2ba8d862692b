// What a visitor sees: what the site is for, and the form to sign in with.
import ../../share/geometry { Spot }
import ../../share/limits { Limits }
import ../../share/plan { Plan }
import ../../share/town { Neighborhood, Town }
import ./sign_in { SignInForm }
import ./town_map { TownMap, district_paints }

pub view Welcome() {
  live town = pictured_town()

  <main class="welcome">
    <div class="stack">
      <h1>"Draw Your Own Districts"</h1>
      <p>
        "You know which neighborhoods belong together. Group them into districts, one at a time, and send your map to the boundary commission."
      </p>
      <figure class="map-frame wide-only">
        <TownMap
          town={@town}
          paints={district_paints(@town, pictured_plan)}
          has_labels={false}
          aria-hidden="true"
        />
      </figure>
    </div>
    <SignInForm/>
  </main>
}

const pictured_plan = Plan {
  districts: [[0, 1, 5, 6, 10], [2, 3, 4, 7, 9], [11, 12, 15, 16, 17], [8, 14]],
}

// Four uneven rows of five. Each borders those that are near it.
fn pictured_town() -> Town {
  spots = List.filled_by(20, i => Spot {
    x: 170 + i % 5 * 148 + i / 5 % 2 * 64 + i * 7 % 23,
    y: 140 + i / 5 * 132 + i * 11 % 29,
  })

  var town = Town { limits: Limits { smallest: 1, largest: 5 } }
  for spot in spots {
    borders = town.places().filter(it => spots[it].point().distance(spot.point()) < 205.0)
    town.neighborhoods.push(Neighborhood { name: "Somewhere", population: 1, borders, spot })
  }

  town
}
