// Shows commissioners which neighborhoods residents keep together.
import icons { Icon }
import extra/zoomable { Zoomable }
import ../../share/town { Place, Town }
import ../../src/exercises
import ../../src/results { Tallies }
import ./exercise_layout { ExerciseLayout }
import ./pair_table { PairTable, ShareBar }
import ./togetherness
import ./town_map { Note, Paint, TownMap, hue }

view ResultsScreen(id: Text) at "/exercises/{id}/results" in ExerciseLayout {
  live exercise = await Server.exercises.get(id)
  live tallies = await Server.results.tallies(id)

  if @tallies.residents == 0 {
    <div class="empty">
      <Icon name={icons.inbox}/>
      <h2>"Nothing to count yet"</h2>
      <p>"As residents submit, you'll see here which neighborhoods they keep together."</p>
    </div>
  } else {
    <Overview town={@exercise.town} tallies={@tallies}/>
    <PairTable town={@exercise.town} tallies={@tallies}/>
  }
}

view Overview(town: Town, tallies: Tallies) {
  var least_percent = 70
  var focus: Place? = none
  live groups = togetherness.communities(tallies, @least_percent)
  live paints = if @focus is some(place) {
    partner_paints(tallies, place)
  } else {
    group_paints(town, @groups)
  }

  <div class="workspace">
    <figure class="map-frame">
      <Zoomable label="Map">
        <TownMap
          town={town}
          paints={@paints}
          aria-label="What residents keep together"
          on.pick={@focus = if @focus == value { none } else { value }}
        />
      </Zoomable>
    </figure>
    <aside class="card stack findings">
      <hgroup>
        <h2>"{tallies.residents.with_noun("resident", "residents")} counted"</h2>
        <p>"Each counts once, by their latest proposal."</p>
        <p>
          "Only their own choices keep a pair together. Its share leaves out anyone who had both neighborhoods filled in by the app."
        </p>
      </hgroup>
      <select aria-label="Look at" value={edit @focus}>
        <option value="">"The whole map"</option>
        for place in town.places().sorted_by(it => town.name(it)) {
          <option value={place}>{town.name(place)}</option>
        }
      </select>
      if @focus is some(place) {
        <PartnerList town={town} tallies={tallies} place={place}/>
      } else {
        <label>
          "Groups in which every pair is kept together by at least {@least_percent}%"
          <input
            type="range"
            aria-label="Least share"
            min="50"
            max="100"
            step="5"
            value={edit @least_percent}
          />
        </label>
        <Groups town={town} tallies={tallies} groups={@groups}/>
      }
    </aside>
  </div>
}

view Groups(town: Town, tallies: Tallies, groups: List<List<Place>>) {
  if groups.is_empty() {
    <p class="muted">"No two neighborhoods are kept together that often."</p>
  }
  <ul class="list">
    for number, group in groups key number {
      support = togetherness.least_support(tallies, group)
      <li style.--hue="{hue(number)}">
        <div>
          <strong><span class="swatch"></span>"Group {number + 1} "</strong>
          <small>"{group.map(place => town.name(place)).join(", ")} "</small>
        </div>
        <span class="number muted">"at least {support.with_noun("resident", "residents")}"</span>
      </li>
    }
  </ul>
}

view PartnerList(town: Town, tallies: Tallies, place: Place) {
  live partners = togetherness.partners(tallies, place)

  <p class="muted">
    if @partners.kept_with.is_empty() and togetherness.is_nothing_filled_in(tallies) {
      "Everyone gives {town.name(place)} a district of its own."
    } else if @partners.kept_with.is_empty() {
      "Nobody has chosen to keep {town.name(place)} with another neighborhood."
    } else {
      "How often each shares a district with {town.name(place)}"
    }
  </p>
  <ul class="list">
    for pair in @partners.kept_with key pair.second {
      <li>
        <div>"{town.name(pair.second)} "</div>
        <ShareBar share={pair.share}/>
        <span class="number muted out-of">" {pair.together} of {pair.with_a_say}"</span>
      </li>
    }
  </ul>
  if not @partners.with_no_say.is_empty() {
    <p class="muted">
      "It has no share with {town.names(@partners.with_no_say)}, since nobody has a say."
    </p>
  }
}

fn group_paints(town: Town, groups: [List<Place>]) -> List<Paint> {
  var paints = List.filled(town.size(), Paint {})
  for number, group in groups {
    for place in group {
      paints[place] = Paint { note: Note("Group {number + 1}"), hue: hue(number) }
    }
  }

  paints
}

fn partner_paints(tallies: Tallies, focus: Place) -> List<Paint> {
  var paints = List.filled_by(tallies.together.size, place => {
    pair = togetherness.pair(tallies, focus, place) else return Paint { note: Note("No share") }
    if pair.together == 0 {
      Paint {}
    } else {
      Paint { note: Note("{pair.share}%"), hue: hue(0), strength: F64(pair.share) / 100.0 }
    }
  })

  paints[focus] = Paint { hue: hue(2), strength: 0.9, mark: :chosen }
  paints
}
