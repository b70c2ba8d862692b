// The neighborhoods that could join the district in hand.
import icons { Icon }
import ../../share/plan { district_name }
import ../../share/town { Place, Town }
import ./drawing { Choice, Drawing }
import ./exercise_parts { neighborhoods }
import ./warnings { Warning }

pub view ChoiceList(town: Town, work: Drawing, warned: List<Warning>, on.change: Drawing) {
  live choices = work.choices(town, warned).sorted_by(choice => choice.taken_from is not none)

  <div class="card choices" tabindex="-1">
    <h3>
      if work.members().is_empty() {
        "Pick a neighborhood to start from"
      } else {
        "Add a bordering neighborhood"
      }
    </h3>
    if @choices.is_empty() { <p class="muted">"There are none left."</p> }
    <ul>
      for choice in @choices {
        <li>
          <ChoiceButton
            town={town}
            choice={choice}
            on.pick={on.change(work.adding([choice.place]))}
          />
        </li>
      }
    </ul>
  </div>
}

view ChoiceButton(town: Town, choice: Choice, on.pick) {
  place = choice.place

  <button
    class="plain"
    aria-label="Add {town.name(place)}"
    aria-describedby="notes-{place} sum-{place}"
    on.click={on.pick()}
  >
    <Icon name={if choice.taken_from is none { icons.plus } else { icons.arrow_left_right }}/>
    <span class="name">
      "{town.name(place)} "
      <span id="notes-{place}">
        if choice.taken_from is some(district) {
          <small class="muted">"From {district_name(district)} "</small>
        }
        if choice.new_total > town.limits.largest {
          <small class="danger">"Goes over the limit "</small>
        } else if not choice.cuts_off.is_empty() {
          <small class="warning">"Cuts off {in_brief(town, choice.cuts_off)} "</small>
        }
      </span>
    </span>
    <span class="number" id="sum-{place}">
      added = town.population([place])
      if added != choice.new_total { <span class="muted">"+{added.with_commas()} → "</span> }
      {choice.new_total.with_commas()}
    </span>
  </button>
}

fn in_brief(town: Town, places: [Place]) -> Text {
  if places.size <= 2 { town.names(places) } else { neighborhoods(places.size) }
}
