// The running populations: in full for the district in hand, and in brief for all of them.
import icons { Icon }
import ../../share/limits { Limits }
import ../../share/plan { district_name }
import ../../share/town { Place, Town }
import ../../share/validity
import ./drawing { Drawing }
import ./exercise_parts { neighborhoods, people }
import ./town_map { hue }

pub view DistrictCard(town: Town, work: Drawing, on.change: Drawing) {
  live members = work.members()
  live next = work.plan.districts.size

  <div class="card stack district" style.--hue="{hue(work.current)}" tabindex="-1">
    <div class="row" role="status">
      <h2><span class="swatch"></span>{district_name(work.current)}</h2>
      <Verdict town={town} places={@members}/>
      <strong class="end total">{town.population(@members).with_commas()}</strong>
    </div>
    <Gauge limits={town.limits} count={town.population(@members)}/>
    if not @members.is_empty() {
      <div class="row members">
        for place in @members {
          is_filled_in = work.plan.filled_in.has(place)
          <button
            class="small"
            aria-label="Remove {town.name(place)}"
            aria-describedby={if is_filled_in { "filled-in-{place}" }}
            on.click={on.change(work.removing(place))}
          >
            {town.name(place)}
            if is_filled_in { <small id="filled-in-{place}">" filled in"</small> }
            <Icon name={icons.x}/>
          </button>
        }
      </div>
    }
    if @members.any(place => work.plan.filled_in.has(place)) {
      <div class="keep">
        <small class="muted">"What's filled in doesn't count as your choice."</small>
        <button class="small" on.click={on.change(work.keeping_as_mine())}>"Keep as mine"</button>
      </div>
    }
    if validity.condition(town, @members) == :sound and not work.plan.unassigned(town).is_empty() {
      <button class="primary" on.click={on.change(Drawing { ..work, current: @next })}>
        "Go on to {district_name(@next)}"<Icon name={icons.arrow_right}/>
      </button>
    }
  </div>
}

view Verdict(town: Town, places: List<Place>) {
  count = town.population(places)

  match validity.condition(town, places) {
    :sound => <span class="badge success">"Within limits"</span>
    :too_small => <span class="badge">
      "Needs {(town.limits.smallest - count).with_commas()} more"
    </span>
    :too_large => <span class="badge danger">
      "{(count - town.limits.largest).with_commas()} too many"
    </span>
    :in_pieces => <span class="badge danger">"Not in one piece"</span>
  }
}

// A bar that fills toward the band between the limits.
view Gauge(limits: Limits, count: Int) {
  full = F64(limits.largest) * 1.2
  (low, high) = (F64(limits.smallest) * 100.0 / full, F64(limits.largest) * 100.0 / full)

  <div class="gauge" aria-hidden="true">
    <div class="filled" style.width="{min(F64(count) * 100.0 / full, 100.0).round()}%"></div>
    <div class="band" style.left="{low.round()}%" style.right="{100.0 - high.round()}%">
      <small>{limits.smallest.with_commas()}</small>
      <small>{limits.largest.with_commas()}</small>
    </div>
  </div>
}

pub view DistrictStrip(town: Town, work: Drawing, on.change: Drawing) {
  live free = work.plan.unassigned(town)

  <div class="strip">
    for district, places in work.plan.districts key district {
      <button
        class="plain tile"
        style.--hue="{hue(district)}"
        aria-pressed={district == work.current}
        on.click={on.change(Drawing { ..work, current: district })}
      >
        <strong><span class="swatch"></span>"{district_name(district)} "</strong>
        <span>"{people(town.population(places))} "</span>
        <Verdict town={town} places={places}/>
      </button>
    }
    if not @free.is_empty() {
      <button
        class="plain tile unplaced"
        on.click={on.change(Drawing { ..work, current: work.plan.districts.size })}
      >
        <strong>"Still to place "</strong>
        <span>"{people(town.population(@free))} "</span>
        <small class="muted">{neighborhoods(@free.size)}</small>
      </button>
    }
  </div>
}
