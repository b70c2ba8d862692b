// The map on which a resident sees her districts, and can click to change them.
import extra/zoomable { Zoomable }
import widgets/toasts
import ../../share/plan { district_name }
import ../../share/town { Place, Town }
import ./drawing { Drawing }
import ./finishing { Outlook }
import ./outlook_parts { OutlookLine }
import ./town_map { Note, Paint, TownMap, district_paints }
import ./warning_parts { WarningLine }
import ./warnings { Warning }

pub view DrawingMap(
  town: Town,
  work: Drawing,
  warned: List<Warning>,
  outlook: Outlook?,
  on.change: Drawing,
) {
  fn pick(place: Place) {
    match work.plan.district_of(place) {
      some(district) if district == work.current => on.change(work.removing(place))
      some(district) => on.change(Drawing { ..work, current: district })
      none if work.may_add(town, place) => on.change(work.adding([place]))
      none => toasts.show("{town.name(place)} doesn't border {district_name(work.current)}.")
    }
  }

  <figure class="map-frame">
    <Zoomable label="Map">
      <TownMap
        town={town}
        paints={paints(town, work, warned)}
        aria-label="Your districts"
        on.pick={pick(value)}
      />
    </Zoomable>

    // This repeats what's beside the map on a wide screen, and a screen reader hears it from there.
    <div class="at-a-glance" aria-hidden="true" style.--hue="{town_map.hue(work.current)}">
      <span>
        <span class="swatch"></span>"{district_name(work.current)} · "
        <strong>{town.population(work.members()).with_commas()}</strong>
      </span>
      <OutlookLine outlook={outlook}/>
      if warned.first() is some(warning) { <WarningLine kind={warning.kind}/> }
    </div>
  </figure>
}

fn paints(town: Town, work: Drawing, warned: [Warning]) -> List<Paint> {
  var all = district_paints(town, work.plan)
  for place in work.members() {
    all[place].strength = 1.0
    all[place].mark = :chosen
  }

  for place in work.plan.unassigned(town) {
    if not work.may_add(town, place) { continue }
    all[place].mark = :offered
    if not work.members().is_empty() {
      all[place] = Paint {
        note: Note { full: "+ {all[place].note.full}", brief: "+" },
        hue: town_map.hue(work.current),
        strength: 0.15,
        mark: :offered,
      }
    }
  }

  for place in warnings.stranded(warned) { all[place].mark = :stranded }

  all
}
