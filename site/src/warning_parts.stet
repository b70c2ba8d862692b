// Tells a resident about land that her draft has made unusable, and what she can do about it.
import icons { Icon }
import ../../share/plan { district_name }
import ../../share/town { Town }
import ./drawing { Drawing }
import ./exercise_parts { people }
import ./pockets
import ./warnings { Kind, Warning }

table heading(kind: Kind) -> Str {
  :corner    => "Stranded pocket"
  :remainder => "What's left won't divide"
}

// Just a warning's heading.
pub view WarningLine(kind: Kind) {
  <strong class.warning={kind == :remainder} class.danger={kind == :corner}>
    <Icon name={icons.triangle_alert}/>" {heading(kind)}"
  </strong>
}

pub view WarningCard(town: Town, work: Drawing, warning: Warning, on.change: Drawing) {
  live count = town.population(warning.land)

  <div
    class="alert pocket"
    class.warning={warning.kind == :remainder}
    class.danger={warning.kind == :corner}
    role="alert"
  >
    <Icon name={icons.triangle_alert}/>
    <div>
      <strong>{heading(warning.kind)}</strong>
      <p>"{town.names(warning.land)}: {people(@count)}, {town.limits.misfit(@count)}."</p>
      if pockets.rescuer(town, work.plan, warning.land, work.current) is some(district) {
        <button
          class="small"
          on.click={on.change(Drawing { ..work, current: district }.adding(warning.land))}
        >
          "Take it into {district_name(district)}"
        </button>
      } else {
        <small>"Undo, or change a district beside it."</small>
      }
    </div>
  </div>
}
