// Tells a resident about each pocket that her draft has stranded, and what she can do about it.
import icons { Icon }
import ../../share/plan { Plan, district_name }
import ../../share/town { Place, Town }
import ./drawing { Drawing }
import ./exercise_parts { people }
import ./pockets

pub view PocketWarnings(town: Town, work: Drawing, on.change: Drawing) {
  live found = pockets.find(town, work.plan)

  // Warnings can overlap, so it takes all of their places to tell them apart.
  for pocket in @found key pocket {
    <Warning town={town} work={work} pocket={pocket} on.change={on.change(value)}/>
  }
}

// Just the first warning's heading.
pub view FirstWarning(town: Town, plan: Plan) {
  live found = pockets.find(town, plan)

  pocket = @found.first() else return
  is_the_rest = pockets.is_the_rest(town, plan, pocket)

  <strong class.warning={is_the_rest} class.danger={not is_the_rest}>
    <Icon name={icons.triangle_alert}/>" {heading(is_the_rest)}"
  </strong>
}

fn heading(is_the_rest: Bool) -> Str {
  if is_the_rest { "What's left won't divide" } else { "Stranded pocket" }
}

view Warning(town: Town, work: Drawing, pocket: List<Place>, on.change: Drawing) {
  live is_the_rest = pockets.is_the_rest(town, work.plan, pocket)
  live count = town.population(pocket)

  <div
    class="alert pocket"
    class.warning={@is_the_rest}
    class.danger={not @is_the_rest}
    role="alert"
  >
    <Icon name={icons.triangle_alert}/>
    <div>
      <strong>{heading(@is_the_rest)}</strong>
      <p>"{town.names(pocket)}: {people(@count)}, {town.limits.misfit(@count)}."</p>
      if pockets.rescuer(town, work.plan, pocket, work.current) is some(district) {
        <button
          class="small"
          on.click={on.change(Drawing { ..work, current: district }.adding(pocket))}
        >
          "Take it into {district_name(district)}"
        </button>
      } else {
        <small>"Undo, or change a district beside it."</small>
      }
    </div>
  </div>
}
