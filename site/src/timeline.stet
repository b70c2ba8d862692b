// A resident's drawing, with the steps that Undo and Redo lead through.
import extra/undo
import ../../share/plan { Plan }
import ./drawing { Drawing }

pub type Timeline { pub readonly work: Drawing, history: undo.History<Drawing> }

pub type Direction = back | forward

// It has the steps that would have drawn the plan, so that Undo also works on an earlier visit's.
pub fn Timeline.new(plan: Plan) -> Timeline {
  var history = undo.History<Drawing>.new(), so_far = Plan {}
  for district, places in plan.districts {
    for place in places {
      history.record(Drawing { plan: so_far, current: district })
      so_far.assign(place, district)
      if plan.filled_in.has(place) { so_far.filled_in.push(place) }
    }
  }

  Timeline { work: Drawing(plan), history }
}

// Taking another district in hand changes no plan, and isn't a step for Undo.
pub fn Timeline.stepping_to(self, next: Drawing) -> Timeline {
  var history = copy @history
  if next.plan != @work.plan { history.record(@work) }
  Timeline { work: next, history }
}

pub fn Timeline.can_go(self, direction: Direction) -> Bool {
  if direction == :back { @history.can_undo() } else { @history.can_redo() }
}

// This does nothing if there's no such step.
pub fn Timeline.go(edit self, direction: Direction) {
  if direction == :back { @history.undo(edit @work) } else { @history.redo(edit @work) }
}
