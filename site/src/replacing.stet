// "Start over", "Go back to what I submitted" and "Back to where it worked", which replace a whole
// draft. She only loses work that she has agreed to lose: each notes what's at stake, and then
// changes nothing unless `agrees` says so. If another window has changed the draft and this one
// hasn't heard yet, the server refuses the step.
import widgets/dialog
import widgets/toasts
import ../../share/plan { Plan }
import ./drawing { Drawing }
import ./exercise_parts { neighborhoods }
import ./outlook_parts { forecast }
import ./own_draft { own_draft }

// What a question is about. Her answer only counts while this still holds.
data Stake {
  plan: Plan,
  corrections: Size? = none,  // How many there have been, if the question rests on the populations.
  otherwise: Text,            // What she's told came of it, if it no longer holds.
}

pub helper replacing(draft: own_draft, outlooks: forecast, corrections: Size) {
  pub live is_going_back = go_back_to_where_it_worked.running

  // An action sees the parameters that it began with, even through a live value. So what a stake
  // is compared with has to be in a var, as the draft is.
  var latest_corrections = corrections

  task follow_corrections {
    restart on corrections

    @latest_corrections = corrections
  }

  pub action replace_with(next: Plan, title: Text) {
    skip if running

    stake = Stake { plan: draft.work.plan, otherwise: "it wasn't discarded" }
    placed = stake.plan.districts.flatten().size
    detail = "You'll lose your draft, which has {neighborhoods(placed)} placed."
    if placed == 0 or await agrees(stake, title, detail, "Discard my draft", is_destructive: true) {
      draft.step_to(Drawing(next))
    }
  }

  // This undoes the steps on a copy, so nothing changes until she agrees, and then it's one save.
  pub action go_back_to_where_it_worked() {
    skip if running

    stake = Stake { plan: draft.work.plan, corrections, otherwise: "nothing was undone" }
    var earlier = copy draft.timeline, steps = 0, has_worked = false
    while not has_worked {
      if not earlier.can_go(:back) {
        return warn("Undo doesn't reach a draft that's known to work, so nothing was undone.")
      }

      earlier.go(:back)
      steps += 1
      has_worked = await outlooks.outlook_of(earlier.work.plan) is :can_finish(_)
      if not (has_same_draft(stake) and has_same_figures(stake)) { return }
    }

    title = "Go back {steps.with_noun("step", "steps")}?"
    detail = "That's the last draft that's known to work. Redo brings back what's undone."
    if await agrees(stake, title, detail, "Go back") { draft.show(earlier) }
  }

  // Whether she accepts, and what she was asked about hasn't changed in the meantime.
  fn agrees(
    stake: Stake,
    title: Str,
    detail: Str,
    accept: Str,
    is_destructive: Bool = false,
  ) -> Bool {
    accepts = await dialog.confirm(
      title,
      detail: detail,
      accept: accept,
      decline: "Keep my draft",
      is_destructive: is_destructive,
    )

    accepts and has_same_figures(stake) and has_same_draft(stake)
  }

  // If the answer is no, this and the next tell her why.
  fn has_same_draft(stake: Stake) -> Bool {
    if draft.work.plan == stake.plan { return true }
    warn("Your draft had changed, perhaps in another window, so {stake.otherwise}.")
    false
  }

  fn has_same_figures(stake: Stake) -> Bool {
    if stake.corrections is none or stake.corrections == @latest_corrections { return true }
    warn("A population was corrected, so {stake.otherwise}.")
    false
  }
}

fn warn(reason: Str) { toasts.show(reason, kind: :warning, duration: 15s) }
