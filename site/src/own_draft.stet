// Keeps a resident's draft. Each step shows at once, and is saved behind it.
import calls { Seen }
import ../../share/plan { Plan }
import ../../src/drafts
import ./drawing { Drawing }
import ./timeline { Direction, Timeline }

// `saved` is her draft as the server last gave it.
pub helper own_draft(exercise_id: Text, saved: Plan) {
  pub var timeline = Timeline(saved)
  pub live work = @timeline.work

  // How things stood before each step that hasn't been saved yet.
  var fallbacks: List<Timeline> = []
  live is_saving = Server.drafts.save.pending_for(exercise_id) is not none

  // Once nothing is on its way, the screen shows what the server has.
  task follow_server {
    restart on saved, @is_saving

    if @is_saving { return }
    if saved != @work.plan {
      // Either a step failed, and is taken back, or another window has changed the draft. Then her
      // steps are dropped, so that Undo can't wipe that out.
      @timeline = @fallbacks.first_where(it => it.work.plan == saved) else Timeline(saved)
    }

    @fallbacks.clear()
  }

  // The server refuses this if the draft that it has isn't the one that was showing.
  pub fn show(next: Timeline) {
    if next.work.plan != @work.plan {
      @fallbacks.push(@timeline)

      // allow(unchecked-edit): a step builds on whatever is drawn, and can be undone.
      Server.drafts.save(exercise_id, Seen.of(@work.plan), next.work.plan)
    }

    @timeline = next
  }

  pub fn step_to(next: Drawing) { show(@timeline.stepping_to(next)) }

  pub fn go(direction: Direction) {
    var next = copy @timeline
    next.go(direction)
    show(next)
  }
}
