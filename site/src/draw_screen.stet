// Where a resident builds her districts.
import icons { Icon }
import widgets/dialog
import widgets/shortcuts
import widgets/toasts
import ../../share/plan { Plan }
import ../../src/account
import ../../src/drafts
import ../../src/exercises { Exercise }
import ../../src/proposals { Submitted }
import ./choice_list { ChoiceList }
import ./correction_parts { CorrectionList }
import ./district_parts { DistrictCard, DistrictStrip }
import ./drawing { Drawing }
import ./drawing_map { DrawingMap }
import ./exercise_layout { ExerciseLayout }
import ./exercise_parts { neighborhoods }
import ./outlook_parts { OutlookCard }
import ./own_draft { own_draft }
import ./pocket_warnings { PocketWarnings }
import ./submit_card { Receipt, SubmitCard }
import ./timeline { Direction }

view DrawScreen(id: Text) at "/exercises/{id}/draw" in ExerciseLayout {
  live exercise = await Server.exercises.get(id)
  live saved = await Server.drafts.mine(id)
  live submitted = await Server.proposals.mine(id)
  live is_commissioner = await Server.account.is_commissioner()

  if @exercise.stage == :setup {
    <p class="empty">"Districts can be drawn once this exercise has been opened."</p>
  } else {
    if not @exercise.details.guidance.is_blank() {
      <p class="guidance">{@exercise.details.guidance}</p>
    }
    if @exercise.stage == :closed {
      <p class="alert">
        "Submissions have closed. You can still draw, but nothing more reaches the commission."
      </p>
    }
    <Workbench
      exercise={@exercise}
      saved={@saved.plan}
      submitted={@submitted}
      is_commissioner={@is_commissioner}
    />
  }
}

const commands = [
  shortcuts.Command { id: Direction.back, label: "Undo", keys: "mod+z" },
  shortcuts.Command { id: Direction.forward, label: "Redo", keys: "mod+shift+z" },
]

view Workbench(exercise: Exercise, saved: Plan, submitted: Submitted?, is_commissioner: Bool) {
  live town = exercise.town
  live draft = own_draft(exercise.id, saved)
  live work = @draft.work
  var keys = shortcuts.Listener()
  live is_submitted = submitted is some(proposal) and proposal.plan.is_like(@work.plan)
  live forecast = outlook_parts.forecast(@town, @work.plan)

  // An action keeps the `exercise` that it began with, so it needs a var to hear of a correction.
  var corrections_heard = 0

  task follow_corrections {
    restart on exercise.corrections

    @corrections_heard = exercise.corrections.size
  }

  // She agrees to lose just the draft that she's asked about. If it changes before she answers and
  // this window hasn't heard yet, the server refuses the step.
  action replace_draft(next: Plan, question: Text) {
    skip if running

    at_stake = @work.plan
    placed = at_stake.districts.flatten().size
    if placed > 0 {
      agrees = await dialog.confirm(
        question,
        detail: "You'll lose your draft, which has {neighborhoods(placed)} placed.",
        accept: "Discard my draft",
        decline: "Keep my draft",
        is_destructive: true,
      )

      if not agrees { return }
    }

    if @work.plan == at_stake {
      @draft.step_to(Drawing(next))
    } else {
      say_draft_changed("it wasn't discarded")
    }
  }

  // This undoes the steps on a copy, so nothing changes until she agrees, and then it's one save.
  action back_to_where_it_worked() {
    skip if running

    (at_stake, corrections) = (@work.plan, @corrections_heard)
    var earlier = copy @draft.timeline, count = 0, has_worked = false
    while not has_worked {
      if not earlier.can_go(:back) {
        toasts.show(
          "Undo doesn't reach a draft that's known to work, so nothing was undone.",
          kind: :warning,
          duration: 15s,
        )
        return
      }

      earlier.go(:back)
      count += 1
      has_worked = await @forecast.outlook_of(earlier.work.plan) is :can_finish(_)
      if @work.plan != at_stake { return say_draft_changed("nothing was undone") }
      if @corrections_heard != corrections { return say_corrected() }
    }

    agrees = await dialog.confirm(
      "Go back {count.with_noun("step", "steps")}?",
      detail: "That's the last draft that's known to work. Redo brings back what's undone.",
      accept: "Go back",
      decline: "Keep my draft",
    )

    if not agrees { return }
    if @corrections_heard != corrections { return say_corrected() }
    if @work.plan == at_stake {
      @draft.show(earlier)
    } else {
      say_draft_changed("nothing was undone")
    }
  }

  fn say_draft_changed(consequence: Str) {
    reason = "Your draft had changed, perhaps in another window, so {consequence}."
    toasts.show(reason, kind: :warning, duration: 15s)
  }

  // The draft that worked with the old figures may not work now.
  fn say_corrected() {
    toasts.show("A population was corrected, so nothing was undone.", kind: :warning, duration: 15s)
  }

  <div
    class="workspace"
    on.keydown={if @keys.press(event, commands) is some(direction) { @draft.go(direction) }}
  >
    if submitted is some(proposal) {
      <Receipt
        exercise={exercise}
        submitted={proposal}
        draft={@work.plan}
        on.restore={replace_draft(value, "Go back to what you submitted?")}
      />
    }
    <div class="stack">
      <DrawingMap
        town={@town}
        work={@work}
        outlook={@forecast.outlook}
        on.change={@draft.step_to(value)}
      />
      <DistrictStrip town={@town} work={@work} on.change={@draft.step_to(value)}/>
    </div>
    <aside class="stack">
      <div class="row">
        <button disabled={not @draft.timeline.can_go(:back)} on.click={@draft.go(:back)}>
          <Icon name={icons.undo_2}/>"Undo"
        </button>
        <button disabled={not @draft.timeline.can_go(:forward)} on.click={@draft.go(:forward)}>
          <Icon name={icons.redo_2}/>"Redo"
        </button>
        <button
          class="ghost end"
          disabled={@work.plan == Plan {}}
          on.click={replace_draft(Plan {}, "Start over?")}
        >
          "Start over"
        </button>
      </div>
      <OutlookCard
        outlook={@forecast.outlook}
        draft={@work.plan}
        is_going_back={back_to_where_it_worked.running}
        on.finish={@draft.step_to(@work.finished_as(value))}
        on.back={back_to_where_it_worked()}
      />
      if @work.plan.unassigned(@town).is_empty() and not @is_submitted {
        <SubmitCard
          exercise={exercise}
          plan={@work.plan}
          submitted={submitted}
          is_commissioner={is_commissioner}
        />
      }
      <DistrictCard town={@town} work={@work} on.change={@draft.step_to(value)}/>
      <PocketWarnings town={@town} work={@work} on.change={@draft.step_to(value)}/>
      <ChoiceList town={@town} work={@work} on.change={@draft.step_to(value)}/>
      <CorrectionList exercise={exercise}/>
      <small class="muted">
        <Icon name={icons.lock}/>" Your draft saves as you go, and only you can see it."
      </small>
    </aside>
  </div>
}
