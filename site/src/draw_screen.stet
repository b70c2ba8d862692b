// Where a resident builds her districts.
import icons { Icon }
import widgets/shortcuts
import ../../share/plan { Plan }
import ../../src/account
import ../../src/drafts
import ../../src/exercises { Exercise }
import ../../src/proposals { Submitted }
import ./choice_list { ChoiceList }
import ./correction_parts { CorrectionList }
import ./district_parts { DistrictCard, DistrictStrip }
import ./drawing_map { DrawingMap }
import ./exercise_layout { ExerciseLayout }
import ./outlook_parts { OutlookCard }
import ./own_draft { own_draft }
import ./replacing { replacing }
import ./submit_card { Receipt, SubmitCard }
import ./timeline { Direction }
import ./warning_parts { WarningCard }
import ./warnings

view DrawScreen(id: Text) at "/exercises/{id}/draw" in ExerciseLayout {
  live exercise = await Server.exercises.get(id)
  live saved = await Server.drafts.mine(id)
  live submitted = await Server.proposals.mine(id)
  live is_commissioner = await Server.account.is_commissioner()

  if @exercise.stage == :setup {
    <p class="empty">"Districts can be drawn once this exercise has been opened."</p>
  } else {
    if not @exercise.details.guidance.is_blank() {
      <p class="guidance">{@exercise.details.guidance}</p>
    }
    if @exercise.stage == :closed {
      <p class="alert">
        "Submissions have closed. You can still draw, but nothing more reaches the commission."
      </p>
    }
    <Workbench
      exercise={@exercise}
      saved={@saved.plan}
      submitted={@submitted}
      is_commissioner={@is_commissioner}
    />
  }
}

const commands = [
  shortcuts.Command { id: Direction.back, label: "Undo", keys: "mod+z" },
  shortcuts.Command { id: Direction.forward, label: "Redo", keys: "mod+shift+z" },
]

view Workbench(exercise: Exercise, saved: Plan, submitted: Submitted?, is_commissioner: Bool) {
  live town = exercise.town
  live draft = own_draft(exercise.id, saved)
  live work = @draft.work
  live is_submitted = submitted is some(proposal) and proposal.plan.is_like(@work.plan)
  live warned = warnings.find(@town, @work.plan)
  live forecast = outlook_parts.forecast(@town, @work.plan)
  live replacer = replacing(@draft, @forecast, exercise.corrections.size)
  var keys = shortcuts.Listener()

  <div
    class="workspace"
    on.keydown={if @keys.press(event, commands) is some(direction) { @draft.go(direction) }}
  >
    if submitted is some(proposal) {
      <Receipt
        exercise={exercise}
        submitted={proposal}
        draft={@work.plan}
        on.restore={@replacer.replace_with(value, "Go back to what you submitted?")}
      />
    }
    <div class="stack">
      <DrawingMap
        town={@town}
        work={@work}
        warned={@warned}
        outlook={@forecast.outlook}
        on.change={@draft.step_to(value)}
      />
      <DistrictStrip town={@town} work={@work} on.change={@draft.step_to(value)}/>
    </div>
    <aside class="stack">
      <div class="row">
        <button disabled={not @draft.timeline.can_go(:back)} on.click={@draft.go(:back)}>
          <Icon name={icons.undo_2}/>"Undo"
        </button>
        <button disabled={not @draft.timeline.can_go(:forward)} on.click={@draft.go(:forward)}>
          <Icon name={icons.redo_2}/>"Redo"
        </button>
        <button
          class="ghost end"
          disabled={@work.plan == Plan {}}
          on.click={@replacer.replace_with(Plan {}, "Start over?")}
        >
          "Start over"
        </button>
      </div>
      <OutlookCard
        outlook={@forecast.outlook}
        draft={@work.plan}
        is_going_back={@replacer.is_going_back}
        on.finish={@draft.step_to(@work.finished_as(value))}
        on.back={@replacer.go_back_to_where_it_worked()}
      />
      if @work.plan.unassigned(@town).is_empty() and not @is_submitted {
        <SubmitCard
          exercise={exercise}
          plan={@work.plan}
          submitted={submitted}
          is_commissioner={is_commissioner}
        />
      }
      <DistrictCard town={@town} work={@work} on.change={@draft.step_to(value)}/>
      for warning in @warned {
        <WarningCard town={@town} work={@work} warning={warning} on.change={@draft.step_to(value)}/>
      }
      <ChoiceList town={@town} work={@work} warned={@warned} on.change={@draft.step_to(value)}/>
      <CorrectionList exercise={exercise}/>
      <small class="muted">
        <Icon name={icons.lock}/>" Your draft saves as you go, and only you can see it."
      </small>
    </aside>
  </div>
}
