// Where a resident submits her draft, and sees how it compares with what the commission has.
import calls
import icons { Icon }
import locale
import widgets/dialog
import widgets/toasts
import ../../share/plan { Plan }
import ../../share/validity
import ../../src/exercises { Exercise }
import ../../src/proposals { Submitted }

pub view SubmitCard(exercise: Exercise, plan: Plan, submitted: Submitted?, is_commissioner: Bool) {
  live problems = validity.problems(exercise.town, plan)

  fn submit() {
    await Server.proposals.submit(exercise.id, plan)
    toasts.show("Thank you. The commission has your proposal.", kind: :success)
  }

  <div class="card stack finish">
    if not @problems.is_empty() {
      <h2>"Nearly there"</h2>
      for problem in @problems { <p>{problem}</p> }
    } else {
      <h2>"Your map is complete"</h2>
      if is_commissioner {
        <p>"Commissioners can try a map, but only residents submit."</p>
      } else if exercise.stage != :open {
        <p>"This exercise has closed, so it can't be submitted."</p>
      } else {
        <p>"The commission will see it with your name. Only your latest proposal counts."</p>
        <button class="primary" on.click={await submit()}>
          <Icon name={icons.send}/>
          if submitted is none { "Submit proposal" } else { "Replace my proposal" }
        </button>
      }
    }
  </div>
}

pub view Receipt(exercise: Exercise, submitted: Submitted, draft: Plan, on.restore: Plan) {
  live decision = calls.deciding_on(submitted.plan)

  fn withdraw() {
    detail = "It will stop counting. Your draft stays as it is."
    if await dialog.confirm("Withdraw your proposal?", detail: detail, accept: "Withdraw it") {
      await Server.proposals.withdraw(exercise.id, @decision.seen)
    }
  }

  <div class="alert success receipt">
    <Icon name={icons.circle_check}/>
    <p>
      "You submitted a proposal on {locale.date_time(submitted.at)}."
      if not submitted.plan.is_like(draft) { " This draft differs from it." }
    </p>
    if not submitted.plan.is_like(draft) {
      <button class="link" on.click={on.restore(submitted.plan)}>
        "Go back to what I submitted"
      </button>
    }
    if exercise.stage == :open {
      <button class="link" on.click={await withdraw()}>"Withdraw"</button>
    }
  </div>
}
