// Tells a resident whether her draft can be finished.
import icons { Icon }
import worker
import ../../share/plan { Plan }
import ../../share/town { Town }
import ./finishing { Outlook }

// A slow device says "Not sure" after this long, until its search ends.
const patience = 1500ms

// Follows a draft. Each answer is kept under the town and the draft that it's about, so a late one
// can't be taken for another's, and a correction leaves no old one showing.
pub helper forecast(town: Town, draft: Plan) {
  var known = Map<Town, Map<Plan, Outlook>>()
  var overdue: (Town, Plan)? = none

  pub live outlook: Outlook? = if @known.get(town)?.get(draft) is some(found) {
    found
  } else if @overdue == (town, draft) {
    Outlook.not_sure
  } else {
    none
  }

  task search {
    restart on town, draft

    _ = await outlook_of(draft)
  }

  task keep_time {
    run while town.size() > finishing.always_sure_up_to
    restart on town, draft

    await sleep(patience)
    @overdue = (town, draft)
  }

  pub fn outlook_of(plan: Plan) -> Outlook {
    if @known.get(town)?.get(plan) is some(found) { return found }
    searched = copy town
    found = await search_in_the_background(searched, plan)
    @known.get_or_insert(searched, Map())[plan] = found
    found
  }
}

fn search_in_the_background(town: Town, draft: Plan) -> Outlook {
  // If the worker's script can't be loaded, the page has to do the work.
  await worker.run(() => finishing.outlook(town, draft)) else finishing.outlook(town, draft)
}

pub view OutlookLine(outlook: Outlook?) {
  match outlook {
    some(:can_finish(_)) => <strong class="success">
      <Icon name={icons.circle_check}/>" Can be finished"
    </strong>
    some(:cant_finish) => <strong class="danger">
      <Icon name={icons.circle_x}/>" Can't be finished"
    </strong>
    some(:not_sure) => <strong class="warning"><Icon name={icons.circle_help}/>" Not sure"</strong>
    none => <span class="muted">"Checking…"</span>
  }
}

pub view OutlookCard(
  outlook: Outlook?,
  draft: Plan,
  is_going_back: Bool,
  on.finish: Plan,
  on.back,
) {
  <div class="card outlook" tabindex="-1">
    <span role="status"><OutlookLine outlook={outlook}/></span>
    if outlook is some(:can_finish(plan)) and plan != draft {
      <button class="small" on.click={on.finish(plan)}>"Finish it for me"</button>
    }

    // This is hidden and not removed, or its question would go with it when another window draws.
    <button
      class="small"
      hidden={outlook != :cant_finish}
      aria-busy={is_going_back}
      on.click={on.back()}
    >
      if is_going_back { "Looking back…" } else { "Back to where it worked" }
    </button>
  </div>
}
