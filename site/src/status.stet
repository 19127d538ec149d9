// Says whether the plan is ready. It names the flagged tubes, since a folded branch may hide one.
import icons { Icon }
import widgets/toasts
import ./remedies
import ./store

const most_named = 5

fn fix_all() {
  before = store.plan.family.tubes.size
  family = remedies.fix_all(store.plan)
  if family == store.plan.family {
    return toasts.show("No simple change helps. Select a flagged tube for advice.", kind: :warning)
  }

  store.commit_family(family)
  added = family.tubes.size - before
  toasts.show(
    if added == 0 {
      "Took the best suggestions, which needed no new tubes."
    } else {
      "Took the best suggestions, and added {added.with_noun("intermediate tube")}."
    }
  )
}

pub view Status() {
  live flagged = store.steps.filter(step => not step.flags.is_empty()).map(step => step.tube)

  <div class="plan-status" class.flagged={not @flagged.is_empty()}>
    if @flagged.is_empty() {
      <Icon name={icons.circle_check}/>
      <p role="status">
        if store.steps.size == 1 {
          "Add the tubes that your experiments need."
        } else {
          "Ready. Every volume is within a pipette's range."
        }
      </p>
    } else {
      <Icon name={icons.triangle_alert}/>
      <p role="status">
        <strong>"{@flagged.size.with_noun("tube needs", "tubes need")} attention"</strong>
        for tube in @flagged[..min(@flagged.size, most_named)] {
          <button class="link" on.click={store.select_and_reveal(tube.id)}>{tube.name}</button>
        }
        if @flagged.size > most_named { <span>"and {@flagged.size - most_named} more"</span> }
      </p>
      <button class="primary" on.click={fix_all()}>
        <Icon name={icons.wand_sparkles}/>"Fix all"
      </button>
    }
  </div>
}
