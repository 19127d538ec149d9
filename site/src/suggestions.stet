// What's wrong with the selected tube, and what can be done about it.
import icons { Icon }
import ./advice { advice_for }
import ./plan { Plan }
import ./proposals { Change }
import ./remedies { Remedy }
import ./store
import ./units { volume_text }
import ./wording
import ./worksheet { Step }

fn title_of(change: Change, plan: Plan) -> Text {
  match change {
    :new_parent(parent) => "Make it from {plan.family.tubes[parent].name}"
    :make_more(volume) => "Make {volume_text(volume)} instead"
    :intermediates(_, [_]) => "Insert an intermediate tube"
    :intermediates(_, links) => "Insert {links.size} intermediate tubes"
  }
}

fn route_of(change: Change, plan: Plan) -> Text? {
  :intermediates(parent_at, links) = change else return none
  stops = links.map(link => plan.strength_text(link.concentration))
  "{plan.family.tubes[parent_at].name} → {stops.join(" → ")}"
}

fn outcome_text(step: Step, plan: Plan) -> Text {
  figures = "Transfer {volume_text(step.recipe.mix.transfer)}, error {wording.likely_text(step)}"
  if step.flags.is_empty() { return figures }

  left = step.flags.map(flag => wording.flag_label(flag, step, plan.kit).lower_ascii())
  "{figures}. Flagged as: {left.join(", ")}"
}

fn apply(remedy: Remedy) {
  store.commit_family(remedy.family)
  Window.focus("inspector")
}

pub view Suggestions(at: Size, step: Step) {
  live offered = remedies.remedies_for(store.plan, store.steps, at)

  <section class="trouble" class.mild={step.flags == [:imprecise]} aria-label="Problems">
    for flag in step.flags key flag {
      <p class="problem">
        <Icon name={icons.triangle_alert}/>
        <span>{wording.flag_sentence(flag, step, store.plan)}</span>
      </p>
    }
    for i, remedy in @offered key i {
      <RemedyButton remedy={remedy}/>
    }
    if @offered.is_empty() and step.flags.first() is some(flag) {
      <p class="advice">{advice_for(store.plan, at, flag)}</p>
    }
  </section>
}

view RemedyButton(remedy: Remedy) {
  <button class="plain remedy" on.click={apply(remedy)}>
    match remedy.change {
      :new_parent(_) => <Icon name={icons.git_branch}/>
      :make_more(_) => <Icon name={icons.beaker}/>
      :intermediates(_, _) => <Icon name={icons.test_tubes}/>
    }
    <span>
      <strong>{title_of(remedy.change, store.plan)}</strong>
      if route_of(remedy.change, store.plan) is some(route) { <small>{route}</small> }
      <small>{outcome_text(remedy.outcome, store.plan)}</small>
    </span>
    <Icon name={icons.chevron_right}/>
  </button>
}
