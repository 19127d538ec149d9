// The outline, where each tube is indented under the one that it's made from.
import icons { Icon }
import extra/tree_view
import extra/tree_view/movable
import extra/viewers/trees
import ./attempts { attempt }
import ./dye { Swatch }
import ./edits
import ./family { Refusal, stock }
import ./store
import ./units { volume_text }
import ./wording
import ./worksheet { Step }

fn tree_of(steps: [Step]) -> trees.Tree {
  trees.from_records(
    steps,
    step => trees.Item { id: "{step.tube.id}", label: step.tube.name, starts_open: true },
    step => if step.tube.depth == 0 { none } else { "{steps[step.parent_at].tube.id}" },
  )
}

fn position_of(row_id: Str?) -> Size? { store.plan.family.position_of(try (try row_id).to_int()) }

fn apply_move(move: movable.Move) {
  at = position_of(move.id) else return
  attempt(() => {
    parent = position_of(move.parent) else fail Refusal.not_an_outline
    store.commit_family(edits.move(store.plan.family, at, parent, before: position_of(move.before)))
  })
}

fn is_unused(step: Step) -> Bool {
  step.tube.depth > 0 and step.tube.own_use == 0 and step.recipe.for_children == 0
}

// The pixels that a row needs for its indent, and for each badge after the first.
fn extra_width(step: Step) -> Int {
  badges = step.flags.size + [step.tube.made is not none, is_unused(step)].count(it => it)
  16 * step.tube.depth + 36 * max(badges - 1, 0)
}

pub view Outline() {
  live content = tree_of(store.steps)
  live tree = tree_view.tree(
    @content,
    selected: "{store.steps[store.selected].tube.id}",
    selects_branches: true,
    on.select: store.select_and_reveal(value.to_int() else return),
  )

  // A click here only selects or folds, and never changes the plan.
  <div
    class="outline"
    data-every-click=""
    style.--extra-width="{store.steps.map(extra_width).max() else 0}px"
  >
    <div class="outline-head" aria-hidden="true">
      <span class="name">"Tube"</span>
      <span class="figure">"Strength"</span>
      <span class="figure optional">"Needed"</span>
      <span class="figure">"Make"</span>
      <span class="figure optional">"Transfer"</span>
      <span class="figure optional">"Error"</span>
    </div>
    <movable.Movable tree={@tree} label="Tubes" into_leaves on.move={apply_move(value)}>
      view text(row) {
        if position_of(row.id) is some(at) { <TubeLine at={at} step={store.steps[at]}/> }
      }
    </movable.Movable>
  </div>
}

view TubeLine(at: Size, step: Step) {
  <span class="tube-line">
    <Swatch family={store.plan.family} at={at}/>
    <span class="name">
      <span class="label">{step.tube.name}</span>
      if step.tube.made is not none {
        <span class="badge success"><Icon name={icons.check}/><span>"Made"</span></span>
      }
      for flag in step.flags key flag {
        <span
          class="badge flag"
          class.danger={flag != :imprecise}
          class.warning={flag == :imprecise}
        >
          <Icon name={icons.triangle_alert}/>
          <span>{wording.flag_label(flag, step, store.plan.kit)}</span>
        </span>
      }
      if is_unused(step) {
        <span class="badge" data-tip="No volume is needed, and nothing is made from it.">
          <Icon name={icons.circle_dashed}/>
          <span>"Unused"</span>
        </span>
      }
    </span>
    <span class="figure strength">{store.plan.strength_text(step.tube.concentration)}</span>
    <span class="figure optional needed">
      if step.tube.own_use > 0 { {volume_text(step.tube.own_use)} }
    </span>
    <span class="figure make">{volume_text(step.recipe.make)}</span>
    <span class="figure optional transfer" class.danger={step.flags.has(:transfer_out_of_range)}>
      if at != stock { {volume_text(step.recipe.mix.transfer)} }
    </span>
    <span class="figure optional error">
      if at != stock { {wording.likely_text(step)} }
    </span>
  </span>
}
