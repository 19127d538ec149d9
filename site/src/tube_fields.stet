// The fields that edit a tube. Each takes effect when it's left, and goes back to what the plan has
// if its entry is refused.
import ./attempts { attempt }
import ./edits
import ./family { Tube, stock }
import ./plan { Plan }
import ./store
import ./units { Unreadable, Volume, read_name, volume_text }
import ./wording
import ./worksheet { Step }

fn change_selected(change: fn(edit Tube) fails Unreadable) {
  attempt(() => {
    var tube = copy store.plan.family.tubes[store.selected]
    change(edit tube)
    store.commit_family(edits.update(store.plan.family, store.selected, tube))
  })
}

fn set_parent(id: Int) {
  family = store.plan.family
  parent = family.position_of(id) else return
  attempt(() => store.commit_family(edits.move(family, store.selected, parent)))
}

fn read_unless_blank(text: Str) -> Volume? {
  if text.is_blank() { none } else { units.read_volume(text) }
}

fn blank_if_zero(volume: Volume) -> Text {
  if volume == 0 { "" } else { volume_text(volume) }
}

view Entry(label: Str, text: Str, placeholder: Str = "", on.enter: Text) {
  <label>
    {label}
    <input
      value={text}
      placeholder={placeholder}
      autocomplete="off"
      spellcheck="false"
      on.change={on.enter(value)}
    />
  </label>
}

pub view MainFields(at: Size, tube: Tube) {
  <div class="field-grid">
    <Entry
      label="Name"
      text={tube.name}
      on.enter={change_selected(it => it.name = read_name(value))}
    />
    if at == stock {
      <Entry
        label="On hand"
        text={store.plan.stock_on_hand.map(volume_text) else ""}
        placeholder="Plenty"
        on.enter={attempt(() => store.commit(Plan {
          ..store.plan,
          stock_on_hand: read_unless_blank(value),
        }))}
      />
    } else {
      <ParentChoice at={at}/>
    }
    <Entry
      label="Concentration"
      text={store.plan.strength_text(tube.concentration)}
      on.enter={change_selected(
        it => it.concentration = units.read_concentration(value, store.plan.scale)
      )}
    />
    <Entry
      label="Volume needed"
      text={blank_if_zero(tube.own_use)}
      placeholder="None"
      on.enter={change_selected(it => it.own_use = read_unless_blank(value) else 0)}
    />
  </div>
}

view ParentChoice(at: Size) {
  live family = store.plan.family
  live choices = @family.possible_parents(at).map(parent => @family.tubes[parent])

  <label>
    "Made from"
    <select value={@family.parent_of(at).id} on.change={set_parent(value)}>
      for tube in @choices {
        <option value={tube.id}>
          "{tube.name} ({store.plan.strength_text(tube.concentration)})"
        </option>
      }
    </select>
  </label>
}

pub view OtherFields(at: Size, step: Step) {
  <div class="field-grid">
    if at == stock {
      <Entry
        label="Diluent"
        text={store.plan.diluent}
        on.enter={attempt(() => store.commit(Plan { ..store.plan, diluent: read_name(value) }))}
      />
    } else {
      <Entry
        label="Make at least"
        text={blank_if_zero(step.tube.at_least)}
        placeholder="What's needed"
        on.enter={change_selected(it => it.at_least = read_unless_blank(value) else 0)}
      />
    }
    <Entry
      label="Unusable remainder"
      text={step.tube.remainder.map(volume_text) else ""}
      placeholder="{volume_text(step.recipe.remainder)} (usual)"
      on.enter={change_selected(it => it.remainder = read_unless_blank(value))}
    />
  </div>
  if wording.standing_text(step, store.plan) is some(note) {
    <small class="muted series-note">{note}</small>
  }
}
