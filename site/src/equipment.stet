// The screen for the pipettes and vessels on the bench.
import icons { Icon }
import ./attempts { attempt }
import ./kit { Pipette, Vessel }
import ./kit_dialogs { PipetteDialog, VesselDialog }
import ./kit_entries
import ./store
import ./units { volume_text }
import ./wording

type Editing = nothing | pipette(Pipette?) | vessel(Vessel?)

var editing = Editing.nothing

pub view Equipment() {
  live bench = store.plan.kit

  <div class="equipment stack">
    <header class="page-head">
      <hgroup>
        <h2>"Equipment"</h2>
        <p>"The plan is checked against these, so make them match your bench."</p>
      </hgroup>
      <button
        class="ghost"
        disabled={@bench == kit.usual_kit()}
        on.click={store.change_kit(it => it = kit.usual_kit())}
      >
        <Icon name={icons.rotate_ccw}/>"Restore the usual set"
      </button>
    </header>
    <div class="kit-cards">
      <Pipettes pipettes={@bench.pipettes}/>
      <Vessels vessels={@bench.vessels}/>
    </div>
    <label class="card limit">
      "Flag a tube if its likely error is more than"
      <input
        aria-label="Error limit"
        inputmode="decimal"
        value={wording.percent_text(@bench.error_limit) + "%"}
        on.change={attempt(() => {
          limit = kit_entries.read_percent(value)
          store.change_kit(it => it.error_limit = limit)
        })}
      />
    </label>
    match @editing {
      :nothing => {}
      :pipette(original) => <PipetteDialog original={original} on.close={@editing = :nothing}/>
      :vessel(original) => <VesselDialog original={original} on.close={@editing = :nothing}/>
    }
  </div>
}

// How far along a bar a volume is, in percent, by powers of ten.
fn along(volume: Int, pipettes: [Pipette]) -> F64 {
  least = F64(pipettes.map(it => it.least).min() else volume)
  most = F64(pipettes.map(it => it.most).max() else volume)
  (100.0 * (F64(volume) / least).log10() / max((most / least).log10(), 1.0)).round()
}

view Pipettes(pipettes: [Pipette]) {
  <KitCard title="Pipettes" add_label="Add a pipette" on.add={@editing = :pipette(none)}>
    for i, pipette in pipettes key i {
      <Item
        name={pipette.name}
        on.edit={@editing = :pipette(pipette)}
        on.remove={store.change_kit(it => _ = it.pipettes.remove(i))}
      >
        <small>
          "{volume_text(pipette.least)} to {volume_text(pipette.most)}, ±{wording.percent_text(pipette.tolerance)}%"
        </small>
        <span class="range" aria-hidden="true">
          <span
            style.left="{along(pipette.least, pipettes)}%"
            style.right="{100.0 - along(pipette.most, pipettes)}%"
          ></span>
        </span>
      </Item>
    }
    if pipettes.is_empty() {
      <li class="muted">"With no pipettes, every transfer is flagged."</li>
    }
  </KitCard>
}

view Vessels(vessels: [Vessel]) {
  <KitCard title="Vessels" add_label="Add a vessel" on.add={@editing = :vessel(none)}>
    for i, vessel in vessels key i {
      <Item
        name={vessel.name}
        on.edit={@editing = :vessel(vessel)}
        on.remove={store.change_kit(it => _ = it.vessels.remove(i))}
      >
        <small>
          "Holds {volume_text(vessel.capacity)}, of which {volume_text(vessel.remainder)} can't be drawn"
        </small>
      </Item>
    }
    if vessels.is_empty() {
      <li class="muted">"With no vessels, every tube is flagged."</li>
    }
  </KitCard>
}

view KitCard(title: Str, add_label: Str, children: view(), on.add) {
  <section class="card">
    <header class="card-head">
      <h3>{title}</h3>
      <button class="ghost small" on.click={on.add()}><Icon name={icons.plus}/>{add_label}</button>
    </header>
    <ul class="list" tabindex="-1">children()</ul>
  </section>
}

view Item(name: Str, children: view(), on.edit, on.remove) {
  <li>
    <div class="details"><strong>{name}</strong> children()</div>
    <button class="ghost icon" aria-label="Change {name}" data-tip="Change" on.click={on.edit()}>
      <Icon name={icons.pencil}/>
    </button>
    <button class="ghost icon" aria-label="Remove {name}" data-tip="Remove" on.click={on.remove()}>
      <Icon name={icons.trash_2}/>
    </button>
  </li>
}
