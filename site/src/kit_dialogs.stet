// The dialogs that add or change a pipette or a vessel. `original` is none for a new one.
import ./attempts { problem_with }
import ./form_dialog { FormDialog }
import ./kit { Pipette, Vessel }
import ./kit_entries
import ./store
import ./units { volume_text }
import ./wording

// It's found by its value, since another tab may have changed the list meanwhile.
fn put<T: Equal + Copy + Owned>(edit items: List<T>, original: T?, item: T) {
  match items.find_where(it => it == original) {
    some(at) => items[at] = item
    none => items.push(item)
  }
}

pub view PipetteDialog(original: Pipette?, on.close) {
  var name: Text = original?.name else ""
  var least = original.map(it => volume_text(it.least)) else ""
  var most = original.map(it => volume_text(it.most)) else ""
  var tolerance = original.map(it => wording.percent_text(it.tolerance)) else "1"
  var problem: Text? = none

  fn save() {
    pipette = kit_entries.read_pipette(@name, @least, @most, @tolerance)
    store.change_kit(it => {
      put(edit it.pipettes, original, pipette)
      it.pipettes.sort_by(each => each.most)
    })

    on.close()
  }

  <FormDialog
    title={if original is none { "New pipette" } else { "Change a pipette" }}
    accept="Save"
    problem={@problem}
    on.submit={@problem = problem_with(() => save())}
    on.close={on.close()}
  >
    <div class="field-grid">
      <label>"Name" <input autofocus placeholder="P10" value={edit @name}/></label>
      <label>"Tolerance, in %" <input inputmode="decimal" value={edit @tolerance}/></label>
      <label>"Smallest volume" <input placeholder="1 µL" value={edit @least}/></label>
      <label>"Largest volume" <input placeholder="10 µL" value={edit @most}/></label>
    </div>
    <p class="muted">
      "The tolerance is a share of the largest volume, and that same error is allowed all through the range."
    </p>
  </FormDialog>
}

pub view VesselDialog(original: Vessel?, on.close) {
  var name: Text = original?.name else ""
  var capacity = original.map(it => volume_text(it.capacity)) else ""
  var remainder = original.map(it => volume_text(it.remainder)) else ""
  var problem: Text? = none

  fn save() {
    vessel = kit_entries.read_vessel(@name, @capacity, @remainder)
    store.change_kit(it => {
      put(edit it.vessels, original, vessel)
      it.vessels.sort_by(each => each.capacity)
    })

    on.close()
  }

  <FormDialog
    title={if original is none { "New vessel" } else { "Change a vessel" }}
    accept="Save"
    problem={@problem}
    on.submit={@problem = problem_with(() => save())}
    on.close={on.close()}
  >
    <label>"Name" <input autofocus placeholder="PCR tube" value={edit @name}/></label>
    <div class="field-grid">
      <label>"Capacity" <input placeholder="200 µL" value={edit @capacity}/></label>
      <label>"Unusable remainder" <input placeholder="5 µL" value={edit @remainder}/></label>
    </div>
  </FormDialog>
}
