// The dialogs that add several tubes at once.
import icons { Icon }
import ./attempts { problem_with }
import ./best_parent
import ./family { stock }
import ./form_dialog { FormDialog }
import ./request_entries
import ./requests { Request }
import ./series
import ./store

type Batch = list | series

pub view BatchButtons() {
  var open: Batch? = none

  <button class="ghost small" on.click={@open = :list}>
    <Icon name={icons.clipboard_paste}/>"Paste a list"
  </button>
  <button class="ghost small" on.click={@open = :series}>
    <Icon name={icons.chevrons_right}/>"Add a series"
  </button>
  if @open == :list { <ListDialog on.close={@open = none}/> }
  if @open == :series { <SeriesDialog on.close={@open = none}/> }
}

view ListDialog(on.close) {
  var text = ""
  var problem: Text? = none

  fn add() {
    store.commit_family(
      best_parent.add_list(store.plan, request_entries.read_list(@text, store.plan.scale))
    )
    on.close()
  }

  <FormDialog
    title="Paste a list"
    accept="Add tubes"
    problem={@problem}
    on.submit={@problem = problem_with(() => add())}
    on.close={on.close()}
  >
    <label>
      "Tubes to add"
      <textarea
        aria-label="Tubes to add"
        rows="7"
        autofocus
        placeholder="Plate A, {store.plan.scale.example}, 500 µL"
        value={edit @text}
      ></textarea>
      <small>
        "Put a name, a concentration and a volume on each line, or copy three columns from a spreadsheet. Each tube goes under its best parent."
      </small>
    </label>
  </FormDialog>
}

view SeriesDialog(on.close) {
  var name = ""
  var first = ""
  var factor = "2"
  var count = "6"
  var own_use = ""
  var transfer = ""
  var parent_id: Int = store.steps[store.selected].tube.id
  var problem: Text? = none

  fn asked_for() -> List<Request> {
    request_entries.read_series(
      request_entries.read_request(@name, @first, @own_use, store.plan.scale),
      @factor,
      @count,
    )
  }

  fn add() {
    parent = store.plan.family.position_of(@parent_id) else stock
    store.commit_family(
      if @transfer.is_blank() {
        series.add_series(store.plan.family, parent, asked_for())
      } else {
        series.add_series_with_setting(
          store.plan,
          parent,
          asked_for(),
          request_entries.read_setting(@transfer, @factor),
        )
      }
    )
    on.close()
  }

  live preview = asked_for() catch _ { [] }

  <FormDialog
    title="Add a series"
    accept="Add tubes"
    problem={@problem}
    on.submit={@problem = problem_with(() => add())}
    on.close={on.close()}
  >
    <div class="field-grid">
      <label>"Series name" <input autofocus placeholder="Standard" value={edit @name}/></label>
      <label>
        "Start from"
        <select value={edit @parent_id}>
          for tube in store.plan.family.tubes {
            <option value={tube.id}>
              "{tube.name} ({store.plan.strength_text(tube.concentration)})"
            </option>
          }
        </select>
      </label>
      <label>
        "First concentration" <input placeholder={store.plan.scale.example} value={edit @first}/>
      </label>
      <label>"Volume of each" <input placeholder="500 µL" value={edit @own_use}/></label>
      <label>"Dilution factor" <input inputmode="decimal" value={edit @factor}/></label>
      <label>"Number of tubes" <input inputmode="numeric" value={edit @count}/></label>
      <label>
        "Transfer"
        <input aria-label="Transfer" placeholder="What's needed" value={edit @transfer}/>
        <small>"Fill it in to use one pipette setting."</small>
      </label>
    </div>
    <p class="muted series-preview">
      if @preview.is_empty() {
        "Each tube is made from the one before."
      } else {
        {@preview.map(it => store.plan.strength_text(it.concentration)).join(" → ")}
      }
    </p>
  </FormDialog>
}
