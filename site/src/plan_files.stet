// Starts, saves and opens whole plans. Each keeps the equipment, which belongs to the bench.
import browser
import icons { Icon }
import json
import uploads
import widgets/dialog
import widgets/toasts
import ./attempts { problem_with }
import ./example
import ./family { Family, Tube, stock }
import ./form_dialog { FormDialog }
import ./plan { Plan }
import ./rack
import ./store
import ./units

const replacement_warning = "This replaces the plan that's open, and its ticks. Undo can bring them back until the page is reloaded."

fn switch_to(plan: Plan) {
  store.start_without_ticks(Plan { ..plan, kit: store.plan.kit })
  store.select(plan.family.tubes[stock].id)
}

fn save_file() {
  name = store.plan.family.tubes[stock].name
  Files.download(File([json.encode(rack.cleared(store.plan))], "{name} dilutions.json"))
}

action open_file(file: File) {
  restart if running

  // app.stet claims that `take_over` waits for a yes, so nothing else here may change the plan.
  claim never uses store.go_to except [take_over]

  text = await Files.read_text(file)
  opened = json.try_decode<Plan>(text else "")
    else return toasts.show("That file isn't a plan that this page can use.", kind: :error)
  if await dialog.confirm(
    "Open this plan?",
    detail: replacement_warning,
    accept: "Replace",
    is_destructive: true,
  ) {
    take_over(opened)
  }
}

// Its offer of equipment lasts until another file takes over, and not just until one is read.
action take_over(opened: Plan) {
  restart if running

  switch_to(opened)
  if opened.kit == store.plan.kit { return toasts.show("Opened the plan.") }

  if await toasts.show_with_button(
    "That plan was saved with other equipment.",
    "Use its equipment",
  ) {
    store.change_kit(it => it = opened.kit)
  }
}

pub view PlanButtons(on.switch) {
  var is_starting = false

  <button class="ghost" aria-label="New plan" on.click={@is_starting = true}>
    <Icon name={icons.file_plus}/><span class="wide-only">"New plan"</span>
  </button>
  <uploads.FileButton
    class="ghost"
    aria-label="Open"
    accept=".json"
    multiple={false}
    on.files={for file in value { open_file(file) }}
  >
    <Icon name={icons.folder_open}/><span class="wide-only">"Open"</span>
  </uploads.FileButton>
  <button class="ghost" aria-label="Save a copy" on.click={save_file()}>
    <Icon name={icons.save}/><span class="wide-only">"Save a copy"</span>
  </button>
  if @is_starting {
    <NewPlanDialog on.start={on.switch()} on.close={@is_starting = false}/>
  }
}

view NewPlanDialog(on.start, on.close) {
  var name = ""
  var strength = ""
  var diluent: Text = store.plan.diluent
  var problem: Text? = none

  fn start(plan: Plan) {
    switch_to(plan)
    on.start()
    on.close()
  }

  fn start_empty() {
    scale = units.read_scale(@strength)
    stock_tube = Tube {
      id: 1,
      name: if @name.is_blank() { "Stock" } else { units.read_name(@name) },
      concentration: units.read_concentration(@strength, scale),
    }

    start(Plan {
      scale,
      family: Family.of([stock_tube]),
      kit: store.plan.kit,
      diluent: units.read_name(@diluent),
    })
  }

  <FormDialog
    title="New plan"
    accept="Start"
    problem={@problem}
    on.submit={@problem = problem_with(() => start_empty())}
    on.close={on.close()}
  >
    <label>"Stock name" <input autofocus placeholder="Fluorescein" value={edit @name}/></label>
    <div class="field-grid">
      <label>
        "Stock concentration"
        <input placeholder="10 mM, 1 mg/mL, 100× or 2%" value={edit @strength}/>
      </label>
      <label>"Diluted with" <input value={edit @diluent}/></label>
    </div>
    <p class="muted">
      "{replacement_warning} Your equipment stays. Or "
      <button type="button" class="link" on.click={start(example.example_plan())}>
        "load the example"
      </button>
      "."
    </p>
  </FormDialog>
}
