// Plans a morning's dilutions. This is the frame round the three screens.
import browser
import icons { Icon }
import widgets/dialog
import widgets/shortcuts
import widgets/tabs
import widgets/toasts
import widgets/tooltips
import ./bench { Bench }
import ./clicks
import ./equipment { Equipment }
import ./help { Action, Help }
import ./plan_files { PlanButtons }
import ./planner { Planner }
import ./store

// Opening a file never replaces the plan until the person has agreed to it.
claim before plan_files.take_over(_) { dialog.confirm returned true }

table Screen | label: Str {
  plan       | "Plan"
  bench      | "Bench list"
  equipment  | "Equipment"
}

var screen = Screen.plan
var shows_help = false

fn run(command: Action) {
  match command {
    :undo => store.undo_change()
    :redo => store.redo_change()
    :help => @shows_help = true
  }
}

view Page() {
  var listener = shortcuts.Listener()

  <div
    on.mount={clicks.drop_second_clicks(element)}
    on.keydown={if @listener.press(event, help.commands) is some(command) { run(command) }}
  >
    <TopBar/>
    <main>
      if store.is_unreadable {
        <p class="alert warning" role="alert">
          "The plan that was saved in this browser couldn't be read, so this is the example."
        </p>
      }
      <tabs.Panel id="screens">
        match @screen {
          :plan => <Planner/>
          :bench => <Bench/>
          :equipment => <Equipment/>
        }
      </tabs.Panel>
    </main>
    if @shows_help { <Help on.close={@shows_help = false}/> }
    <dialog.ConfirmDialog/>
    <tooltips.Tooltips/>
    <toasts.ToastList/>
  </div>
}

view TopBar() {
  <header class="top-bar">
    <h1><Icon name={icons.test_tubes}/><span>"Dilution Family Tree"</span></h1>
    <tabs.Tabs
      id="screens"
      aria-label="Screens"
      items={Screen.all}
      selected={@screen}
      on.select={@screen = value}
    >
      view label(it) { {it.label} }
    </tabs.Tabs>
    <div class="tools files"><PlanButtons on.switch={@screen = :plan}/></div>
    <div class="tools">
      <Tool label="Undo" data-every-click="" disabled={not store.can_undo} on.click={run(:undo)}>
        <Icon name={icons.undo_2}/>
      </Tool>
      <Tool label="Redo" data-every-click="" disabled={not store.can_redo} on.click={run(:redo)}>
        <Icon name={icons.redo_2}/>
      </Tool>
      <Tool label="Help" on.click={run(:help)}><Icon name={icons.info}/></Tool>
    </div>
  </header>
}

view Tool(label: Str, children: view(), ...button) {
  <button class="ghost icon" aria-label={label} data-tip={label} ...>children()</button>
}
