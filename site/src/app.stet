import icons { Icon }
import widgets/tabs
import widgets/toasts
import widgets/tooltips
import ./bench { Bench }
import ./equipment { Equipment }
import ./plan_files { PlanButtons }
import ./planner { Planner }
import ./store

table Screen | label: Str {
  plan       | "Plan"
  bench      | "Bench list"
  equipment | "Equipment"
}

var screen = Screen.plan

view Page() {
  <div class="app">
    <header class="top-bar">
      <h1><Icon name={icons.test_tubes}/><span>"Dilution Family Tree"</span></h1>
      <tabs.Tabs
        id="screens"
        aria-label="Screens"
        items={Screen.all}
        selected={@screen}
        on.select={@screen = value}
      >
        view label(it) { {it.label} }
      </tabs.Tabs>
      <div class="tools">
        <PlanButtons on.switch={@screen = :plan}/>
        <button
          class="ghost icon"
          aria-label="Undo"
          disabled={not store.can_undo}
          on.click={store.undo_change()}
        >
          <Icon name={icons.undo_2}/>
        </button>
        <button
          class="ghost icon"
          aria-label="Redo"
          disabled={not store.can_redo}
          on.click={store.redo_change()}
        >
          <Icon name={icons.redo_2}/>
        </button>
      </div>
    </header>
    <main>
      if store.is_unreadable {
        <p class="alert warning" role="alert">"The plan that was saved in this browser couldn't be read, so this is the example."</p>
      }
      <tabs.Panel id="screens">
        match @screen {
          :plan => <Planner/>
          :bench => <Bench/>
          :equipment => <Equipment/>
        }
      </tabs.Panel>
    </main>
    <tooltips.Tooltips/>
    <toasts.ToastList/>
  </div>
}
