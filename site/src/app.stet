import icons { Icon }
import widgets/toasts
import widgets/tooltips
import ./adding { AddForm }
import ./batches { BatchButtons }
import ./family_map { FamilyMap }
import ./inspector { Inspector }
import ./outline { Outline }
import ./status { Status }
import ./store

view Page() {
  <div class="app">
    <header class="top-bar">
      <h1><Icon name={icons.test_tubes}/><span>"Dilution Family Tree"</span></h1>
      <div class="tools">
        <button
          class="ghost icon"
          aria-label="Undo"
          disabled={not store.can_undo}
          on.click={store.undo_change()}
        >
          <Icon name={icons.undo_2}/>
        </button>
        <button
          class="ghost icon"
          aria-label="Redo"
          disabled={not store.can_redo}
          on.click={store.redo_change()}
        >
          <Icon name={icons.redo_2}/>
        </button>
      </div>
    </header>
    <main>
      <div class="planner">
        <div class="stack">
          <Status/>
          if store.steps.size > 1 { <FamilyMap/> }
          <section class="card">
            <header class="card-head"><h2>"Tubes"</h2><BatchButtons/></header>
            <Outline/>
            <AddForm/>
          </section>
        </div>
        <Inspector/>
      </div>
    </main>
    <tooltips.Tooltips/>
    <toasts.ToastList/>
  </div>
}
