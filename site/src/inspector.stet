// The panel for the selected tube.
import icons { Icon }
import widgets/toasts
import ./attempts { attempt }
import ./contents { Contents }
import ./dye { Swatch }
import ./edits
import ./family { stock }
import ./progress
import ./store
import ./suggestions { Suggestions }
import ./tube_fields { MainFields, OtherFields }
import ./wording

fn remove_selected() {
  (family, at) = (copy store.plan.family, store.selected)
  attempt(() => {
    store.commit_family(edits.remove(family, at))
    store.select(family.parent_of(at).id)
    toasts.show(wording.removal_text(family, at))
  })
}

fn make_selected_again() {
  progress.make_again(store.selected)
  Window.focus("inspector")
}

pub view Inspector() {
  live at = store.selected
  live step = store.steps[@at]

  <aside id="inspector" class="card inspector" aria-label="Selected tube" tabindex="-1">
    <header>
      <Swatch family={store.plan.family} at={@at}/>
      <hgroup>
        <h2>{@step.tube.name}</h2>
        <p>{wording.origin_text(store.plan.family, @at)}</p>
      </hgroup>
      if @at != stock {
        <button
          class="ghost icon"
          aria-label="Remove tube"
          data-tip="Remove tube"
          on.click={remove_selected()}
        >
          <Icon name={icons.trash_2}/>
        </button>
      }
    </header>
    if @step.tube.made is not none {
      <div class="row">
        <span class="badge success"><Icon name={icons.check}/>"Made"</span>
        <button class="small end" on.click={make_selected_again()}>"Make again"</button>
      </div>
    }
    <MainFields key={@step.tube.id} at={@at} tube={@step.tube}/>
    if not @step.flags.is_empty() { <Suggestions at={@at} step={@step}/> }
    <Contents at={@at} step={@step}/>
    <OtherFields key={@step.tube.id} at={@at} step={@step}/>
  </aside>
}
