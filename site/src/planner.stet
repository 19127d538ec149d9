// The screen where the plan is drawn up.
import ./adding { AddForm }
import ./batches { BatchButtons }
import ./family_map { FamilyMap }
import ./inspector { Inspector }
import ./outline { Outline }
import ./status { Status }
import ./store

pub view Planner() {
  <div class="planner">
    <div class="stack">
      <Status/>
      if store.steps.size > 1 { <FamilyMap/> }
      <section class="card">
        <header class="card-head">
          <hgroup>
            <h2>"Tubes"</h2>
            <p>"Each is under the one that it's made from. Drag to change that."</p>
          </hgroup>
          <BatchButtons/>
        </header>
        <Outline/>
        <AddForm/>
      </section>
    </div>
    <Inspector/>
  </div>
}
