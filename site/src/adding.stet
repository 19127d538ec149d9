// The form under the outline, for adding one tube after another.
import icons { Icon }
import ./attempts { problem_with }
import ./best_parent
import ./request_entries
import ./requests
import ./store

pub view AddForm() {
  var name = ""
  var concentration = ""
  var own_use = ""
  var parent_id: Int? = none
  var problem: Text? = none

  live parent = store.plan.family.position_of(@parent_id else 0)

  // A removed tube's id is used again, so the choice mustn't outlast the tube.
  task forget_removed_parent {
    run while @parent is none and @parent_id is not none

    @parent_id = none
  }

  fn add() {
    request = request_entries.read_request(@name, @concentration, @own_use, store.plan.scale)
    id = store.plan.family.unused_id()
    store.commit_family(match @parent {
      some(at) => requests.add_under(store.plan.family, at, request)
      none => best_parent.add_anywhere(store.plan, request)
    })

    store.select(id)

    // The volume and the parent stay, since the next tube often has the same.
    (@name, @concentration) = ("", "")
    Window.focus("new-name")
  }

  <form
    class="add-form"
    aria-label="Add a tube"
    autocomplete="off"
    on.submit={@problem = problem_with(() => add())}
  >
    <label class="wide-field">
      "New tube" <input id="new-name" placeholder="Name" value={edit @name}/>
    </label>
    <label>
      "At"
      <input
        aria-label="At concentration"
        placeholder={store.plan.scale.example}
        spellcheck="false"
        value={edit @concentration}
      />
    </label>
    <label>
      "Need"
      <input
        aria-label="Need volume"
        placeholder="500 µL"
        spellcheck="false"
        value={edit @own_use}
      />
    </label>
    <label class="wide-field">
      "From"
      <select value={edit @parent_id}>
        <option value="">"Best parent"</option>
        for tube in store.plan.family.tubes { <option value={tube.id}>{tube.name}</option> }
      </select>
    </label>
    <button><Icon name={icons.plus}/>"Add"</button>
    if @problem is some(text) { <p class="form-problem" role="alert">{text}</p> }
  </form>
}
