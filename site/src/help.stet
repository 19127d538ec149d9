import widgets/dialog
import widgets/shortcuts

pub type Action = undo | redo | help

pub const commands = [
  shortcuts.Command { id: Action.undo, label: "Undo", keys: "mod+z" },
  shortcuts.Command { id: Action.redo, label: "Redo", keys: "mod+shift+z" },
  shortcuts.Command { id: Action.help, label: "Show this help", keys: "?" },
]

pub view Help(on.close) {
  <dialog.Dialog aria-label="How it works" class="form-dialog" on.close={on.close()}>
    <div class="stack">
      <h2>"How it works"</h2>
      <ol class="stack">
        <li>
          <strong>"List what you need. "</strong>
          "Type amounts as you'd write them, such as 2.5 uM or 1.2 mL. A volume with no unit is in µL."
        </li>
        <li>
          <strong>"Say what each tube is made from. "</strong>
          "Drag it onto its parent, or move it with Alt, Shift and the arrows. The parent grows to cover its children, its own use and what can't be drawn from the bottom."
        </li>
        <li>
          <strong>"Clear the flags. "</strong>
          "Select a flagged tube to see a better parent, a larger volume or intermediate tubes. Fix all takes the best for each."
        </li>
        <li>
          <strong>"Take the list to the bench. "</strong>
          "Print it, or tick it off here. A ticked tube counts as made, and later requests draw on its spare. If it's spilled or too small, press Make again. The plan is saved in this browser, and is sent nowhere."
        </li>
      </ol>
      <shortcuts.Sheet commands={commands}/>
      <button class="primary" on.click={on.close()}>"Close"</button>
    </div>
  </dialog.Dialog>
}
