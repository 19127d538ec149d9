// Runs a change that may be refused, and tells the person why if it is.
import widgets/toasts
import ./family { Refusal }
import ./store
import ./units { Unreadable }
import ./wording

// Returns why the change was refused, or none if it was made.
pub fn problem_with(change: fn() fails Unreadable | Refusal) -> Text? {
  change() catch problem {
    return match problem {
      Unreadable(it) => it.reason
      Refusal(it) => wording.refusal_text(it, store.plan)
    }
  }

  none
}

// For a change with no form of its own. It's a toast since the field may have gone, as when an
// entry is ended by a click on another tube.
pub fn attempt(change: fn() fails Unreadable | Refusal) {
  if problem_with(change) is some(problem) { toasts.show(problem, kind: :warning, duration: 8s) }
}
