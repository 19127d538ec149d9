// A click often redraws what's under the pointer, so the second half of a double click would undo
// the first, or press something that the person hasn't seen.
import browser

const exempt = "[data-every-click], [data-every-click] *"

// Makes a double click count as one, on everything in `area` that isn't marked `data-every-click`.
pub fn drop_second_clicks(area: HTMLElement) {
  area.on_click(click => {
    if click.detail < 2 or click.target?.as<browser.Element>()?.matches(exempt) == true { return }

    // The first keeps a box from being ticked or a form sent, and the second keeps a handler from
    // running.
    click.prevent_default()
    click.stop_propagation()
  }, capture: true)
}
