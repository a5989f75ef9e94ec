// A click or a tap while an entry in the table is unfinished.
//
// Left alone, the browser finishes the entry as the press begins. That can move the control, and
// the press then ends on something else.
import browser

// The page is drawn again after each listener, so whatever comes next sees the entry.
pub fn finish_entries_at_presses() {
  // A button leaves the focus in the field, and so the page still, until it has its click.
  document.on_mousedown(press => {
    if is_in_entry() and pressed(press, "button") is not none { press.prevent_default() }
  })

  // These two run in turn, ahead of the button's own handler.
  document.on_click(click => finish_entry_at(click, "button"), capture: true)
  document.on_click(click => drop_if_button_is_gone(click), capture: true)

  // A slider acts as soon as it's pressed, and a finger doesn't give it the focus.
  document.on_pointerdown(press => finish_entry_at(press, "input[type=range]"))
}

fn is_in_entry() -> Bool { document.active_element?.matches("#times input") else false }

fn pressed(press: Event, selector: Str) -> Element? {
  press.target?.as<Element>()?.closest(selector)
}

// Moving the focus is what finishes an entry.
fn finish_entry_at(press: Event, selector: Str) {
  if is_in_entry() and pressed(press, selector) is some(control) {
    control.focus(prevent_scroll: true, focus_visible: false)
  }
}

// A click that's on its way would still reach a button that the entry has removed or disabled.
fn drop_if_button_is_gone(click: Event) {
  button = pressed(click, "button") else return
  if not button.is_connected or button.matches(":disabled") { click.stop_propagation() }
}
