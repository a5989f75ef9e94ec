// An entry is what the analyst is typing in a field of views/times_table.stet, and changes nothing
// until it's finished.
// - It replaces what was in the field, as in a spreadsheet.
// - Enter finishes it, and so does moving the focus.
// - The key for Undo drops it.
// - A press on a control finishes it, and then acts on the table with the entry in it.
import browser
import widgets/shortcuts
import ./desk

// A name or a time. `text` is what the table has, and `on.entry` is sent each finished entry.
pub view Field(text: Str, on.entry: Text, ...input) {
  <input
    data-entry=""
    autocomplete="off"
    value={text}
    on.focus={if field_of(event.handle) is some(field) { field.select() }}
    on.change={
      on.entry(value)
      if field_of(event.handle) is some(field) { ready_for_next_entry(field, text) }
    }
    on.keydown={
      // Enter sends no change if nothing was typed.
      if event.key == "Enter" and field_of(event.handle) is some(field) { field.select() }
      undo_or_redo(event, text)
    }
    on.beforeinput={
      if event.input_type is "historyUndo" | "historyRedo" { event.prevent_default() }
    }
    ...
  />
}

// Returns what's now in the field that sent an event, finished or not.
pub fn typed_text(handle: EventHandle) -> Text? { field_of(handle)?.value }

fn field_of(handle: EventHandle) -> HTMLInputElement? {
  browser.event_of(handle)?.target?.as<HTMLInputElement>()
}

// Writing in a field can unselect it, so this selects last. A refused entry is put back at once,
// and an accepted one is written as the page is drawn.
action ready_for_next_entry(field: HTMLInputElement, old_text: Text) {
  overlap if running

  field.value = old_text
  await next_draw()
  if field.matches(":focus") { field.select() }
}

// The browser's own undo is kept out, since it goes by a field and not by whose time is in it now.
// An unfinished entry is the latest change, so it's the first to go.
fn undo_or_redo(press: KeyEvent, saved_text: Str) {
  keys = shortcuts.keys_of(press) else return
  if keys is not "mod+z" | "mod+shift+z" { return }
  press.prevent_default()

  // A pasted name may have line breaks, which a field leaves out.
  finished = saved_text.replace("\r", "").replace("\n", "")
  if field_of(press.handle) is some(field) and field.value != finished {
    if press.shift { return }
    field.value = finished
    field.select()
  } else if press.shift {
    desk.redo_change()
  } else {
    desk.undo_change()
  }
}

// Listens for a click or a tap anywhere on the page. Left alone, the browser finishes an entry as
// the press begins. That can move the control, and the press then ends on something else.
//
// The page is drawn again after each listener, so whatever comes next sees the entry.
pub fn finish_at_presses() {
  // A button leaves the focus in the field, and so the page still, until it has its click.
  document.on_mousedown(press => {
    if is_in_entry() and pressed(press, "button") is not none { press.prevent_default() }
  })

  // These two run in turn, ahead of the button's own handler.
  document.on_click(click => finish_entry_at(click, "button"), capture: true)
  document.on_click(click => drop_if_button_is_gone(click), capture: true)

  // A slider acts as soon as it's pressed, and a finger doesn't give it the focus.
  document.on_pointerdown(press => finish_entry_at(press, "input[type=range]"))
}

fn is_in_entry() -> Bool { document.active_element?.matches("[data-entry]") else false }

fn pressed(press: Event, selector: Str) -> Element? {
  press.target?.as<Element>()?.closest(selector)
}

// Moving the focus is what finishes an entry.
fn finish_entry_at(press: Event, selector: Str) {
  if is_in_entry() and pressed(press, selector) is some(control) {
    control.focus(prevent_scroll: true, focus_visible: false)
  }
}

// A click that's on its way would still reach a button that the entry has removed or disabled.
fn drop_if_button_is_gone(click: Event) {
  button = pressed(click, "button") else return
  if not button.is_connected or button.matches(":disabled") { click.stop_propagation() }
}
