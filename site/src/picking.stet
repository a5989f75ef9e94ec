// Whose answer is showing. It follows whoever has most to complain of, until a customer is picked
// by their tab, by a button under their answer, or by combining two orders into theirs.
import browser
import widgets/tabs
import ./desk
import ./rules/reasons { most_aggrieved }
import ./rules/renaming { name_after }

// The customer is remembered by name, since their column may move, or go and come back.
var picked: Text? = none

// The column of the customer who's showing.
pub live showing = desk.board.orders.find_where(name => @picked == name)
  else most_aggrieved(desk.times, desk.real else desk.best.plan)

pub fn pick(customer: Str) { @picked = customer }

fn pick_showing() { pick(desk.board.orders[@showing]) }

var last_names = desk.board.orders

task follow_renaming {
  restart on desk.board.orders

  @picked = @picked.map(name => name_after(name, @last_names, desk.board.orders))
  @last_names = desk.board.orders
}

// A tab for each customer. `id` ties the tabs to their `tabs.Panel`.
pub view CustomerTabs(id: HtmlName) {
  <tabs.Tabs
    id={id}
    aria-label="Who's asking?"
    items={desk.board.orders}
    selected={desk.board.orders[@showing]}
    on.select={pick(value)}
    on.mount={hear_picks_of_selected_tab(element)}
  >
    view label(name) { {name} }
  </tabs.Tabs>
}

// The tabs send no `on.select` for the one that's already selected, and let no press bubble out.
// These listeners run first, so a pick of another tab still has the last word.
fn hear_picks_of_selected_tab(row: HTMLElement) {
  row.on_click(click => if click.target != click.current_target { pick_showing() }, capture: true)
  row.on_keydown(press => if press.key is "Home" | "End" { pick_showing() }, capture: true)
}

// A button that picks whoever is showing, and then acts on their answer.
//
// Its click may finish an entry (see entries.stet), which could turn the panel to someone else, so
// a pointer picks as it goes down. A key only sends the click.
pub view PickingButton(on.press, children: view(), ...button) {
  <button
    on.mousedown={if event.button == 0 { pick_showing() }}
    on.click={
      pick_showing()
      on.press()
    }
    ...
  >
    children()
  </button>
}
