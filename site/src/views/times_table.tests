// The edits are proved in rules/. This tests that each control makes the right one.
import random
import test_tabs { BrowserTab, css, open_tab }
import ../rules/helpers as tables
import ./helpers { enter, mark, marks, names, open_on, paste_table, pick_orders, summary }

with test_tabs

// A row or a column, which wraps round if the table has fewer.
type Place = Size

type Edit =
  | type_in(Place, Place, Int)
  | cross_out(Place, Place)
  | mark(Place, Place)
  | add(Side)
  | remove(Side, Place)
  | combine(Place, Place)
  | reload

// The model finds a cell by its people's names, so nothing in it can shift.
data Model {
  names: List<List<Text>>,
  entries: Map<Text, Text> = Map(),
  sent: List<(Text, Text)> = [],
}

fn Model.name(self, side: Side, place: Place) -> Text {
  people = @names[Int(side)]
  people[place % people.size]
}

fn Model.label(self, row: Place, column: Place) -> Text {
  "{@name(:couriers, row)} to {@name(:orders, column)}"
}

// Returns false, and changes nothing, if the two orders can't be combined.
fn Model.combine(edit self, one: Text, other: Text) -> Bool {
  both = @names[1].filter(name => name == one or name == other)
  name = both.join(" + ")
  sent_to_both = @sent.filter(pair => both.has(pair.1))
  if both.size < 2 or @names[1].has(name) or sent_to_both.size > 1 { return false }
  var entries = copy @entries
  for courier in @names[0] {
    cells = both.map(order => @entries.get("{courier} to {order}") else "")
    times = cells.filter_map(cell => cell.to_int())
    if times.size < 2 and sent_to_both.any(pair => pair.0 == courier) { return false }
    entries["{courier} to {name}"] = if cells.has("✕") {
      "✕"
    } else if cells.has("") {
      ""
    } else {
      "{max(times[0], times[1])}"
    }
  }

  // A blank cell has no entry.
  entries.retain((_, entry) => entry != "")
  @entries = entries
  @names[1] = @names[1].filter(it => it != both[1]).map(it => if it == both[0] { name } else { it })
  for edit pair in @sent {
    if both.has(pair.1) { pair.1 = name }
  }

  true
}

// Starts the page and the model on the same small table.
fn start_model(tab: BrowserTab) -> Model {
  paste_table(tab, ",Ida,Jon,Kit / Lou,11,12,13 / Max,21,22,23")
  var model = Model { names: [["Lou", "Max"], ["Ida", "Jon", "Kit"]] }
  for row, courier in ["Lou", "Max"] {
    for column, customer in ["Ida", "Jon", "Kit"] {
      model.entries["{courier} to {customer}"] = "{row + 1}{column + 1}"
    }
  }

  model
}

// Makes the edit on the page and in the model. `fresh` is a name that nobody has had.
fn apply(tab: BrowserTab, edit model: Model, change: Edit, fresh: Str) {
  match change {
    :type_in(row, column, minutes) => {
      label = model.label(row, column)
      enter(tab, label, "{minutes}")
      model.entries[label] = "{minutes}"
    }
    :cross_out(row, column) => {
      label = model.label(row, column)
      if model.entries.get(label) == "✕" { return }
      tab.click("Cross out")
      tab.click("Cross out {label}")
      tab.click("Type minutes")
      model.entries[label] = "✕"
      model.sent.retain(((courier, customer)) => "{courier} to {customer}" != label)
    }
    :mark(row, column) => {
      label = model.label(row, column)
      mark(tab, [label])
      if (model.entries.get(label) else "✕") == "✕" { return }
      picked = (model.name(:couriers, row), model.name(:orders, column))
      is_new = not model.sent.has(picked)
      model.sent.retain(other => other.0 != picked.0 and other.1 != picked.1)
      if is_new { model.sent.push(picked) }
    }
    :add(side) => {
      model.names[Int(side)].push(fresh)
      tab.click("Add {side.noun}")
      enter(tab, "Name of {side.noun} {model.names[Int(side)].size}", fresh)
    }
    :remove(side, place) => {
      if model.names[Int(side)].size == 1 { return }
      name = model.name(side, place)
      tab.click("Remove {side.noun} {name}")
      model.names[Int(side)].retain(other => other != name)
      model.sent.retain(other => other.0 != name and other.1 != name)
    }
    :combine(one, other) => {
      if model.names[1].size == 1 { return }
      (first, second) = (model.name(:orders, one), model.name(:orders, other))
      pick_orders(tab, first, second)
      is_made = model.combine(first, second)
      expect tab.is_disabled("Combine") == not is_made
      tab.click(if is_made { "Combine" } else { "Cancel" })
    }
    :reload => tab.reload()
  }
}

fn expect_shown(tab: BrowserTab, model: Model) {
  var solved = List<Text>()
  for courier in model.names[0] {
    for customer in model.names[1] {
      label = "{courier} to {customer}"
      expect tab.value(label) == (model.entries.get(label) else "")
      solved.push(model.entries.get(label) else "✕")
    }
  }

  expect marks(tab).sorted()
    == model.sent.map(((courier, customer)) => "{courier} to {customer}").sorted()

  // This table is drawn from the times that the rules are given.
  expect tab.texts(css("#nearest .matrix .cell")) == solved
  expect tab.texts(css("#nearest .matrix th")) == model.names[1] + model.names[0]
}

fn try_edits(edits: [Edit]) {
  tab = open_tab("/")
  var model = start_model(tab)
  expect_shown(tab, model)
  for index, change in edits {
    apply(tab, edit model, change, "New {index}")
    expect_shown(tab, model)
  }
}

test "each time stays with its people through every kind of edit" {
  try_edits([
    :add(:couriers), :type_in(2, 1, 7), :cross_out(0, 2), :add(:orders), :remove(:orders, 0),
    :reload, :remove(:couriers, 1),
  ])
}

test "each mark stays with its people through every kind of edit" {
  set_time_limit(120s)
  try_edits([
    :mark(0, 2), :mark(1, 1), :add(:couriers), :mark(2, 2), :type_in(2, 0, 7), :mark(2, 0),
    :type_in(1, 1, 8), :remove(:orders, 0), :reload, :mark(1, 1), :remove(:couriers, 0),
    :cross_out(0, 1),
  ])
}

test "each time and mark stays with its people as orders are combined, or refused" {
  set_time_limit(120s)
  try_edits([
    :add(:orders), :mark(0, 0), :mark(1, 2), :combine(0, 2), :combine(3, 0), :type_in(0, 3, 5),
    :combine(3, 0), :cross_out(1, 1), :combine(1, 2), :reload, :combine(0, 1), :combine(1, 1),
  ])
}

// Draws from the first few kinds of edit.
fn random_edit(edit rng: random.Rng, kinds: Int = 7) -> Edit {
  (row, column, side) = (Size(rng.below(6)), Size(rng.below(6)), Side.all[rng.below(2)])
  match rng.below(kinds) {
    0 => :type_in(row, column, rng.below(1000))
    1 => :cross_out(row, column)
    2 => :add(side)
    3 => :remove(side, row)
    4 => :mark(row, column)
    5 => :combine(row, column)
    else => :reload
  }
}

test "each time stays with its people through a run of random edits" {
  set_time_limit(120s)
  var rng = random.new(each(1, 2, 3, 4))
  try_edits(List.filled_by(15, _ => random_edit(edit rng)))
}

// One edit, and how many presses take it back. Adding someone takes two, since they're named too.
data Change { before: Model, after: Model, presses: Int }

test "from any field, the keys for Undo and Redo go back and forth through every edit" {
  set_time_limit(3m)
  var rng = random.new(each(1, 2)), changes = List<Change>()
  tab = open_tab("/")
  var model = start_model(tab)
  for index in 0..8 {
    (before, chosen) = (copy model, random_edit(edit rng, kinds: 6))
    apply(tab, edit model, chosen, "New {index}")
    if model == before { continue }
    changes.push(Change { before, after: model, presses: if chosen is :add(_) { 2 } else { 1 } })
  }

  for change in changes.reversed() {
    for _ in 0..change.presses { tab.press_in(random_field(edit rng), "ctrl+z") }
    expect_shown(tab, change.before)
  }

  for change in changes {
    for _ in 0..change.presses { tab.press_in(random_field(edit rng), "ctrl+shift+z") }
    expect_shown(tab, change.after)
  }
}

fn random_field(edit rng: random.Rng) -> Text {
  css(["#name-couriers-0", "#name-orders-0", "#time-0-0"][rng.below(3)])
}

// These run in Chromium, since in the simulated browser no bin would slide under the pointer.
test "a double click on a courier's bin removes one courier, whom one Undo brings back" {
  set_time_limit(2m)
  tab = open_on(:laptop)
  tab.double_click("Remove courier Ben")
  expect names(tab, :couriers) == ["Ana", "Cleo", "Dev", "Eli"]
  expect summary(tab) == "4 of 5 served in 33 minutes"
  tab.click("Undo")
  expect names(tab, :couriers).size == 5 and summary(tab) == "5 of 5 served in 51 minutes"
}

test "a double click on an order's bin removes one order" {
  set_time_limit(2m)
  tab = open_on(:laptop)
  paste_table(tab, "Courier,A,B,C,D,E,F,G,H,I,J,K,L / Ana,1,2,3,4,5,6,7,8,9,10,11,12")
  tab.double_click("Remove order A")
  expect names(tab, :orders).join("") == "BCDEFGHIJKL"
}

test "a double click on any bin removes just its own person, in one step of Undo" {
  set_time_limit(5m)
  tab = open_on(:laptop)
  tab.resize(each(1280, 390), 800)

  // With seven orders in place of eight, the answer moves up beside the table.
  count = each(3, 8, 12)
  paste_table(tab, tables.csv_of(tables.random_times(4, count, 1)))
  for side in Side.all {
    (everyone, saved) = (names(tab, side), tab.stored(:local, "board"))
    for name in everyone {
      tab.double_click("Remove {side.noun} {name}")
      expect names(tab, side) == everyone.filter(other => other != name)
      tab.click("Undo")
      expect tab.stored(:local, "board") == saved
    }
  }
}

test "separate clicks on a bin, and presses of a key, remove one each" {
  set_time_limit(2m)
  (side, way) = (each(Side.couriers, Side.orders), each("click", "enter", "space"))
  tab = open_on(:laptop)
  everyone = names(tab, side)
  tab.focus("Remove {side.noun} {everyone[0]}")
  for gone in 1..=3 {
    if way == "click" {
      tab.click("Remove {side.noun} {everyone[gone - 1]}")
    } else {
      tab.press(way)
    }

    expect names(tab, side) == everyone[gone..]
  }
}
