// The table as the analyst has entered it, with its names, the pairing that she has forced, and her
// marks for who was really sent.
import json { Json }
import unicode
import ./plan { Plan, is_allowed }
import ./times { Minutes, Pair, Times, max_count, max_minutes }

pub table Side | noun: Str | title: Str {
  couriers     | "courier" | "Courier"
  orders       | "order"   | "Order"
}

pub spec fn Side.opposite(self) -> Side {
  if self == :couriers { :orders } else { :couriers }
}

// Crossing a cell out keeps its minutes, so that they come back if it's restored.
pub data Cell { minutes: Minutes? = none, is_crossed: Bool = false, is_marked: Bool = false }
pub Cell is Json

// A blank cell can't be used, any more than a crossed-out one can.
pub fn Cell.usable_minutes(self) -> Minutes? {
  if @is_crossed { none } else { @minutes }
}

pub fn Cell.is_blank(self) -> Bool { @minutes is none and not @is_crossed }

// Why a change wasn't made, in words for the analyst.
pub data Refusal { message: Text }

// The text is this cell's minutes, with a star if it's marked, or else a cross or nothing.
pub spec fn Cell.is_written_as(self, text: Str) -> Bool {
  trimmed = unicode.trim(text)
  if @is_marked {
    number = trimmed.strip_suffix("*") else return false
    return @minutes is some(minutes) and not @is_crossed and parsed_int(number) == minutes
  }

  if @minutes is some(minutes) { return not @is_crossed and parsed_int(trimmed) == minutes }
  if @is_crossed { trimmed is "x" | "X" | "×" | "✕" | "-" } else { trimmed.is_empty() }
}

pub fn read_cell(text: Str) -> Cell {
  claim if succeeds {
    result.is_written_as(text)
  } else {
    every cell: Cell { not cell.is_written_as(text) }
  }

  trimmed = unicode.trim(text)
  if trimmed.is_empty() { return Cell {} }
  if trimmed is "x" | "X" | "×" | "✕" | "-" { return Cell { is_crossed: true } }
  starred = trimmed.strip_suffix("*")
  if (starred else trimmed).to_int() is some(number) and Minutes.of(number) is some(minutes) {
    return Cell { minutes, is_marked: starred is not none }
  }

  if starred is not none {
    fail Refusal {
      message: "“{trimmed}” isn't a time. A star goes straight after whole minutes from 0 to {max_minutes}, as in 9*.",
    }
  }

  fail Refusal {
    message: "“{trimmed}” isn't a time. Use whole minutes from 0 to {max_minutes}, or x to cross out.",
  }
}

pub type Board {
  pub readonly couriers: List<Text>,
  pub readonly orders: List<Text>,
  pub readonly cells: List<List<Cell>>,
  pub readonly forced: Pair? = none,
}
  claim 1 <= @couriers.size <= max_count and 1 <= @orders.size <= max_count
  claim @cells.size == @couriers.size and every row in @cells { row.size == @orders.size }
  // The page finds people by name, and names them in its answers.
  claim are_names(@couriers) and are_names(@orders)
  // A crossed-out pairing is never the forced one.
  claim if @forced is some(pair) {
    pair.courier < @couriers.size
      and pair.order < @orders.size
      and @cells[pair.courier][pair.order].usable_minutes() is not none
  }
  // A marked cell can be used, and no courier or order has two marks.
  // allow(slow-guard): a board is at most 12 by 12.
  claim every courier, row in @cells {
    every order, cell in row {
      if cell.is_marked {
        cell.usable_minutes() is not none
          and (every other in 0..@orders.size { other == order or not row[other].is_marked })
          and every other in 0..@couriers.size {
            other == courier or not @cells[other][order].is_marked
          }
      }
    }
  }

pub Board is Json

// No name is empty, has space around it, or is repeated.
fn are_names(names: [Text]) -> Bool {
  every index, name in names {
    not name.is_empty()
      and unicode.trim(name) == name
      and every earlier in 0..index { names[earlier] != name }
  }
}

// Returns the smallest board, whose one cell is blank.
pub fn Board.new() -> Board {
  Board { couriers: ["Courier 1"], orders: ["Order 1"], cells: [[Cell {}]] }
}

pub fn Board.names(self, side: Side) -> [Text] {
  match side {
    :couriers => @couriers
    :orders => @orders
  }
}

pub fn Board.times(self) -> Times {
  claim result.couriers == @couriers.size and result.orders == @orders.size
  claim every courier, row in @cells {
    every order, cell in row {
      result.rows[courier][order] == if cell.is_crossed { none } else { cell.minutes }
    }
  }

  rows = @cells.map(row => row.map(cell => cell.usable_minutes()))
  Times { couriers: @couriers.size, orders: @orders.size, rows }
}

// Returns what really happened, or none if no cell is marked. An unmarked order wasn't served.
pub fn Board.real_dispatch(self) -> Plan? {
  claim if result is some(plan) { plan.served() > 0 and is_allowed(@times(), plan) }
  claim every courier, row in @cells {
    every order, cell in row {
      cell.is_marked == (result is some(plan) and plan.couriers[order] == courier)
    }
  }

  var plan = Plan.empty(@orders.size)
  for order in 0..@orders.size {
    if @courier_sent_to(order) is some(courier) { plan.assign(courier, order) }
  }

  if plan.served() == 0 { none } else { plan }
}

pub fn Board.courier_sent_to(self, order: Size) -> Size? {
  @cells.find_where(row => row[order].is_marked)
}

// Everyone keeps their place, and every other cell is as it was, except that a mark here takes off
// any in its row or column. The forced pairing stays, unless it can no longer be used.
pub spec fn Board.differs_only_at(self, before: Board, pair: Pair) -> Bool {
  @couriers == before.couriers
    and @orders == before.orders
    and (every courier in 0..@couriers.size {
      every order in 0..@orders.size {
        was = before.cells[courier][order]
        is_displaced = @cells[pair.courier][pair.order].is_marked
          and (courier == pair.courier or order == pair.order)
        (courier == pair.courier and order == pair.order)
          or @cells[courier][order] == Cell { ..was, is_marked: was.is_marked and not is_displaced }
      }
    })
    and @forced
      == if before.forced is some(was) and @cells[was.courier][was.order].usable_minutes() is none {
        none
      } else {
        before.forced
      }
}

fn Board.set_cell(edit self, pair: Pair, cell: Cell) {
  if @forced == pair and cell.usable_minutes() is none { @forced = none }
  is_marked = cell.is_marked and cell.usable_minutes() is not none
  if is_marked { @cells = without_rival_marks(@cells, pair) }
  @cells[pair.courier][pair.order] = Cell { ..cell, is_marked }
}

// Takes off the marks in the pair's row and column.
fn without_rival_marks(cells: [List<Cell>], pair: Pair) -> List<List<Cell>> {
  List.filled_by(cells.size, courier => List.filled_by(cells[courier].size, order => {
    cell = cells[courier][order]
    Cell { ..cell, is_marked: cell.is_marked and courier != pair.courier and order != pair.order }
  }))
}

pub fn Board.type_in(edit self, pair: Pair, text: Str) {
  claim succeeds == read_cell(text) succeeds
  claim if fails { identical(self, old self) } else { @differs_only_at(old self, pair) }
  claim if read_cell(text) returns entry {
    was = (old @cells)[pair.courier][pair.order]
    @cells[pair.courier][pair.order]
      == if entry.is_crossed {
        Cell { minutes: was.minutes, is_crossed: true, is_marked: false }
      } else if entry.is_blank() {
        Cell {}
      } else {
        Cell { ..entry, is_marked: entry.is_marked or was.is_marked }
      }
  }

  (typed, cell) = (read_cell(text), @cells[pair.courier][pair.order])
  minutes = if typed.is_crossed { cell.minutes } else { typed.minutes }
  @set_cell(pair, Cell { ..typed, minutes, is_marked: typed.is_marked or cell.is_marked })
}

pub fn Board.toggle_cross(edit self, pair: Pair) {
  claim @differs_only_at(old self, pair)
  claim @cells[pair.courier][pair.order].minutes == (old @cells)[pair.courier][pair.order].minutes
  claim @cells[pair.courier][pair.order].is_crossed
    != (old @cells)[pair.courier][pair.order].is_crossed
  claim not @cells[pair.courier][pair.order].is_marked

  cell = @cells[pair.courier][pair.order]
  @set_cell(pair, Cell { ..cell, is_crossed: not cell.is_crossed })
}

pub fn Board.toggle_mark(edit self, pair: Pair) {
  spec was = (old @cells)[pair.courier][pair.order]
  claim fails == (was.is_crossed or was.minutes is none)
  claim if fails {
    identical(self, old self)
  } else {
    @differs_only_at(old self, pair)
      and @cells[pair.courier][pair.order] == Cell { ..was, is_marked: not was.is_marked }
  }

  cell = @cells[pair.courier][pair.order]
  if cell.usable_minutes() is none {
    reason = if cell.is_crossed { "is crossed out" } else { "is blank" }
    fail Refusal {
      message: "{@couriers[pair.courier]} to {@orders[pair.order]} {reason}, so it can't be marked as sent.",
    }
  }

  @set_cell(pair, Cell { ..cell, is_marked: not cell.is_marked })
}

pub fn Board.clear_marks(edit self) {
  claim identical(self, Board { ..old self, cells: @cells })
  claim every courier, row in old @cells {
    every order, was in row { @cells[courier][order] == Cell { ..was, is_marked: false } }
  }

  @cells = @cells.map(row => row.map(cell => Cell { ..cell, is_marked: false }))
}

pub fn Board.force(edit self, choice: Pair?) {
  claim fails == (choice is some(pair) and not (old self).times().allows(pair.courier, pair.order))
  claim identical(self, if fails { old self } else { Board { ..old self, forced: choice } })

  if choice is some(pair) and @cells[pair.courier][pair.order].usable_minutes() is none {
    fail Refusal { message: "A pairing that's crossed out can't be forced." }
  }

  @forced = choice
}

pub fn Board.rename(edit self, side: Side, index: Size, text: Str) {
  spec wanted = unicode.trim(text)
  spec is_taken = any other, taken in (old self).names(side) { other != index and taken == wanted }
  claim fails == (wanted.is_blank() or is_taken)
  claim if fails {
    identical(self, old self)
  } else {
    @names(side) == (old self).names(side).with_item_at(index, wanted)
  }

  claim @names(side.opposite()) == (old self).names(side.opposite())
  claim @cells == old @cells and @forced == old @forced

  name = unicode.trim(text)
  if name.is_blank() { fail Refusal { message: "Each {side.noun} needs a name." } }
  if @find(side, name) is some(other) and other != index {
    fail Refusal { message: "Two {side.noun}s can't both be called {name}." }
  }

  match side {
    :couriers => @couriers[index] = name
    :orders => @orders[index] = name
  }
}

fn Board.find(self, side: Side, name: Str) -> Size? {
  @names(side).find_where(other => other == name)
}

// Adds a row or a column of blank cells, under a name such as "Courier 6".
pub fn Board.add(edit self, side: Side) {
  spec count = (old self).names(side).size
  claim fails == (count == max_count)
  claim if fails { identical(self, old self) } else { (old self).is_without(self, side, count) }
  claim @forced == old @forced and @agrees_with(old self)

  // The newcomer has no times yet.
  claim every courier, row in @cells {
    every order, cell in row {
      (courier < old @couriers.size and order < old @orders.size) or cell == Cell {}
    }
  }

  if @names(side).size == max_count {
    fail Refusal { message: "The table has room for {max_count} {side.noun}s." }
  }

  name = @unused_name(side)
  match side {
    :couriers => {
      @couriers.push(name)
      @cells.push(List.filled(@orders.size, Cell {}))
    }
    :orders => {
      @orders.push(name)
      for edit row in @cells { row.push(Cell {}) }
    }
  }
}

fn Board.unused_name(self, side: Side) -> Text {
  claim not result.is_empty() and unicode.trim(result) == result and not @names(side).has(result)

  var number: Int = @names(side).size + 1
  while @find(side, "{side.title} {number}") is not none { number += 1 }
  "{side.title} {number}"
}

// This is the larger board with one name taken out, along with that person's row or column.
spec fn Board.is_without(self, larger: Board, side: Side, index: Size) -> Bool {
  index < larger.names(side).size
    and @names(side) == larger.names(side).without(index)
    and @names(side.opposite()) == larger.names(side.opposite())
    and match side {
      :couriers => @cells == larger.cells.without(index)
      :orders => every courier, row in larger.cells { @cells[courier] == row.without(index) }
    }
}

// A courier and a customer who are named on both boards have the same cell on both.
spec fn Board.agrees_with(self, other: Board) -> Bool {
  every row, courier in @couriers {
    every column, customer in @orders {
      if other.couriers.find(courier) is some(other_row)
          and other.orders.find(customer) is some(other_column) {
        @cells[row][column] == other.cells[other_row][other_column]
      }
    }
  }
}

pub fn Board.remove(edit self, side: Side, index: Size) {
  claim fails == ((old self).names(side).size == 1)
  claim if fails { identical(self, old self) } else { @is_without(old self, side, index) }
  claim @agrees_with(old self)

  // The forced pairing is only released if one of its people goes.
  claim if old @forced is some(was) and @forced is none {
    index == if side == :couriers { was.courier } else { was.order }
  }

  // The forced pairing never slides over to other people.
  claim if @forced is some(pair) {
    old @forced is some(was)
      and @couriers[pair.courier] == (old @couriers)[was.courier]
      and @orders[pair.order] == (old @orders)[was.order]
  }

  if @names(side).size == 1 {
    fail Refusal { message: "The table needs at least one {side.noun}." }
  }

  if @forced is some(pair) { @forced = after_removal(pair, side, index) }
  match side {
    :couriers => {
      _ = @couriers.remove(index)
      _ = @cells.remove(index)
    }
    :orders => {
      _ = @orders.remove(index)
      for edit row in @cells { _ = row.remove(index) }
    }
  }
}

fn after_removal(pair: Pair, side: Side, removed: Size) -> Pair? {
  match side {
    :couriers => Pair { ..pair, courier: try moved_up(pair.courier, removed) }
    :orders => Pair { ..pair, order: try moved_up(pair.order, removed) }
  }
}

fn moved_up(index: Size, removed: Size) -> Size? {
  if index == removed { none } else if index > removed { index - 1 } else { index }
}

// The orders are different, their joint name is free, and whoever is marked or forced for either
// can take both. No second courier is marked for them.
spec fn Board.can_combine(self, left: Size, right: Size) -> Bool {
  left != right
    and not @orders.has("{@orders[left]} + {@orders[right]}")
    and every courier, row in @cells {
      is_sent = row[left].is_marked or row[right].is_marked
      is_forced = @forced == Pair { courier, order: left }
        or @forced == Pair { courier, order: right }
      (if is_sent or is_forced {
        @times().allows(courier, left) and @times().allows(courier, right)
      })
        and if row[left].is_marked {
          every other in @cells { not other[right].is_marked }
        }
    }
}

// This has the longer of two cells' minutes, or none if either has none, and any cross or mark.
spec fn Cell.is_combination_of(self, one: Cell, other: Cell) -> Bool {
  @is_crossed == (one.is_crossed or other.is_crossed)
    and @is_marked == (one.is_marked or other.is_marked)
    and if one.minutes is some(first) and other.minutes is some(second) {
      @minutes == if first > second { first } else { second }
    } else {
      @minutes is none
    }
}

// Makes two orders into one, in the place of the one that's further left.
pub fn Board.combine(edit self, one: Size, other: Size) {
  spec before = old self
  spec kept = min(one, other)
  spec gone = max(one, other)
  claim succeeds == before.can_combine(kept, gone)
  claim if fails { identical(self, before) }
  claim @couriers == before.couriers
  claim if succeeds {
    joint_name = "{before.orders[kept]} + {before.orders[gone]}"
    @orders == before.orders.with_item_at(kept, joint_name).without(gone)
  }

  claim if succeeds {
    every courier, row in before.cells {
      @cells[courier][kept].is_combination_of(row[one], row[other])
    }
  }

  // Every other order keeps its times and its mark.
  claim @agrees_with(before)

  // Nobody is promised sooner for the bag than for either order in it, even under a cross.
  claim if succeeds {
    every courier, row in before.cells {
      if @cells[courier][kept].minutes is some(minutes) {
        row[one].minutes is some(first)
          and row[other].minutes is some(second)
          and minutes >= first
          and minutes >= second
      }
    }
  }

  // The forced pairing is never released, and stays with its courier and whatever has its order.
  claim (@forced is none) == (before.forced is none)
  claim if succeeds and before.forced is some(was) and @forced is some(pair) {
    pair.courier == was.courier
      and if was.order == one or was.order == other {
        pair.order == kept
      } else {
        @orders[pair.order] == before.orders[was.order]
      }
  }

  (left, right) = (min(one, other), max(one, other))
  name = "{@orders[left]} + {@orders[right]}"
  if left == right {
    fail Refusal { message: "{@orders[left]} is picked twice. Pick two different orders." }
  }

  if @find(:orders, name) is not none {
    fail Refusal { message: "Two orders can't both be called {name}. Rename one first." }
  }

  if @courier_sent_to(left) is some(first) and @courier_sent_to(right) is some(second) {
    fail Refusal {
      message: "{@couriers[first]} is marked as sent to {@orders[left]}, and {@couriers[second]} "
        + "to {@orders[right]}, but an order gets only one courier. Take off a mark first.",
    }
  }

  @refuse_if_unable(left, right)
  @refuse_if_unable(right, left)

  if @forced is some(pair) {
    @forced = Pair { ..pair, order: moved_up(pair.order, right) else left }
  }

  @orders[left] = name
  _ = @orders.remove(right)
  for edit row in @cells {
    row[left] = row[left].combined_with(row[right])
    _ = row.remove(right)
  }
}

// Whoever is marked or forced for an order has to be able to take the other in its bag, since a
// blank or crossed-out cell can be neither.
fn Board.refuse_if_unable(self, order: Size, other: Size) {
  if @courier_sent_to(order) is some(courier) and @cells[courier][other].usable_minutes() is none {
    fail Refusal {
      message: "{@couriers[courier]} is marked as sent to {@orders[order]}, but can't take "
        + "{@orders[other]}. Take off the mark first.",
    }
  }

  if @forced is some(pair)
      and pair.order == order
      and @cells[pair.courier][other].usable_minutes() is none {
    fail Refusal {
      message: "{@couriers[pair.courier]} is forced to {@orders[order]}, but can't take "
        + "{@orders[other]}. Release the forced pairing first.",
    }
  }
}

fn Cell.combined_with(self, other: Cell) -> Cell {
  Cell {
    minutes: if @minutes is some(own) and other.minutes is some(its) {
      max(own, its)
    } else {
      none
    },
    is_crossed: @is_crossed or other.is_crossed,
    is_marked: @is_marked or other.is_marked,
  }
}
