// The table as the analyst has entered it, with its names, the pairing that she has forced, and her
// marks for who was really sent.
import json { Json }
import unicode
import ./cell { Cell, read_cell }
import ./plan { Plan, is_allowed }
import ./refusal { Refusal }
import ./times { Pair, Times, max_count }

// The edits are parts of this module, so that no other module can write a board's fields.
part board/cell_edits, board/people, board/combining

pub table Side | noun: Str | title: Str {
  couriers     | "courier" | "Courier"
  orders       | "order"   | "Order"
}

pub spec fn Side.opposite(self) -> Side {
  if self == :couriers { :orders } else { :couriers }
}

pub type Board {
  pub readonly couriers: List<Text>,
  pub readonly orders: List<Text>,
  pub readonly cells: List<List<Cell>>,
  pub readonly forced: Pair? = none,
}
  claim 1 <= @couriers.size <= max_count and 1 <= @orders.size <= max_count
  claim @cells.size == @couriers.size and every row in @cells { row.size == @orders.size }
  // The page finds people by name, and names them in its answers.
  claim are_names(@couriers) and are_names(@orders)
  // A crossed-out pairing is never the forced one.
  claim if @forced is some(pair) {
    pair.courier < @couriers.size
      and pair.order < @orders.size
      and @cells[pair.courier][pair.order].usable_minutes() is not none
  }
  // A marked cell can be used, and no courier or order has two marks.
  // allow(slow-guard): a board is at most 12 by 12.
  claim every courier, row in @cells {
    every order, cell in row {
      if cell.is_marked {
        cell.usable_minutes() is not none
          and (every other in 0..@orders.size { other == order or not row[other].is_marked })
          and every other in 0..@couriers.size {
            other == courier or not @cells[other][order].is_marked
          }
      }
    }
  }

pub Board is Json

// No name is empty, has space around it, or is repeated.
fn are_names(names: [Text]) -> Bool {
  every index, name in names {
    not name.is_empty()
      and unicode.trim(name) == name
      and every earlier in 0..index { names[earlier] != name }
  }
}

// Returns the smallest board, whose one cell is blank.
pub fn Board.new() -> Board {
  Board { couriers: ["Courier 1"], orders: ["Order 1"], cells: [[Cell {}]] }
}

pub fn Board.names(self, side: Side) -> [Text] {
  match side {
    :couriers => @couriers
    :orders => @orders
  }
}

fn Board.find(self, side: Side, name: Str) -> Size? {
  @names(side).find_where(other => other == name)
}

pub fn Board.times(self) -> Times {
  claim result.couriers == @couriers.size and result.orders == @orders.size
  claim every courier, row in @cells {
    every order, cell in row {
      result.rows[courier][order] == if cell.is_crossed { none } else { cell.minutes }
    }
  }

  rows = @cells.map(row => row.map(cell => cell.usable_minutes()))
  Times { couriers: @couriers.size, orders: @orders.size, rows }
}

// Returns what really happened, or none if no cell is marked. An unmarked order wasn't served.
pub fn Board.real_dispatch(self) -> Plan? {
  claim if result is some(plan) { plan.served() > 0 and is_allowed(@times(), plan) }
  claim every courier, row in @cells {
    every order, cell in row {
      cell.is_marked == (result is some(plan) and plan.couriers[order] == courier)
    }
  }

  var plan = Plan.empty(@orders.size)
  for order in 0..@orders.size {
    if @courier_sent_to(order) is some(courier) { plan.assign(courier, order) }
  }

  if plan.served() == 0 { none } else { plan }
}

pub fn Board.courier_sent_to(self, order: Size) -> Size? {
  @cells.find_where(row => row[order].is_marked)
}

// A courier and a customer who are named on both boards have the same cell on both.
spec fn Board.agrees_with(self, other: Board) -> Bool {
  every row, courier in @couriers {
    every column, customer in @orders {
      if other.couriers.find(courier) is some(other_row)
          and other.orders.find(customer) is some(other_column) {
        @cells[row][column] == other.cells[other_row][other_column]
      }
    }
  }
}
