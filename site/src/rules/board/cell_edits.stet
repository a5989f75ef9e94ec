// Typing in a cell, crossing it out, marking it and forcing it.
part of board

// Everyone keeps their place, and every other cell is as it was, except that a mark here takes off
// any in its row or column. The forced pairing stays, unless it can no longer be used.
pub spec fn Board.differs_only_at(self, before: Board, pair: Pair) -> Bool {
  @couriers == before.couriers
    and @orders == before.orders
    and (every courier in 0..@couriers.size {
      every order in 0..@orders.size {
        was = before.cells[courier][order]
        is_displaced = @cells[pair.courier][pair.order].is_marked
          and (courier == pair.courier or order == pair.order)
        (courier == pair.courier and order == pair.order)
          or @cells[courier][order] == Cell { ..was, is_marked: was.is_marked and not is_displaced }
      }
    })
    and @forced
      == if before.forced is some(was) and @cells[was.courier][was.order].usable_minutes() is none {
        none
      } else {
        before.forced
      }
}

fn Board.set_cell(edit self, pair: Pair, cell: Cell) {
  if @forced == pair and cell.usable_minutes() is none { @forced = none }
  is_marked = cell.is_marked and cell.usable_minutes() is not none
  if is_marked { @cells = without_rival_marks(@cells, pair) }
  @cells[pair.courier][pair.order] = Cell { ..cell, is_marked }
}

// Takes off the marks in the pair's row and column.
fn without_rival_marks(cells: [List<Cell>], pair: Pair) -> List<List<Cell>> {
  List.filled_by(cells.size, courier => List.filled_by(cells[courier].size, order => {
    cell = cells[courier][order]
    Cell { ..cell, is_marked: cell.is_marked and courier != pair.courier and order != pair.order }
  }))
}

pub fn Board.type_in(edit self, pair: Pair, text: Str) {
  claim succeeds == read_cell(text) succeeds
  claim if fails { identical(self, old self) } else { @differs_only_at(old self, pair) }
  claim if read_cell(text) returns entry {
    was = (old @cells)[pair.courier][pair.order]
    @cells[pair.courier][pair.order]
      == if entry.is_crossed {
        Cell { minutes: was.minutes, is_crossed: true, is_marked: false }
      } else if entry.is_blank() {
        Cell {}
      } else {
        Cell { ..entry, is_marked: entry.is_marked or was.is_marked }
      }
  }

  (typed, cell) = (read_cell(text), @cells[pair.courier][pair.order])
  minutes = if typed.is_crossed { cell.minutes } else { typed.minutes }
  @set_cell(pair, Cell { ..typed, minutes, is_marked: typed.is_marked or cell.is_marked })
}

pub fn Board.toggle_cross(edit self, pair: Pair) {
  claim @differs_only_at(old self, pair)
  claim @cells[pair.courier][pair.order].minutes == (old @cells)[pair.courier][pair.order].minutes
  claim @cells[pair.courier][pair.order].is_crossed
    != (old @cells)[pair.courier][pair.order].is_crossed
  claim not @cells[pair.courier][pair.order].is_marked

  cell = @cells[pair.courier][pair.order]
  @set_cell(pair, Cell { ..cell, is_crossed: not cell.is_crossed })
}

pub fn Board.toggle_mark(edit self, pair: Pair) {
  spec was = (old @cells)[pair.courier][pair.order]
  claim fails == (was.is_crossed or was.minutes is none)
  claim if fails {
    identical(self, old self)
  } else {
    @differs_only_at(old self, pair)
      and @cells[pair.courier][pair.order] == Cell { ..was, is_marked: not was.is_marked }
  }

  cell = @cells[pair.courier][pair.order]
  if cell.usable_minutes() is none {
    reason = if cell.is_crossed { "is crossed out" } else { "is blank" }
    fail Refusal {
      message: "{@couriers[pair.courier]} to {@orders[pair.order]} {reason}, so it can't be marked as sent.",
    }
  }

  @set_cell(pair, Cell { ..cell, is_marked: not cell.is_marked })
}

pub fn Board.clear_marks(edit self) {
  claim identical(self, Board { ..old self, cells: @cells })
  claim every courier, row in old @cells {
    every order, was in row { @cells[courier][order] == Cell { ..was, is_marked: false } }
  }

  @cells = @cells.map(row => row.map(cell => Cell { ..cell, is_marked: false }))
}

pub fn Board.force(edit self, choice: Pair?) {
  claim fails == (choice is some(pair) and not (old self).times().allows(pair.courier, pair.order))
  claim identical(self, if fails { old self } else { Board { ..old self, forced: choice } })

  if choice is some(pair) and @cells[pair.courier][pair.order].usable_minutes() is none {
    fail Refusal { message: "A pairing that's crossed out can't be forced." }
  }

  @forced = choice
}
