// Renaming, adding and removing couriers and orders.
part of board

pub fn Board.rename(edit self, side: Side, index: Size, text: Str) {
  spec wanted = unicode.trim(text)
  spec is_taken = any other, taken in (old self).names(side) { other != index and taken == wanted }
  claim fails == (wanted.is_blank() or is_taken)
  claim if fails {
    identical(self, old self)
  } else {
    @names(side) == (old self).names(side).with_item_at(index, wanted)
  }

  claim @names(side.opposite()) == (old self).names(side.opposite())
  claim @cells == old @cells and @forced == old @forced

  name = unicode.trim(text)
  if name.is_blank() { fail Refusal { message: "Each {side.noun} needs a name." } }
  if @find(side, name) is some(other) and other != index {
    fail Refusal { message: "Two {side.noun}s can't both be called {name}." }
  }

  match side {
    :couriers => @couriers[index] = name
    :orders => @orders[index] = name
  }
}

// Adds a row or a column of blank cells, under a name such as "Courier 6".
pub fn Board.add(edit self, side: Side) {
  spec count = (old self).names(side).size
  claim fails == (count == max_count)
  claim if fails { identical(self, old self) } else { (old self).is_without(self, side, count) }
  claim @forced == old @forced and @agrees_with(old self)

  // The newcomer has no times yet.
  claim every courier, row in @cells {
    every order, cell in row {
      (courier < old @couriers.size and order < old @orders.size) or cell == Cell {}
    }
  }

  if @names(side).size == max_count {
    fail Refusal { message: "The table has room for {max_count} {side.noun}s." }
  }

  name = @unused_name(side)
  match side {
    :couriers => {
      @couriers.push(name)
      @cells.push(List.filled(@orders.size, Cell {}))
    }
    :orders => {
      @orders.push(name)
      for edit row in @cells { row.push(Cell {}) }
    }
  }
}

fn Board.unused_name(self, side: Side) -> Text {
  claim not result.is_empty() and unicode.trim(result) == result and not @names(side).has(result)

  var number: Int = @names(side).size + 1
  while @find(side, "{side.title} {number}") is not none { number += 1 }
  "{side.title} {number}"
}

// This is the larger board with one name taken out, along with that person's row or column.
spec fn Board.is_without(self, larger: Board, side: Side, index: Size) -> Bool {
  index < larger.names(side).size
    and @names(side) == larger.names(side).without(index)
    and @names(side.opposite()) == larger.names(side.opposite())
    and match side {
      :couriers => @cells == larger.cells.without(index)
      :orders => every courier, row in larger.cells { @cells[courier] == row.without(index) }
    }
}

pub fn Board.remove(edit self, side: Side, index: Size) {
  claim fails == ((old self).names(side).size == 1)
  claim if fails { identical(self, old self) } else { @is_without(old self, side, index) }
  claim @agrees_with(old self)

  // The forced pairing is only released if one of its people goes.
  claim if old @forced is some(was) and @forced is none {
    index == if side == :couriers { was.courier } else { was.order }
  }

  // The forced pairing never slides over to other people.
  claim if @forced is some(pair) {
    old @forced is some(was)
      and @couriers[pair.courier] == (old @couriers)[was.courier]
      and @orders[pair.order] == (old @orders)[was.order]
  }

  if @names(side).size == 1 {
    fail Refusal { message: "The table needs at least one {side.noun}." }
  }

  if @forced is some(pair) { @forced = after_removal(pair, side, index) }
  match side {
    :couriers => {
      _ = @couriers.remove(index)
      _ = @cells.remove(index)
    }
    :orders => {
      _ = @orders.remove(index)
      for edit row in @cells { _ = row.remove(index) }
    }
  }
}

fn after_removal(pair: Pair, side: Side, removed: Size) -> Pair? {
  match side {
    :couriers => Pair { ..pair, courier: try moved_up(pair.courier, removed) }
    :orders => Pair { ..pair, order: try moved_up(pair.order, removed) }
  }
}

fn moved_up(index: Size, removed: Size) -> Size? {
  if index == removed { none } else if index > removed { index - 1 } else { index }
}
