// Making two orders that go in one bag into one.
part of board

// The two may be given in either order. The combined order takes the left one's place.
pub fn Board.combine(edit self, one: Size, other: Size) {
  spec before = old self
  spec left = min(one, other)
  spec right = max(one, other)
  claim succeeds == before.can_combine(left, right)
  claim if fails { identical(self, before) }
  claim @couriers == before.couriers
  claim if succeeds {
    name = "{before.orders[left]} + {before.orders[right]}"
    @orders == before.orders.with_item_at(left, name).without(right)
  }

  claim if succeeds {
    every courier, row in before.cells {
      is_combination_of(@cells[courier][left], row[left], row[right])
    }
  }

  // Every other order keeps its times and its mark.
  claim @agrees_with(before)

  // The forced pairing is never released, and stays with its courier and whatever has its order.
  claim (@forced is none) == (before.forced is none)
  claim if succeeds and before.forced is some(was) and @forced is some(pair) {
    pair.courier == was.courier
      and if was.order == left or was.order == right {
        pair.order == left
      } else {
        @orders[pair.order] == before.orders[was.order]
      }
  }

  @refuse_unless_combinable(min(one, other), max(one, other))
  @merge_columns(min(one, other), max(one, other))
}

// The orders are different, their joint name is free, and whoever is marked or forced for either
// can take both. No second courier is marked for them.
spec fn Board.can_combine(self, left: Size, right: Size) -> Bool {
  left != right
    and not @orders.has("{@orders[left]} + {@orders[right]}")
    and every courier, row in @cells {
      is_sent = row[left].is_marked or row[right].is_marked
      is_forced = @forced == Pair { courier, order: left }
        or @forced == Pair { courier, order: right }
      (if is_sent or is_forced {
        @times().allows(courier, left) and @times().allows(courier, right)
      })
        and if row[left].is_marked {
          every other in @cells { not other[right].is_marked }
        }
    }
}

// The cell has the longer of two cells' minutes, or none if either has none, and any cross or mark.
spec fn is_combination_of(cell: Cell, left: Cell, right: Cell) -> Bool {
  cell.is_crossed == (left.is_crossed or right.is_crossed)
    and cell.is_marked == (left.is_marked or right.is_marked)
    and if left.minutes is some(first) and right.minutes is some(second) {
      cell.minutes == if first > second { first } else { second }
    } else {
      cell.minutes is none
    }
}

// If there are several reasons, the analyst is given the first.
fn Board.refuse_unless_combinable(self, left: Size, right: Size) {
  if left == right {
    fail Refusal { message: "{@orders[left]} is picked twice. Pick two different orders." }
  }

  name = @joint_name(left, right)
  if @find(:orders, name) is not none {
    fail Refusal { message: "Two orders can't both be called {name}. Rename one first." }
  }

  if @courier_sent_to(left) is some(first) and @courier_sent_to(right) is some(second) {
    fail Refusal {
      message: "{@couriers[first]} is marked as sent to {@orders[left]}, and {@couriers[second]} "
        + "to {@orders[right]}, but an order gets only one courier. Take off a mark first.",
    }
  }

  @refuse_if_unable(left, right)
  @refuse_if_unable(right, left)
}

// Whoever is marked or forced for an order has to be able to take its partner in the bag, since a
// blank or crossed-out cell can be neither.
fn Board.refuse_if_unable(self, order: Size, partner: Size) {
  if @courier_sent_to(order) is some(courier)
      and @cells[courier][partner].usable_minutes() is none {
    fail Refusal {
      message: "{@couriers[courier]} is marked as sent to {@orders[order]}, but can't take "
        + "{@orders[partner]}. Take off the mark first.",
    }
  }

  if @forced is some(pair)
      and pair.order == order
      and @cells[pair.courier][partner].usable_minutes() is none {
    fail Refusal {
      message: "{@couriers[pair.courier]} is forced to {@orders[order]}, but can't take "
        + "{@orders[partner]}. Release the forced pairing first.",
    }
  }
}

fn Board.merge_columns(edit self, left: Size, right: Size) {
  proved require left < right < @orders.size and @can_combine(left, right)

  name = @joint_name(left, right)
  if @forced is some(pair) {
    @forced = Pair { ..pair, order: moved_up(pair.order, right) else left }
  }

  @orders[left] = name
  _ = @orders.remove(right)
  for edit row in @cells {
    row[left] = merged(row[left], row[right])
    _ = row.remove(right)
  }
}

fn Board.joint_name(self, left: Size, right: Size) -> Text { "{@orders[left]} + {@orders[right]}" }

fn merged(left: Cell, right: Cell) -> Cell {
  Cell {
    minutes: if left.minutes is some(first) and right.minutes is some(second) {
      max(first, second)
    } else {
      none
    },
    is_crossed: left.is_crossed or right.is_crossed,
    is_marked: left.is_marked or right.is_marked,
  }
}
