// Making two orders that go in one bag into one.
part of board

// The orders are different, their joint name is free, and whoever is marked or forced for either
// can take both. No second courier is marked for them.
spec fn Board.can_combine(self, left: Size, right: Size) -> Bool {
  left != right
    and not @orders.has("{@orders[left]} + {@orders[right]}")
    and every courier, row in @cells {
      is_sent = row[left].is_marked or row[right].is_marked
      is_forced = @forced == Pair { courier, order: left }
        or @forced == Pair { courier, order: right }
      (if is_sent or is_forced {
        @times().allows(courier, left) and @times().allows(courier, right)
      })
        and if row[left].is_marked {
          every other in @cells { not other[right].is_marked }
        }
    }
}

// The cell has the longer of two cells' minutes, or none if either has none, and any cross or mark.
spec fn is_combination_of(cell: Cell, one: Cell, other: Cell) -> Bool {
  cell.is_crossed == (one.is_crossed or other.is_crossed)
    and cell.is_marked == (one.is_marked or other.is_marked)
    and if one.minutes is some(first) and other.minutes is some(second) {
      cell.minutes == if first > second { first } else { second }
    } else {
      cell.minutes is none
    }
}

// Makes two orders into one, in the place of the one that's further left.
pub fn Board.combine(edit self, one: Size, other: Size) {
  spec before = old self
  spec kept = min(one, other)
  spec gone = max(one, other)
  claim succeeds == before.can_combine(kept, gone)
  claim if fails { identical(self, before) }
  claim @couriers == before.couriers
  claim if succeeds {
    joint_name = "{before.orders[kept]} + {before.orders[gone]}"
    @orders == before.orders.with_item_at(kept, joint_name).without(gone)
  }

  claim if succeeds {
    every courier, row in before.cells {
      is_combination_of(@cells[courier][kept], row[one], row[other])
    }
  }

  // Every other order keeps its times and its mark.
  claim @agrees_with(before)

  // Nobody is promised sooner for the bag than for either order in it, even under a cross.
  claim if succeeds {
    every courier, row in before.cells {
      if @cells[courier][kept].minutes is some(minutes) {
        row[one].minutes is some(first)
          and row[other].minutes is some(second)
          and minutes >= first
          and minutes >= second
      }
    }
  }

  // The forced pairing is never released, and stays with its courier and whatever has its order.
  claim (@forced is none) == (before.forced is none)
  claim if succeeds and before.forced is some(was) and @forced is some(pair) {
    pair.courier == was.courier
      and if was.order == one or was.order == other {
        pair.order == kept
      } else {
        @orders[pair.order] == before.orders[was.order]
      }
  }

  (left, right) = (min(one, other), max(one, other))
  name = "{@orders[left]} + {@orders[right]}"
  if left == right {
    fail Refusal { message: "{@orders[left]} is picked twice. Pick two different orders." }
  }

  if @find(:orders, name) is not none {
    fail Refusal { message: "Two orders can't both be called {name}. Rename one first." }
  }

  if @courier_sent_to(left) is some(first) and @courier_sent_to(right) is some(second) {
    fail Refusal {
      message: "{@couriers[first]} is marked as sent to {@orders[left]}, and {@couriers[second]} "
        + "to {@orders[right]}, but an order gets only one courier. Take off a mark first.",
    }
  }

  @refuse_if_unable(left, right)
  @refuse_if_unable(right, left)

  if @forced is some(pair) {
    @forced = Pair { ..pair, order: moved_up(pair.order, right) else left }
  }

  @orders[left] = name
  _ = @orders.remove(right)
  for edit row in @cells {
    row[left] = combined(row[left], row[right])
    _ = row.remove(right)
  }
}

// Whoever is marked or forced for an order has to be able to take the other in its bag, since a
// blank or crossed-out cell can be neither.
fn Board.refuse_if_unable(self, order: Size, other: Size) {
  if @courier_sent_to(order) is some(courier) and @cells[courier][other].usable_minutes() is none {
    fail Refusal {
      message: "{@couriers[courier]} is marked as sent to {@orders[order]}, but can't take "
        + "{@orders[other]}. Take off the mark first.",
    }
  }

  if @forced is some(pair)
      and pair.order == order
      and @cells[pair.courier][other].usable_minutes() is none {
    fail Refusal {
      message: "{@couriers[pair.courier]} is forced to {@orders[order]}, but can't take "
        + "{@orders[other]}. Release the forced pairing first.",
    }
  }
}

fn combined(one: Cell, other: Cell) -> Cell {
  Cell {
    minutes: if one.minutes is some(own) and other.minutes is some(its) {
      max(own, its)
    } else {
      none
    },
    is_crossed: one.is_crossed or other.is_crossed,
    is_marked: one.is_marked or other.is_marked,
  }
}
