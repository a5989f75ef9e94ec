// The table of delivery times, with a row for each courier and a column for each order.
import json { Json }

// A larger table couldn't be followed by eye, which is what the page is for.
pub const max_count = 12
pub const max_minutes = 999

pub type Count = Size where 1 <= it <= max_count
pub type Minutes = Int where 0 <= it <= max_minutes

pub data Pair { courier: Size, order: Size }
pub Pair is Json

// A cell is none if its pairing is crossed out.
pub data Times { couriers: Count, orders: Count, rows: List<List<Minutes?>> }
  where rows.size == couriers and every row in rows { row.size == orders }

// Returns none for a pairing that's crossed out, or that isn't in the table at all.
pub fn Times.minutes(self, courier: Size, order: Size) -> Minutes? {
  claim result
    == if @rows.get(courier) is some(row) and row.get(order) is some(cell) { cell } else { none }

  if courier < @couriers and order < @orders { @rows[courier][order] } else { none }
}

pub fn Times.allows(self, courier: Size, order: Size) -> Bool {
  @minutes(courier, order) is not none
}
