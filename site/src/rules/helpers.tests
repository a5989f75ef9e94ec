import random
import ./times { Count, Minutes, Times }
import ./worksheet { Worksheet }

// Reads a table such as "4 9 / x 2", where x is crossed out.
pub fn times_of(text: Str) -> Times {
  var rows = List<List<Minutes?>>()
  for line in text.split('/') {
    rows.push(line.words().list().map(word => Minutes.of(try word.to_int())))
  }

  Times.from_rows(rows) else panic("a test's table is a rectangle")
}

pub fn values_of(sheet: Worksheet) -> Text {
  rows = List.filled_by(sheet.side, row => {
    List.filled_by(sheet.side, column => "{sheet.value(row, column)}").join(" ")
  })

  rows.join(" / ")
}

pub type SmallCount = Size where 1 <= it <= 6

// The seed also picks how much is crossed out, and how often times tie.
pub fn random_times(couriers: Count, orders: Count, seed: u32) -> Times {
  var rng = random.new(seed)
  crossed_in_ten = rng.below(9)
  limit = [3, 30, 1000][rng.below(3)]
  rows = List.filled_by(couriers, _ => List.filled_by(orders, _ => {
    if rng.below(10) < crossed_in_ten { none } else { Minutes.of(rng.below(limit)) }
  }))

  Times { couriers, orders, rows }
}
