import ./times { Minutes, Times }
import ./worksheet { Worksheet }

// Reads a table such as "4 9 / x 2", where x is crossed out.
pub fn times_of(text: Str) -> Times {
  var rows = List<List<Minutes?>>()
  for line in text.split('/') {
    rows.push(line.words().list().map(word => Minutes.of(try word.to_int())))
  }

  Times.from_rows(rows) else panic("a test's table is a rectangle")
}

pub fn values_of(sheet: Worksheet) -> Text {
  rows = List.filled_by(sheet.side, row => {
    List.filled_by(sheet.side, column => "{sheet.value(row, column)}").join(" ")
  })

  rows.join(" / ")
}
