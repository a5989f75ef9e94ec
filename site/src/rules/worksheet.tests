import ./helpers { times_of, values_of }

test "a short side is filled out with zeros, and a crossed-out cell gets the big price" {
  expect values_of(Worksheet(times_of("4 x"))) == "4 1000000 / 0 0"
  expect values_of(Worksheet(times_of("4 / 7"))) == "4 0 / 7 0"
}

test "minimums come off the rows, and then off the columns" {
  var sheet = Worksheet(times_of("4 6 9 / 5 10 12 / 3 11 7"))
  for row in 0..3 { sheet.subtract_row_minimum(row) }
  expect values_of(sheet) == "0 2 5 / 0 5 7 / 0 8 4"
  for column in 0..3 { sheet.subtract_column_minimum(column) }
  expect values_of(sheet) == "0 0 1 / 0 3 3 / 0 6 0"
}
