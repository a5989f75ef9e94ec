import ./reading { read_board }
import ./writing { write_board }

test "a copied name isn't left for a spreadsheet to run as a formula" {
  name = each("=1+1", "@Ida", "-Ida", "+Ida")
  expect csv.rows(write_board(read_board(",{name}\n{name},4")), '\t')
    == [["Courier", "'{name}"], ["'{name}", "4"]]
}

test "a combined order's name is copied bare, unless one of its names needs quotes" {
  expect escape("Ida + Jon + ORD-7") == "Ida + Jon + ORD-7"
  expect escape("=1+1 + Ida") == `"'=1+1 + Ida"`
  name = each("Ida + =1+1", "Ida + +1", "Ida + + Jon", "Ida + @Jon", "Lee, Jo + Ida")
  expect escape(name) == "\"{name}\""
}
