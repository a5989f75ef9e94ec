// Guesses whether a paste has names along its sides.
import unicode
import ../cell { Cell, read_cell }
import ./splitting { has_text, split_lines }

// Whether the first row has the orders' names, and whether the first column has the couriers'.
pub data Headings { has_order_names: Bool, has_courier_names: Bool }

// Both sides are taken to have names, unless the very first cell is meant as a time. Text that has
// no such cell, or can't be split, is taken to have none.
pub fn guess_headings(text: Str) -> Headings {
  claim result.has_order_names == result.has_courier_names
  claim if split_lines(text) returns pasted and pasted.first_where(has_text) is some(row) {
    result.has_order_names
      == (not is_number(row[0].replace("*", "")) and every cell: Cell {
        if cell.is_written_as(row[0].replace("*", "")) { cell == Cell {} }
      })
  }

  lines = split_lines(text) catch _ { [] }
  is_named = lines.first_where(has_text) is some(first) and not is_meant_as_time(first[0])
  Headings { has_order_names: is_named, has_courier_names: is_named }
}

// A number or a cross is. Stars make no difference, so that a misplaced one is refused, and doesn't
// turn times into names.
fn is_meant_as_time(text: Str) -> Bool {
  bare = text.replace("*", "")
  is_number(bare) or ((not read_cell(bare).is_blank()) catch _ { false })
}

// A number such as 7.5, 7,5 or 1000 is meant as a time, though it will be refused as one.
fn is_number(text: Str) -> Bool { unicode.trim(text).replace(",", ".").to_float() is not none }
