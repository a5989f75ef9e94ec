// One courier's time for one order, and how it's read from what was typed or pasted.
import json { Json }
import unicode
import ./refusal { Refusal }
import ./times { Minutes, max_minutes }

// Crossing a cell out keeps its minutes, so that they come back if it's restored.
pub data Cell { minutes: Minutes? = none, is_crossed: Bool = false, is_marked: Bool = false }
pub Cell is Json

// A blank cell can't be used, any more than a crossed-out one can.
pub fn Cell.usable_minutes(self) -> Minutes? {
  if @is_crossed { none } else { @minutes }
}

pub fn Cell.is_blank(self) -> Bool { @minutes is none and not @is_crossed }

// The text is this cell's minutes, with a star if it's marked, or else a cross or nothing.
pub spec fn Cell.is_written_as(self, text: Str) -> Bool {
  trimmed = unicode.trim(text)
  if @is_marked {
    number = trimmed.strip_suffix("*") else return false
    return @minutes is some(minutes) and not @is_crossed and parsed_int(number) == minutes
  }

  if @minutes is some(minutes) { return not @is_crossed and parsed_int(trimmed) == minutes }
  if @is_crossed { trimmed is "x" | "X" | "×" | "✕" | "-" } else { trimmed.is_empty() }
}

pub fn read_cell(text: Str) -> Cell {
  claim if succeeds {
    result.is_written_as(text)
  } else {
    every cell: Cell { not cell.is_written_as(text) }
  }

  trimmed = unicode.trim(text)
  if trimmed.is_empty() { return Cell {} }
  if trimmed is "x" | "X" | "×" | "✕" | "-" { return Cell { is_crossed: true } }
  starred = trimmed.strip_suffix("*")
  if (starred else trimmed).to_int() is some(number) and Minutes.of(number) is some(minutes) {
    return Cell { minutes, is_marked: starred is not none }
  }

  if starred is not none {
    fail Refusal {
      message: "“{trimmed}” isn't a time. A star goes straight after whole minutes from 0 to {max_minutes}, as in 9*.",
    }
  }

  fail Refusal {
    message: "“{trimmed}” isn't a time. Use whole minutes from 0 to {max_minutes}, or x to cross out.",
  }
}
