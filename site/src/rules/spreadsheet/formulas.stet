// A spreadsheet would run a copied name such as =1+1 as a formula. So a copy puts a ' before it,
// and a paste takes that off again.
import csv

// Returns a name as a cell of a tab-separated line, with any ' and quotation marks that it needs.
pub fn escape(name: Str) -> Text {
  // The writer quotes any name that has a plus. One that stands alone between plain words, as in a
  // combined order's name, is no formula.
  words = name.replace(" + ", " ")
  if as_written(words) == words { name } else { as_written(name) }
}

// A name is written alone, since the writer would otherwise quote the times and blanks beside it.
fn as_written(name: Str) -> Text {
  var writer = csv.Writer.for_people('\t', line_ending: :lf)
  writer.write_cell(name)
  line = writer.take_text()
  line.strip_suffix("\n") else panic("a written row ends its line")
}

// A copy is always tab-separated, so in any other paste a ' is part of the cell.
pub fn unescape(cell: Str, separator: csv.Separator) -> Text {
  if separator == '\t' { csv.unescape_formula(cell) } else { cell }
}
