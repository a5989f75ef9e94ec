// Splits pasted text into rows of cells. It may be copied from a spreadsheet, or be CSV.
import csv
import ../refusal { Refusal }
import ./formulas

pub type Row = List<Text>

// An empty line is kept, since in a table of one column it's a blank cell.
pub fn split_lines(text: Str) -> List<Row> {
  separator = if text.has('\t') { '\t' } else { csv.guess_separator(text) }

  // Copied cells, and CSV that's typed by hand, don't escape a quotation mark that's in a name.
  leniency = csv.Leniency { quotes: :allow_stray, trim_around_quotes: true }
  strict = csv.repair(text.strip_prefix("\u{feff}") else text, separator, leniency)
  var reader = csv.reader_with_blank_lines(strict, separator)
  lines = reader.read_all() catch problem {
    fail Refusal { message: "Line {problem.line} can't be read. Check its quotation marks." }
  }

  lines.map(line => line.map(cell => formulas.unescape(cell, separator)))
}

pub spec fn is_blank_row(row: [Text]) -> Bool {
  every cell in row {
    every char in utf8_chars(cell) { is_blank_char(char) }
  }
}

pub fn has_text(row: Row) -> Bool {
  claim result == not is_blank_row(row)

  row.any(cell => not cell.is_blank())
}
