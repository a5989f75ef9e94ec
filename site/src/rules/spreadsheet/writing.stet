// Writes a board for Copy table, and gets that same text back when it's pasted.
import ../board { Board }
import ../cell { Cell }
import ./formulas

// A word in the corner makes a paste guess that both sides have names.
const corner_text = "Courier"

// Returns the board as tab-separated cells, which `read_board` reads back.
pub fn write_board(board: Board) -> Text {
  var text = "{corner_text}\t{board.orders.map(name => formulas.escape(name)).join("\t")}\n"
  for courier, name in board.couriers {
    text.add("{formulas.escape(name)}\t{board.cells[courier].map(time_cell).join("\t")}\n")
  }

  text
}

fn time_cell(cell: Cell) -> Text {
  if cell.is_crossed { return "x" }
  minutes = cell.minutes else return ""
  if cell.is_marked { "{minutes}*" } else { "{minutes}" }
}

// A text box turns each CR into LF, and a Windows clipboard turns each LF into CR LF. Either would
// change a copied name that has a line break. So if the box holds just what `write_board` wrote,
// this returns that as it was pasted, and otherwise the box's text with LF for every line break.
pub fn text_to_read(in_box: Str, last_paste: Str) -> Text {
  shown = with_line_feeds(in_box)
  is_as_written = last_paste.starts_with("{corner_text}\t")
    and last_paste.ends_with("\n")
    and not last_paste.ends_with("\r\n")
  if is_as_written and with_line_feeds(last_paste) == shown { last_paste } else { shown }
}

fn with_line_feeds(text: Str) -> Text { text.replace("\r\n", "\n").replace("\r", "\n") }
