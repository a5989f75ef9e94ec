// The dialog that takes a whole table from a spreadsheet.
import widgets/dialog
import ../desk
import ../rules/board { Board }
import ../rules/spreadsheet/guessing { Headings, guess_headings }
import ../rules/spreadsheet/reading { read_board }
import ../rules/spreadsheet/writing { text_to_read }
import ../words/phrases { listed }

type Reading = board(Board) | problem(Text)

fn reading_of(text: Str, headings: Headings) -> Reading {
  board = read_board(text, chosen: headings) catch refusal { return :problem(refusal.message) }
  :board(board)
}

pub view PasteDialog(pasted: Text, on.close) {
  var text = pasted
  var last_paste = pasted
  var chosen: Headings? = none
  live cells = text_to_read(@text, @last_paste)
  live headings = @chosen else guess_headings(@cells)
  live reading = reading_of(@cells, @headings)

  fn replace_table() {
    :board(board) = @reading else return
    desk.open(board)
    on.close()
  }

  <dialog.AlertDialog aria-label="Table to paste" on.close={on.close()}>
    <form on.submit={replace_table()}>
      <h3>"Paste from a spreadsheet"</h3>
      <p class="muted">
        "Put the orders along the top and the couriers down the side, with an x for a pairing "
        "that's impossible, and a star after the time of whoever was really sent. CSV works too."
      </p>
      <textarea
        aria-label="Cells"
        autofocus
        wrap="off"
        placeholder="Courier, Priya, Sam\nAna, 4, 11\nBen, 9, x"
        value={edit @text}
        on.paste={@last_paste = event.text}
      ></textarea>
      <label>
        <input
          type="checkbox"
          checked={@headings.has_order_names}
          on.change={@chosen = Headings { ..@headings, has_order_names: checked }}
        />
        "First row has order names"
      </label>
      <label>
        <input
          type="checkbox"
          checked={@headings.has_courier_names}
          on.change={@chosen = Headings { ..@headings, has_courier_names: checked }}
        />
        "First column has courier names"
      </label>
      <p id="reading" role="status">
        match @reading {
          :board(board) => "Couriers: {listed(board.couriers)}. Orders: {listed(board.orders)}."
          :problem(message) => <span class.danger={not @text.is_blank()}>{message}</span>
        }
      </p>
      <footer>
        <button type="button" on.click={on.close()}>"Cancel"</button>
        <button class="primary" disabled={@reading is :problem(_)}>"Replace the table"</button>
      </footer>
    </form>
  </dialog.AlertDialog>
}
