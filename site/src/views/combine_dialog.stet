// The dialog that makes two orders into one.
import widgets/dialog
import ../desk
import ../rules/board { Board }

type Preview = unpicked | name(Text) | problem(Text)

fn preview_of(take board: Board, picks: (Size, Size)?) -> Preview {
  (one, other) = picks else return :unpicked
  board.combine(one, other) catch refusal { return :problem(refusal.message) }
  :name(board.orders[min(one, other)])
}

// The orders are picked by name, since another tab may move their columns.
fn columns_of(board: Board, one: Str, other: Str) -> (Size, Size)? {
  (
    try board.orders.find_where(name => name == one),
    try board.orders.find_where(name => name == other),
  )
}

// `on.combine` is sent the new order's name.
pub view CombineDialog(on.combine: Text, on.close) {
  var first = ""
  var second = ""
  live picks = columns_of(desk.board, @first, @second)
  live preview = preview_of(desk.board, @picks)

  fn combine() {
    (one, other) = copy (@picks else return)
    if not desk.change(board => board.combine(one, other)) { return }
    on.combine(desk.board.orders[min(one, other)])
    on.close()
  }

  <dialog.AlertDialog aria-label="Orders to combine" on.close={on.close()}>
    <form on.submit={combine()}>
      <h3>"Combine two orders"</h3>
      <p class="muted">
        "Two orders that go in one bag become one, and each courier gets the longer of their two "
        "times. Only Undo splits them again."
      </p>
      <OrderPicker label="First order" name={edit @first}/>
      <OrderPicker label="Second order" name={edit @second}/>
      <p id="combination" role="status">
        match @preview {
          :unpicked => <span class="muted">"Pick two orders."</span>
          :name(name) => <span>"The combined order will be "<b>{name}</b>"."</span>
          :problem(message) => <span class="danger">{message}</span>
        }
      </p>
      <footer>
        <button type="button" on.click={on.close()}>"Cancel"</button>
        <button class="primary" disabled={@preview is not :name(_)}>"Combine"</button>
      </footer>
    </form>
  </dialog.AlertDialog>
}

// No order has an empty name, so that stands for no pick.
view OrderPicker(label: Str, edit name: Text) {
  <label>
    {label}
    <select value={if desk.board.orders.has(@name) { @name } else { "" }} on.change={@name = value}>
      <option value="">"Choose…"</option>
      for order in desk.board.orders { <option value={order}>{order}</option> }
    </select>
  </label>
}
