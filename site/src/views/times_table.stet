// The table in which the analyst enters names and minutes, crosses pairings out and marks who was
// sent. entries.stet has the rules for what she types in a `Field`. Each one is given a class here,
// which brings this file's styles to it.
import icons { Icon }
import extra/data_table/cells
import ../desk
import ../entries { Field, typed_text }
import ../rules/board { Board, Side }
import ../rules/cell { Cell }
import ../rules/times { Pair }
import ./mark { Mark }

// What a click on a cell does.
pub type Mode = typing | crossing | marking

pub view TimesTable(mode: Mode) {
  <table
    class="matrix"
    id="times"
    aria-label="Delivery times"
    style.--columns="{desk.board.orders.size}"
  >
    <thead>
      <tr>
        <td class="corner">"Order →"<br/>"Courier ↓"</td>
        for order, name in desk.board.orders key order {
          <NameCell scope="col" side={:orders} index={order} name={name}/>
        }
        <td class="margin"></td>
      </tr>
    </thead>
    <tbody>
      for courier, name in desk.board.couriers key courier {
        <tr>
          <NameCell scope="row" side={:couriers} index={courier} name={name}/>
          for order, cell in desk.board.cells[courier] key order {
            <TimeCell
              pair={Pair { courier, order }}
              cell={cell}
              label="{name} to {desk.board.orders[order]}"
              mode={mode}
            />
          }
          <td><RemoveButton side={:couriers} index={courier} name={name}/></td>
        </tr>
      }
    </tbody>
    <tfoot>
      <tr>
        <td></td>
        for order, name in desk.board.orders key order {
          <td><RemoveButton side={:orders} index={order} name={name}/></td>
        }
        <td></td>
      </tr>
    </tfoot>
  </table>
}

pub fn focus_name(side: Side, index: Size) { Window.focus("name-{side.name}-{index}") }

// A field can't wrap or widen its column, so the name is drawn under it until it has the focus.
view NameCell(side: Side, index: Size, name: Str, ...th) {
  // The column follows the typing, or else it would move under the click that finishes the entry.
  var typed: Text? = none
  live shown = if @typed is some(typed) {
    name_if_entered(desk.board, side, index, typed)
  } else {
    name
  }

  // Undo drops an entry without an input event, but its key comes up.
  <th
    on.input={@typed = typed_text(event.handle)}
    on.keyup={@typed = typed_text(event.handle)}
    on.focusout={@typed = none}
    ...
  >
    <span class="name" aria-hidden="true">{@shown}</span>
    <Field
      class="entry"
      id="name-{side.name}-{index}"
      aria-label="Name of {side.noun} {index + 1}"
      text={name}
      on.entry={desk.change(board => board.rename(side, index, value))}
    />
  </th>
}

fn name_if_entered(take board: Board, side: Side, index: Size, typed: Str) -> Text {
  board.rename(side, index, typed) catch _ {}
  board.names(side)[index]
}

// The next person's bin takes this one's place, so only the first click of a double click counts.
view RemoveButton(side: Side, index: Size, name: Str) {
  <button
    class="icon ghost small remove"
    aria-label="Remove {side.noun} {name}"
    disabled={desk.board.names(side).size == 1}
    on.click={if event.click_count <= 1 { desk.change(board => board.remove(side, index)) }}
  >
    <Icon name={icons.trash_2}/>
  </button>
}

view TimeCell(pair: Pair, cell: Cell, label: Str, mode: Mode) {
  live mark_id: HtmlName? = if cell.is_marked { "mark-{pair.courier}-{pair.order}" } else { none }

  <td
    class="cell"
    class.crossed={cell.is_crossed}
    class.best={desk.best.plan.has(pair)}
    class.marked={cell.is_marked}
  >
    match mode {
      :typing => <Field
        class="entry"
        id="time-{pair.courier}-{pair.order}"
        aria-label={label}
        aria-describedby={@mark_id}
        inputmode="numeric"
        placeholder="min"
        text={cell_text(cell)}
        on.entry={desk.change(board => board.type_in(pair, value))}
        on.keydown={move_focus(pair, event)}
      />
      :crossing => <button
        class="plain"
        aria-label="Cross out {label}"
        aria-describedby={@mark_id}
        aria-pressed={cell.is_crossed}
        on.click={desk.change(board => board.toggle_cross(pair))}
      >
        {cell_text(cell)}
      </button>
      :marking => <button
        class="plain"
        aria-label="Mark {label}"
        aria-pressed={cell.is_marked}
        on.click={desk.change(board => board.toggle_mark(pair))}
      >
        {cell_text(cell)}
      </button>
    }
    if @mark_id is some(id) { <Mark id={id}/> }
  </td>
}

fn cell_text(cell: Cell) -> Text {
  if cell.is_crossed { return "✕" }
  if cell.minutes is some(minutes) { "{minutes}" } else { "" }
}

// The arrows and Enter move among the cells.
fn move_focus(from: Pair, press: KeyEvent) {
  if press.shift or press.alt { return }
  key = if press.key == "Enter" { "ArrowDown" } else { press.key }
  move = cells.move_for(key, press.ctrl or press.meta, false) else return
  last = cells.Cell { line: desk.times.couriers - 1, column: desk.times.orders - 1 }
  here = cells.Cell { line: from.courier, column: from.order }
  next = here.after(move, last, desk.times.couriers)
  if next == here { return }
  press.prevent_default()
  Window.focus("time-{next.line}-{next.column}")
}
