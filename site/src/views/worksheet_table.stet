// The worksheet at one step, with its zeros, pairs and lines marked.
import browser
import ../rules/board { Board }
import ../rules/working { Step }
import ../rules/times { Pair, Times }
import ../rules/worksheet { Worksheet }
import ../words/narration { chain_of_moves, name_at }
import ../words/phrases { count_of_m, cut_text, value_text }

pub view WorksheetTable(board: Board, before: Worksheet, step: Step) {
  // The last step shows the original table, without the crosses that a forced pairing added.
  live times = if step.move is :finish { board.times() } else { step.sheet.times }
  live newest = newest_pair(before, step)

  <table
    class="matrix"
    id="worksheet"
    aria-label="Worksheet"
    style.--columns="{step.sheet.side}"
    class.finished={step.move is :finish}
  >
    <thead>
      <tr>
        <td></td>
        for column in 0..step.sheet.side {
          <th scope="col" class.muted={column >= board.orders.size}>
            <span class="name">{name_at(board.orders, column)}</span>
          </th>
        }
        <td class="margin"></td>
      </tr>
    </thead>
    <tbody>
      for row in 0..step.sheet.side {
        <tr>
          <th scope="row" class.muted={row >= board.couriers.size}>
            <span class="name">{name_at(board.couriers, row)}</span>
          </th>
          for column in 0..step.sheet.side {
            <WorksheetCell
              times={@times}
              before={before}
              step={step}
              row={row}
              column={column}
              is_newest={@newest == Pair { courier: row, order: column }}
              class.forced={board.forced == Pair { courier: row, order: column }}
            />
          }
          <td class="margin">
            if step.move is :subtract_rows { <Cut amount={step.sheet.row_cuts[row]}/> }
          </td>
        </tr>
      }
    </tbody>
    <tfoot>
      <tr>
        <td></td>
        for column in 0..step.sheet.side {
          <td>
            if step.move is :subtract_columns { <Cut amount={step.sheet.column_cuts[column]}/> }
          </td>
        }
        <td></td>
      </tr>
    </tfoot>
  </table>
}

view Cut(amount: Int) {
  if amount > 0 { <span class="cut">{cut_text(amount)}</span> }
}

view WorksheetCell(
  times: Times,
  before: Worksheet,
  step: Step,
  row: Size,
  column: Size,
  is_newest: Bool,
  ...td,
) {
  live value = step.sheet.value(row, column)
  live was = before.value(row, column)
  live is_stand_in = row >= times.couriers or column >= times.orders
  live minutes = times.minutes(row, column)
  live is_crossed = not @is_stand_in and @minutes is none
  live cover = step.move.cover_shown()

  <td
    class="cell"
    class.crossed={@is_crossed}
    class.stand-in={@is_stand_in}
    class.zero={@value == 0 and step.move is not :finish}
    class.paired={step.sheet.pairs.couriers[column] == row}
    class.row-line={@cover is some(cover) and cover.lines.rows[row]}
    class.column-line={@cover is some(cover) and cover.lines.columns[column]}
    class.smallest={@cover?.smallest == Pair { courier: row, order: column }}
    ...
  >
    if step.move is :finish {
      <span class="value">
        if @minutes is some(minutes) { "{minutes}" } else if @is_crossed { "✕" } else { "–" }
      </span>
    } else if @is_crossed and count_of_m(@value) > 0 and not needs_m(step) {
      <span class="value">"✕"</span>
    } else {
      if @was != @value { <del>{value_text(@was)}</del> }
      <span class="value" class.long={value_text(@value).size > 3} key={@value}>
        {value_text(@value)}
      </span>
    }
    if is_newest {
      <span class="newest" on.mount={keep_in_view(element)}></span>
    }
  </td>
}

// Returns the cell that a step pairs. If it pairs several, that's the one that its caption starts
// with, or the first real one that a broken tie changes.
fn newest_pair(before: Worksheet, step: Step) -> Pair? {
  match step.move {
    :pair =>
      chain_of_moves(before, step.sheet).first().map(((courier, order)) => Pair { courier, order })
    :break_tie => step.sheet.real_pairs().list().first_where(pair => not before.pairs.has(pair))
    else => none
  }
}

// Only the worksheet is scrolled, since the browser's scroll_into_view would move the page too. The
// observer is called once the step is laid out, and again if the worksheet's room changes.
fn keep_in_view(marker: HTMLElement) {
  cell = marker.closest("td") else panic("the marker is in a cell")
  scroller = marker.closest(".scroller") else panic("the worksheet is in a scroller")
  names = scroller.query_selector("tbody th") else panic("a worksheet has at least one row")
  ResizeObserver(_ => {
    place = cell.get_bounding_client_rect()
    hidden_left = names.get_bounding_client_rect().right - place.left
    hidden_right = place.right - scroller.get_bounding_client_rect().right
    if hidden_left > 0.0 {
      scroller.scroll_by(left: -hidden_left.ceil())
    } else if hidden_right > 0.0 {
      scroller.scroll_by(left: hidden_right.ceil())
    }
  }).observe(scroller)
}

// A crossed-out cell's exact value is only worth showing when the lines leave nothing smaller.
fn needs_m(step: Step) -> Bool { step.move is :cover(cover) and count_of_m(cover.amount) > 0 }
