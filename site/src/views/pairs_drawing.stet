// Couriers on the left and orders on the right, joined by the zeros and the pairs at one step.
import icons { Icon }
import ../rules/board { Board }
import ../rules/working { Step }
import ../rules/effects { effect_of }
import ../rules/plan { Plan }
import ../rules/times { Minutes, Pair }
import ../rules/worksheet { Worksheet }
import ../words/narration { name_at }
import ../words/phrases { listed, signed, wait_text }

pub view PairsDrawing(board: Board, best: Plan, before: Worksheet, step: Step) {
  // The stand-ins, and the pairs that only held a place, go once the answer is read off.
  live is_finished = step.move is :finish
  live pairs = if @is_finished { step.sheet.real_pairs() } else { step.sheet.pairs }
  live rows = if @is_finished { board.couriers.size } else { step.sheet.side }

  <div
    id="drawing"
    role="img"
    aria-label={description(board, @pairs.list())}
    style.--rows="{step.sheet.side}"
  >
    <div class="side couriers">
      <small>"Couriers"</small>
      for row in 0..@rows {
        <div
          class="person"
          class.paired={@pairs.is_busy(row)}
          class.stand-in={row >= board.couriers.size}
        >
          <span class="caption"><span class="name">{name_at(board.couriers, row)}</span></span>
          <span class="disc"><Icon name={icons.bike}/></span>
        </div>
      }
    </div>
    <svg viewBox="0 0 100 {step.sheet.side * 100}" preserveAspectRatio="none">
      if not @is_finished {
        for zero in step.sheet.zeros() key (zero.courier, zero.order) {
          <path
            class="zero"
            class.dropped={before.pairs.has(zero) and not @pairs.has(zero)}
            d={curve(zero)}
          />
        }
      }
      // With the courier as its key, a line swings over to its new order.
      for pair in @pairs.list() key pair.courier {
        <path
          class="pair"
          class.forced={board.forced == pair}
          class.placeholder={not step.sheet.times.allows(pair.courier, pair.order)}
          d={curve(pair)}
        />
      }
    </svg>
    <div class="side orders">
      <small>"Orders"</small>
      for column, courier in @pairs.couriers key column {
        <div
          class="person"
          class.paired={courier is not none}
          class.stand-in={column >= board.orders.size}
        >
          <span class="disc"><Icon name={icons.utensils}/></span>
          <span class="caption">
            <span class="name">{name_at(board.orders, column)}</span>
            if @is_finished {
              <Wait
                wait={@pairs.wait(board.times(), column)}
                best_wait={best.wait(board.times(), column)}
              />
            }
          </span>
        </div>
      }
    </div>
  </div>
}

// If a forced pairing has changed the wait, this shows by how much.
view Wait(wait: Minutes?, best_wait: Minutes?) {
  live effect = effect_of(best_wait, wait)

  <b class="wait" class.worse={wait is none or @effect.is_worse()}>
    {wait_text(wait)}
    if @effect is :sooner(_) | :later(_) { " ({signed(@effect.rank())})" }
  </b>
}

// Each row is 100 units high, and a line meets it halfway down.
fn curve(pair: Pair) -> Text {
  (from, to) = (pair.courier * 100 + 50, pair.order * 100 + 50)
  "M0 {from} C45 {from} 55 {to} 100 {to}"
}

fn description(board: Board, pairs: [Pair]) -> Text {
  if pairs.is_empty() { return "No pairs" }
  listed(
    pairs.map(
      pair => "{name_at(board.couriers, pair.courier)} with {name_at(board.orders, pair.order)}"
    )
  )
}
