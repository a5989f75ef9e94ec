// The section in which the analyst forces a pairing, and sees who waits longer.
import icons { Icon }
import ../desk
import ../replay
import ../rules/reasons { what_if }
import ../rules/times { Minutes, Pair }
import ../words/comparison { loss_text, pair_text }
import ./matrix { Matrix }
import ./waits { Waits }

pub view WhatIf() {
  <div class="two-panels">
    <div class="panel">
      <p class="muted">
        "Pick a cell, and everyone else is paired as well as they can be around it. Under each "
        "time is what that would cost overall. The best plan is outlined."
      </p>
      <Matrix label="Pairings to force">
        view cell(pair, minutes) { <Choice pair={pair} minutes={minutes}/> }
      </Matrix>
      <div class="row">
        <button disabled={desk.forced is none} on.click={replay.watch()}>
          <Icon name={icons.play}/>"Replay with it forced"
        </button>
      </div>
    </div>
    if desk.forced is some(solution) and desk.board.forced is some(pair) {
      <Waits rival={solution.plan} title="Sending {pair_text(desk.board, pair)}"/>
    } else {
      <div class="panel vacant">
        <Icon name={icons.pin}/>
        <h3>"Nothing is forced"</h3>
        <p>"Pick a cell to see who'd wait longer, and by how much."</p>
      </div>
    }
  </div>
}

view Choice(pair: Pair, minutes: Minutes) {
  live is_forced = desk.board.forced == pair
  live is_best = desk.best.plan.has(pair)

  <td class="cell" class.picked={@is_forced} class.best={@is_best}>
    <button
      class="plain"
      aria-label="Force {pair_text(desk.board, pair)}"
      aria-describedby="loss-{pair.courier}-{pair.order}"
      aria-pressed={@is_forced}
      on.click={desk.force(if @is_forced { none } else { pair })}
    >
      "{minutes} "
      <small id="loss-{pair.courier}-{pair.order}">
        if @is_best {
          "best"
        } else {
          {loss_text(what_if(desk.times, desk.best.plan, pair).loss)}
        }
      </small>
    </button>
  </td>
}
