// The section that compares the best plan with nearest-first dispatch.
import ../desk
import ../rules/nearest { nearest_first }
import ./matrix { Matrix }
import ./waits { Waits }

pub view NearestFirst() {
  live plan = nearest_first(desk.times)

  <div class="two-panels">
    <div class="panel">
      <p class="muted">
        "Nearest-first takes the orders from left to right, and gives each the nearest courier "
        "who's still free. Its picks are filled in, and the best plan's are outlined."
      </p>
      <Matrix label="Nearest-first's picks">
        view cell(pair, minutes) {
          <td class="cell" class.picked={@plan.has(pair)} class.best={desk.best.plan.has(pair)}>
            "{minutes}"
          </td>
        }
      </Matrix>
    </div>
    <Waits rival={@plan} title="Nearest-first"/>
  </div>
}
