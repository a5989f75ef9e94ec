// The section that compares the best plan with the dispatch that really happened.
import icons { Icon }
import ../desk
import ./mark { Mark }
import ./matrix { Matrix }
import ./waits { Waits }

pub view RealDispatch() {
  if desk.real is some(real) {
    <div class="two-panels">
      <div class="panel">
        <p class="muted">
          "The couriers who were really sent are filled in and starred, and the best plan's are "
          "outlined. An order with no mark wasn't served."
        </p>
        <Matrix label="Who was really sent">
          view cell(pair, minutes) {
            <td class="cell" class.picked={real.has(pair)} class.best={desk.best.plan.has(pair)}>
              "{minutes}"
              if real.has(pair) { <Mark/> }
            </td>
          }
        </Matrix>
      </div>
      <Waits rival={real} title="The real dispatch"/>
    </div>
  } else {
    <div class="panel vacant">
      <Icon name={icons.star}/>
      <h3>"Nothing is marked as sent"</h3>
      <p>
        "Choose “Mark sent” above the table of times, and pick the cell of each courier who was "
        "really sent. Or type or paste a star straight after a time, as in 9*."
      </p>
    </div>
  }
}
