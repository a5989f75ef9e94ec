import ../desk
import ../rules/times { Minutes, Pair }

// A table of the couriers by the orders. `cell` draws each pairing that isn't crossed out.
pub view Matrix(label: Str, cell: view(Pair, Minutes)) {
  <div class="scroller">
    <table class="matrix" aria-label={label} style.--columns="{desk.times.orders}">
      <thead>
        <tr>
          <td></td>
          for order, name in desk.board.orders key order {
            <th scope="col"><span class="name">{name}</span></th>
          }
        </tr>
      </thead>
      <tbody>
        for courier, name in desk.board.couriers key courier {
          <tr>
            <th scope="row"><span class="name">{name}</span></th>
            for order, entry in desk.times.rows[courier] key order {
              if entry is some(minutes) {
                cell(Pair { courier, order }, minutes)
              } else {
                <td class="cell crossed">"✕"</td>
              }
            }
          </tr>
        }
      </tbody>
    </table>
  </div>
}
