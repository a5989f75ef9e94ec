// Each customer's wait under the best plan, beside their wait under a rival.
import fields
import extra/data_table
import ../desk
import ../rules/board { Board }
import ../rules/effects { effect_of }
import ../rules/plan { Plan }
import ../rules/reasons { loss_of }
import ../rules/times { Minutes }
import ../words/comparison { courier_name, headline, score_text, who_loses }
import ../words/phrases { wait_text }
import ./effect_badge { EffectBadge }

data Delivery { courier: Text, wait: Minutes? }
pub Delivery is fields.Fields

data Row { order: Size, customer: Text, best: Delivery, rival: Delivery, harm: Int }
pub Row is fields.Fields

pub view Waits(rival: Plan, title: Str) {
  live rows =
    List.filled_by(desk.times.orders, order => row_for(desk.board, desk.best.plan, rival, order))
  live longest =
    @rows.flat_map(row => [row.best.wait, row.rival.wait]).filter_map(it => it).max() else 0
  live columns = [
    data_table.column("customer", "Customer", cell_class: "wrap"),
    data_table.column("waits", "Courier and wait", cell_class: "wrap", has_data: false),
    data_table.column("harm", "Change"),
  ]
  live table = data_table.table(@rows, row => "{row.order}", @columns)

  <div class="panel">
    <hgroup>
      <h3>{headline(title, loss_of(desk.times, desk.best.plan, rival))}</h3>
      <p class="muted">{who_loses(desk.board, desk.best.plan, rival)}</p>
    </hgroup>
    <dl>
      <div class="best"><dt>"Best plan"</dt><dd>{score_text(desk.times, desk.best.plan)}</dd></div>
      <div class="rival"><dt>{title}</dt><dd>{score_text(desk.times, rival)}</dd></div>
    </dl>
    <data_table.Table
      table={@table}
      label="{title}, compared with the best plan"
      cards={false}
      class="waits"
    >
      view cell(row, field) {
        match field {
          "customer" => <b class="name">{row.customer}</b>
          "harm" => <EffectBadge effect={effect_of(row.best.wait, row.rival.wait)}/>
          else => {
            <Bar class="best" delivery={row.best} longest={@longest}/>
            <Bar class="rival" delivery={row.rival} longest={@longest}/>
          }
        }
      }
    </data_table.Table>
  </div>
}

view Bar(delivery: Delivery, longest: Minutes, ...div) {
  <div class="delivery" ...>
    if delivery.wait is some(wait) {
      <span class="bar" style.--percent="{wait * 100 / max(longest, 1)}"></span>
      "{delivery.courier}, "
    }
    {wait_text(delivery.wait)}
  </div>
}

fn row_for(board: Board, best: Plan, rival: Plan, order: Size) -> Row {
  (before, after) = (delivery_of(board, best, order), delivery_of(board, rival, order))
  harm = effect_of(before.wait, after.wait).rank()
  Row { order, customer: board.orders[order], best: before, rival: after, harm }
}

fn delivery_of(board: Board, plan: Plan, order: Size) -> Delivery {
  Delivery { courier: courier_name(board, plan, order), wait: plan.wait(board.times(), order) }
}
