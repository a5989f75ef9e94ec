// The panel that answers one customer's question.
import icons { Icon }
import widgets/tabs
import ../desk
import ../replay
import ../rules/reasons { most_aggrieved }
import ../rules/renaming { name_after }
import ../rules/times { Pair }
import ../words/explanation { Alternative, explain }
import ./copying
import ./effect_badge { EffectBadge }

// The customer is remembered by name, since their column may move or go.
var asked: Text? = none

pub fn turn_to(customer: Str) { @asked = customer }

pub view Answer() {
  var last_names = desk.board.orders
  live order = desk.board.orders.find_where(name => @asked == name)
    else most_aggrieved(desk.times, desk.real else desk.best.plan)
  live explanation = explain(desk.board, desk.best.plan, @order)

  task follow_renaming {
    restart on desk.board.orders

    @asked = @asked.map(name => name_after(name, @last_names, desk.board.orders))
    @last_names = desk.board.orders
  }

  <div class="panel" id="answer">
    <tabs.Tabs
      id="customers"
      aria-label="Who's asking?"
      items={desk.board.orders}
      selected={desk.board.orders[@order]}
      on.select={@asked = value}
    >
      view label(name) { {name} }
    </tabs.Tabs>
    <tabs.Panel id="customers" class="reply">
      <h3>{@explanation.title}</h3>
      <p>{@explanation.situation}</p>
      if @explanation.alternative is some(alternative) { <KnockOns alternative={alternative}/> }
      <div class="row foot">
        if @explanation.alternative is some(alternative) {
          <button on.click={force_and_replay(alternative.pair)}>
            <Icon name={icons.pin}/>"Force it and replay"
          </button>
        }
        <button class="ghost" on.click={copying.copy_text("answer", @explanation.plain_text())}>
          <Icon name={icons.clipboard}/>"Copy answer"
        </button>
      </div>
    </tabs.Panel>
  </div>
}

view KnockOns(alternative: Alternative) {
  <p class="muted">{alternative.premise}</p>
  <ul>
    for knock_on in alternative.knock_ons {
      <li>
        <span><b>{knock_on.customer}</b>" gets {knock_on.courier} "</span>
        <EffectBadge effect={knock_on.effect}/>
      </li>
    }
  </ul>
  if alternative.finding is some(finding) {
    <p>{alternative.verdict}</p>
    <p class="verdict">{finding}</p>
  } else {
    <p class="verdict">{alternative.verdict}</p>
  }
}

fn force_and_replay(pair: Pair) {
  desk.force(pair)
  replay.watch()
}
