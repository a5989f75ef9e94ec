// The panel that answers one customer's question. picking.stet decides whose.
import icons { Icon }
import widgets/tabs
import ../desk
import ../picking { CustomerTabs, PickingButton }
import ../replay
import ../rules/times { Pair }
import ../words/explanation { Alternative, explain }
import ./copying
import ./effect_badge { EffectBadge }

pub view Answer() {
  live explanation = explain(desk.board, desk.best.plan, picking.showing)

  <div class="panel" id="answer">
    <CustomerTabs id="customers"/>
    <tabs.Panel id="customers" class="reply">
      <h3>{@explanation.title}</h3>
      <p>{@explanation.situation}</p>
      if @explanation.alternative is some(alternative) { <KnockOns alternative={alternative}/> }
      <div class="row foot">
        if @explanation.alternative is some(alternative) {
          <PickingButton on.press={force_and_replay(alternative.pair)}>
            <Icon name={icons.pin}/>"Force it and replay"
          </PickingButton>
        }
        <PickingButton
          class="ghost"
          on.press={copying.copy_text("answer", @explanation.plain_text())}
        >
          <Icon name={icons.clipboard}/>"Copy answer"
        </PickingButton>
      </div>
    </tabs.Panel>
  </div>
}

view KnockOns(alternative: Alternative) {
  <p class="muted">{alternative.premise}</p>
  <ul>
    for knock_on in alternative.knock_ons {
      <li>
        <span><b>{knock_on.customer}</b>" gets {knock_on.courier} "</span>
        <EffectBadge effect={knock_on.effect}/>
      </li>
    }
  </ul>
  if alternative.finding is some(finding) {
    <p>{alternative.verdict}</p>
    <p class="verdict">{finding}</p>
  } else {
    <p class="verdict">{alternative.verdict}</p>
  }
}

fn force_and_replay(pair: Pair) {
  desk.force(pair)
  replay.watch()
}
