// The panel that answers one customer's question.
import browser
import icons { Icon }
import widgets/tabs
import ../desk
import ../replay
import ../rules/reasons { most_aggrieved }
import ../rules/renaming { name_after }
import ../rules/times { Pair }
import ../words/explanation { Alternative, explain }
import ./copying
import ./effect_badge { EffectBadge }

// The customer is remembered by name, since their column may move or go.
var asked: Text? = none

pub fn turn_to(customer: Str) { @asked = customer }

pub view Answer() {
  var last_names = desk.board.orders
  live order = desk.board.orders.find_where(name => @asked == name)
    else most_aggrieved(desk.times, desk.real else desk.best.plan)
  live explanation = explain(desk.board, desk.best.plan, @order)

  task follow_renaming {
    restart on desk.board.orders

    @asked = @asked.map(name => name_after(name, @last_names, desk.board.orders))
    @last_names = desk.board.orders
  }

  fn pick_showing() { @asked = desk.board.orders[@order] }

  // The tabs send no `on.select` for the one that's already selected, and let no press bubble out.
  // These listeners run first, so a pick of another tab still has the last word.
  fn hear_picks_of_selected_tab(row: HTMLElement) {
    row.on_click(click => if click.target != click.current_target { pick_showing() }, capture: true)
    row.on_keydown(press => if press.key is "Home" | "End" { pick_showing() }, capture: true)
  }

  <div class="panel" id="answer">
    <tabs.Tabs
      id="customers"
      aria-label="Who's asking?"
      items={desk.board.orders}
      selected={desk.board.orders[@order]}
      on.select={@asked = value}
      on.mount={hear_picks_of_selected_tab(element)}
    >
      view label(name) { {name} }
    </tabs.Tabs>
    <tabs.Panel id="customers" class="reply">
      <h3>{@explanation.title}</h3>
      <p>{@explanation.situation}</p>
      if @explanation.alternative is some(alternative) { <KnockOns alternative={alternative}/> }
      <div class="row foot">
        if @explanation.alternative is some(alternative) {
          <ReplyButton on.pick={pick_showing()} on.press={force_and_replay(alternative.pair)}>
            <Icon name={icons.pin}/>"Force it and replay"
          </ReplyButton>
        }
        <ReplyButton
          class="ghost"
          on.pick={pick_showing()}
          on.press={copying.copy_text("answer", @explanation.plain_text())}
        >
          <Icon name={icons.clipboard}/>"Copy answer"
        </ReplyButton>
      </div>
    </tabs.Panel>
  </div>
}

// A click may finish an entry, which could turn the panel, so a pointer picks as it goes down. A
// key only sends the click.
view ReplyButton(on.pick, on.press, children: view(), ...button) {
  <button
    on.mousedown={if event.button == 0 { on.pick() }}
    on.click={
      on.pick()
      on.press()
    }
    ...
  >
    children()
  </button>
}

view KnockOns(alternative: Alternative) {
  <p class="muted">{alternative.premise}</p>
  <ul>
    for knock_on in alternative.knock_ons {
      <li>
        <span><b>{knock_on.customer}</b>" gets {knock_on.courier} "</span>
        <EffectBadge effect={knock_on.effect}/>
      </li>
    }
  </ul>
  if alternative.finding is some(finding) {
    <p>{alternative.verdict}</p>
    <p class="verdict">{finding}</p>
  } else {
    <p class="verdict">{alternative.verdict}</p>
  }
}

fn force_and_replay(pair: Pair) {
  desk.force(pair)
  replay.watch()
}
