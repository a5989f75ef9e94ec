// The section that works through the method.
import icons { Icon }
import ../desk
import ../replay
import ../rules/plan { Plan }
import ../rules/reasons { loss_of }
import ../rules/times { Pair }
import ../words/comparison { headline, pair_text, who_loses }
import ../words/narration { narrate }
import ./pairs_drawing { PairsDrawing }
import ./replay_controls { Controls, Phases }
import ./worksheet_table { WorksheetTable }

pub view Method() {
  live narration = narrate(desk.board, replay.before, replay.step)

  <div class="panel">
    if desk.forced is some(solution) and desk.board.forced is some(pair) {
      <ForcedNotice pair={pair} plan={solution.plan}/>
    }
    <Controls/>
    <Phases/>
    <div class="narration" aria-live="polite">
      <h3>{@narration.title}</h3>
      <p>{@narration.detail}</p>
    </div>
    <div class="stage">
      <div class="scroller">
        <WorksheetTable board={desk.board} before={replay.before} step={replay.step}/>
      </div>
      <PairsDrawing
        board={desk.board}
        best={desk.best.plan}
        before={replay.before}
        step={replay.step}
      />
    </div>
    <Legend/>
  </div>
}

view ForcedNotice(pair: Pair, plan: Plan) {
  <div class="notice">
    <Icon name={icons.pin}/>
    <p>
      <b>"Forced: {pair_text(desk.board, pair)}. "</b>
      "{headline("That", loss_of(desk.times, desk.best.plan, plan))}. "
      {who_loses(desk.board, desk.best.plan, plan)}
    </p>
    <button class="small" on.click={desk.force(none)}>"Release"</button>
  </div>
}

view Legend() {
  <ul class="legend">
    <li><i class="key-pair"></i>"Pair"</li>
    <li><i class="key-zero"></i>"Zero, which could be a pair"</li>
    <li><i class="key-dropped"></i>"Pair just given up"</li>
    <li><i class="key-placeholder"></i>"Only holds a place"</li>
    <li><i class="key-line"></i>"Covering line"</li>
  </ul>
}
