// The section that works through the method.
import icons { Icon }
import ../desk
import ../replay
import ../words/narration { narrate }
import ./pairs_drawing { PairsDrawing }
import ./worksheet_table { WorksheetTable }

pub view Method() {
  live narration = narrate(desk.board, replay.before, replay.step)

  <div class="panel">
    <Controls/>
    <div class="narration" aria-live="polite">
      <h3>{@narration.title}</h3>
      <p>{@narration.detail}</p>
    </div>
    <div class="stage">
      <div class="scroller">
        <WorksheetTable board={desk.board} before={replay.before} step={replay.step}/>
      </div>
      <PairsDrawing board={desk.board} before={replay.before} step={replay.step}/>
    </div>
    <Legend/>
  </div>
}

view Legend() {
  <ul class="legend">
    <li><i class="key-pair"></i>"Pair"</li>
    <li><i class="key-zero"></i>"Zero, which could be a pair"</li>
    <li><i class="key-dropped"></i>"Pair just given up"</li>
    <li><i class="key-placeholder"></i>"Only holds a place"</li>
    <li><i class="key-line"></i>"Covering line"</li>
  </ul>
}

view Controls() {
  <div class="row controls">
    <button disabled={replay.position == 0} on.click={replay.go_to(replay.position - 1)}>
      <Icon name={icons.chevron_left}/>"Back"
    </button>
    <button disabled={replay.is_at_end} on.click={replay.go_to(replay.position + 1)}>
      "Next"<Icon name={icons.chevron_right}/>
    </button>
    <span class="muted counter">"Step {replay.position + 1} of {replay.steps.size}"</span>
  </div>
}
