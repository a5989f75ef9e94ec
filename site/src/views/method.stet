// The section that works through the method.
import ../desk
import ../replay
import ../words/narration { narrate }
import ./pairs_drawing { PairsDrawing }
import ./replay_controls { Controls, Phases }
import ./worksheet_table { WorksheetTable }

pub view Method() {
  live narration = narrate(desk.board, replay.before, replay.step)

  <div class="panel">
    <Controls/>
    <Phases/>
    <div class="narration" aria-live="polite">
      <h3>{@narration.title}</h3>
      <p>{@narration.detail}</p>
    </div>
    <div class="stage">
      <div class="scroller">
        <WorksheetTable board={desk.board} before={replay.before} step={replay.step}/>
      </div>
      <PairsDrawing board={desk.board} before={replay.before} step={replay.step}/>
    </div>
    <Legend/>
  </div>
}

view Legend() {
  <ul class="legend">
    <li><i class="key-pair"></i>"Pair"</li>
    <li><i class="key-zero"></i>"Zero, which could be a pair"</li>
    <li><i class="key-dropped"></i>"Pair just given up"</li>
    <li><i class="key-placeholder"></i>"Only holds a place"</li>
    <li><i class="key-line"></i>"Covering line"</li>
  </ul>
}
