// Which step of the method is showing, and whether it's moving on by itself.
import ./desk
import ./rules/working { Move }

pub table Speed | label: Str | pause: Duration {
  slow          | "Slow"     | 6s
  normal        | "Normal"   | 3s
  fast          | "Fast"     | 1s
}

pub table Phase | label: Str {
  start         | "Start"
  rows          | "Row minimums"
  columns       | "Column minimums"
  matching      | "Match zeros"
  cover         | "Cover"
  adjust        | "Adjust"
  total         | "Total"
}

pub table phase_of(move: Move) -> Phase {
  :start              => :start
  :subtract_rows      => :rows
  :subtract_columns   => :columns
  :pair or :break_tie => :matching
  :cover(_)           => :cover
  :adjust(_)          => :adjust
  :finish             => :total
}

// This is none for the last step, whose number changes if a mark brings a tie to break.
var chosen_position: Size? = 0
pub var is_playing = false
pub var speed = Speed.normal

pub live steps = desk.forced?.steps else desk.best.steps
pub live position: Size = min(@chosen_position else @steps.size, @steps.size - 1)
pub live step = @steps[@position]
pub live before = @steps[max(@position, 1) - 1].sheet
pub live is_at_end = @position == @steps.size - 1

fn choose(wanted: Int) {
  @chosen_position = if wanted >= @steps.size - 1 { none } else { Size(max(wanted, 0)) }
}

// Choosing a step by hand pauses the replay there.
pub fn go_to(wanted: Int) {
  choose(wanted)
  @is_playing = false
}

// Goes to the phase's next step, or round to its first if there are no more.
pub fn go_to_phase(phase: Phase) {
  for ahead in 1..=@steps.size {
    index = (@position + ahead) % @steps.size
    if phase_of(@steps[index].move) == phase { return go_to(index) }
  }
}

// Brings the method into view, and plays it from the start.
pub fn watch() {
  play_from_start()
  Window.focus("play")
  Window.scroll_to("method")
}

fn play_from_start() {
  @chosen_position = 0
  @is_playing = true
}

pub fn play_or_pause() {
  if @is_at_end { play_from_start() } else { @is_playing = not @is_playing }
}

pub fn set_speed(chosen: Speed) { @speed = chosen }

// A step's number means nothing in a different table's working.
task rewind {
  restart on @steps[0].sheet

  @chosen_position = 0
}

task advance {
  run while @is_playing
  restart on @position, @speed

  await sleep(@speed.pause)
  choose(@position + 1)
  if @is_at_end { @is_playing = false }
}
