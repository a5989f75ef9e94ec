// Which step of the method is showing.
import ./desk

pub var position: Size = 0

pub live steps = desk.best.steps
pub live step = @steps[@position]
pub live before = @steps[max(@position, 1) - 1].sheet
pub live is_at_end = @position == @steps.size - 1

pub fn go_to(wanted: Int) { @position = wanted.clamp(0, @steps.size - 1) }
