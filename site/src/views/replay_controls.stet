import icons { Icon }
import ../replay { Phase, Speed, phase_of }

pub view Controls() {
  <div class="row">
    <button
      id="play"
      class="primary"
      data-tip="Play or pause"
      data-tip-keys="P"
      on.click={replay.play_or_pause()}
    >
      if replay.is_playing {
        <Icon name={icons.pause}/>"Pause"
      } else if replay.is_at_end {
        <Icon name={icons.rotate_ccw}/>"Replay"
      } else {
        <Icon name={icons.play}/>"Play"
      }
    </button>
    <button
      data-tip="Previous step"
      data-tip-keys="B"
      disabled={replay.position == 0}
      on.click={replay.go_to(replay.position - 1)}
    >
      <Icon name={icons.chevron_left}/>"Back"
    </button>
    <button
      data-tip="Next step"
      data-tip-keys="N"
      disabled={replay.is_at_end}
      on.click={replay.go_to(replay.position + 1)}
    >
      "Next"<Icon name={icons.chevron_right}/>
    </button>
    <select aria-label="Speed" value={replay.speed} on.change={replay.set_speed(value)}>
      for speed in Speed.all { <option value={speed.name}>{speed.label}</option> }
    </select>
    <input
      type="range"
      aria-label="Step"
      min="1"
      max={replay.steps.size}
      value={Int(replay.position) + 1}
      on.input={replay.go_to(value - 1)}
    />
    <span class="muted counter">"Step {replay.position + 1} of {replay.steps.size}"</span>
  </div>
}

pub view Phases() {
  <nav class="phases" aria-label="Parts of the method">
    for phase in Phase.all {
      <button
        class="plain"
        aria-pressed={phase_of(replay.step.move) == phase}
        disabled={not replay.steps.any(step => phase_of(step.move) == phase)}
        on.click={replay.go_to_phase(phase)}
      >
        {phase.label}
      </button>
    }
  </nav>
}
