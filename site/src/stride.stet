// Moves Pip smoothly along the route, to wherever the caret has gone.
import ./desk

// In legs a second. Pip hurries when there's further to go.
const slowest_pace = 0.8

live goal = F64(desk.stop?.legs_walked else 0)

// How many legs Pip has walked, which is a fraction on the way along one.
pub var legs = 0.0
pub live is_walking = @legs != @goal

task start_over {
  restart on desk.times_opened

  @legs = 0.0
}

task catch_up {
  run while @is_walking

  var last_frame = await Window.next_frame()
  loop {
    now = await Window.next_frame()
    gap = @goal - @legs
    step = (slowest_pace + gap.abs() * 1.2) * min(now - last_frame, 100.0) / 1000.0
    last_frame = now
    is_there = step >= gap.abs() or Window.matches_media("(prefers-reduced-motion: reduce)")
    @legs = if is_there { @goal } else { @legs + step.copysign(gap) }
  }
}
