// A walk is shown as a film. The game changes at once, and a playhead chases it, forward for a step
// and backward for an undo. So input never has to wait for an animation. Times are in milliseconds.
import ./beach { Tide }

const step_time = 240
const wave_time = 2000
const hurry = 4

// `turn` is the number of the step that's being shown, or 0 before the first. `walked` and then
// `washed` go from 0 to 1, though `washed` stays at 0 for a step that brings no wave.
pub data Frame { turn: Int, walked: F64, washed: F64 }

// There's no tide while a beach is being laid out.
pub fn time_after(steps: Int, tide: Tide?) -> Int {
  waves = if tide is some(coming) { steps / coming.stride } else { 0 }
  steps * step_time + waves * wave_time
}

pub fn frame_at(playhead: Int, tide: Tide?) -> Frame {
  var turn = 0
  while time_after(turn, tide) < playhead { turn += 1 }
  if turn == 0 { return Frame { turn, walked: 1.0, washed: 0.0 } }
  elapsed = playhead - time_after(turn - 1, tide)
  Frame {
    turn,
    walked: F64(min(elapsed, step_time)) / F64(step_time),
    washed: F64(max(elapsed - step_time, 0)) / F64(wave_time),
  }
}

// Moves the playhead toward the end of step number `steps`. It hurries through any earlier step,
// and when it's rewinding.
pub fn chase(playhead: Int, steps: Int, tide: Tide?, elapsed: u16) -> Int {
  spec end = time_after(steps, tide)
  claim min(playhead, end) <= result <= max(playhead, end)

  // It never stalls, which would keep the ending from the player.
  claim if elapsed > 0 and playhead != end { result != playhead }

  goal = time_after(steps, tide)
  turn = frame_at(if playhead < goal { playhead + 1 } else { playhead }, tide).turn
  speed = 1 + hurry * (turn - steps).abs()
  most = speed * Int(elapsed)
  playhead + (goal - playhead).clamp(-most, most)
}
