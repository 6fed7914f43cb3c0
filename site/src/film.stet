// What the picture is showing, as it catches up with the moves in the game or in the draft.
import ./current
import ./timeline { chase, frame_at, time_after }

live tide = if current.stage.has_tide() { some(current.beach.tide) } else { none }

// This changes whenever a walk or a draft is put in place, as against played.
pub var arrivals = 0

live end_time = time_after(current.turns, @tide)
var playhead = @end_time
pub live frame = frame_at(@playhead, @tide)
pub live is_settled = @playhead == @end_time

pub live is_wave_due =
  @tide is some(coming) and current.turns % coming.stride == 0 and @playhead < @end_time

// The beach at each end of the turn that's being shown.
live turn = @frame.turn
live ends = current.ends_of(@turn)
pub live before = @ends.0
pub live after = @ends.1

pub fn prefers_stillness() -> Bool { Window.matches_media("(prefers-reduced-motion: reduce)") }

task catch_up {
  run while not @is_settled

  var last_frame = await Window.next_frame()
  loop {
    now = await Window.next_frame()
    elapsed = (now - last_frame).round().to_int_clamped(1, 1000)
    chased = chase(@playhead, current.turns, @tide, u16(elapsed))
    @playhead = if prefers_stillness() { @end_time } else { chased }
    last_frame = now
  }
}

// Shows things as they stand, with no replay and no sound.
pub fn cut() {
  @playhead = @end_time
  @arrivals += 1
}

// A new move drops the ones that were undone, which the picture may still be rewinding.
pub fn stop_rewinding() { @playhead = min(@playhead, @end_time) }
