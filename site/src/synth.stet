// The sounds are made on the spot, from noise and sine waves.
import browser
import random

// A swell of filtered noise, which is loudest and brightest after `rise` seconds.
fn hiss(audio: AudioContext, pitch: F64, volume: F64, rise: F64, length: F64) {
  now = audio.current_time
  source = AudioBufferSourceNode(audio, buffer: noise(audio), loop_value: true)
  filter = BiquadFilterNode(audio, type: :lowpass)
  filter.frequency.set_value_at_time(pitch / 4.0, now)
  filter.frequency.linear_ramp_to_value_at_time(pitch, now + rise)
  source.connect(filter)
  filter.connect(envelope(audio, volume, now, rise, length))
  source.start(now)
  source.stop(now + length)
}

fn noise(audio: AudioContext) -> AudioBuffer {
  var rng = random.new(1)
  buffer = audio.create_buffer(1, 22_050, 22_050)
  samples = List.filled_by(22_050, _ => F32(rng.float() * 2.0 - 1.0))
  buffer.copy_to_channel(samples, 0)
  buffer
}

fn envelope(audio: AudioContext, volume: F64, start: F64, rise: F64, length: F64) -> GainNode {
  node = GainNode(audio, gain: 0.0)
  node.gain.set_value_at_time(0.0, start)
  node.gain.linear_ramp_to_value_at_time(volume, start + rise)
  node.gain.exponential_ramp_to_value_at_time(0.001, start + length)
  node.connect(audio.destination)
  node
}

pub fn scrape(audio: AudioContext) { hiss(audio, 3200.0, 0.07, 0.05, 0.25) }
pub fn surf(audio: AudioContext) { hiss(audio, 1300.0, 0.22, 0.9, 3.2) }

// Rings this many notes of a rising chord.
pub fn chime(audio: AudioContext, notes: Int) {
  for i, pitch in [523.25, 659.25, 783.99, 1046.5, 1318.5].first_items(notes) {
    start = audio.current_time + 0.1 * F64(i)
    tone = OscillatorNode(audio, frequency: pitch, type: :sine)
    tone.connect(envelope(audio, 0.12, start, 0.01, 1.2))
    tone.start(start)
    tone.stop(start + 1.2)
  }
}
