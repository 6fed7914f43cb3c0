#!/usr/bin/env -S python3 -B
"""Listens to what the page sends to the speakers."""
from chromium import open_beach

# Each analyser holds the last 0.7 seconds or so, so that a busy machine misses no short sound.
MICROPHONE = """
const analysers = [], connect = AudioNode.prototype.connect;
AudioNode.prototype.connect = function (to) {
  if (to instanceof AudioDestinationNode) {
    analysers.push(connect.call(this, new AnalyserNode(to.context, { fftSize: 32768 })));
  }
  return connect.apply(this, arguments);
};
window.isAudible = () => analysers.some(analyser => {
  const samples = new Float32Array(analyser.fftSize);
  analyser.getFloatTimeDomainData(samples);
  return analyser.context.state == "running" && samples.some(sample => sample > 0.001);
});
"""

# These keys win the first beach, with three footsteps, a wave and a chime.
WIN = "dwd"


def toggle_sound(tab):
    tab.run("document.querySelector('[aria-label=Sound]').click()")


with open_beach("1", MICROPHONE) as tab:
    tab.press(WIN)
    assert tab.becomes_true("isAudible()"), "the wave made no sound"
    toggle_sound(tab)
    assert tab.becomes_true("!isAudible()", seconds=1.5), "the wave went on with the sound off"
