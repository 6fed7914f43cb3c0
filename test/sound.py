#!/usr/bin/env -S python3 -B
"""Listens to what the page sends to the speakers."""
from chromium import open_beach

# Each analyser holds the last 0.7 seconds or so, so that a busy machine misses no short sound.
MICROPHONE = """
const analysers = [], connect = AudioNode.prototype.connect;
AudioNode.prototype.connect = function (to) {
  if (to instanceof AudioDestinationNode) {
    analysers.push(connect.call(this, new AnalyserNode(to.context, { fftSize: 32768 })));
  }
  return connect.apply(this, arguments);
};
window.isAudible = () => analysers.some(analyser => {
  const samples = new Float32Array(analyser.fftSize);
  analyser.getFloatTimeDomainData(samples);
  return analyser.context.state == "running" && samples.some(sample => sample > 0.001);
});
"""

# These keys win the first beach, with three footsteps, a wave and a chime.
WIN = "dwd"
IS_WON = "document.body.innerText.includes('Every shell is home')"


def toggle_sound(tab):
    tab.click("Sound")


def turn_off_in_another_tab(tab):
    # A page hears of a frame's write just as it does of a tab's.
    tab.run("""document.body.appendChild(document.createElement("iframe"))
      .contentWindow.localStorage.setItem("sand-labyrinth.sound", "false")""")


with open_beach("1", MICROPHONE) as tab:
    # Whichever way it's turned off, nothing that's playing or that starts later is heard.
    for turn_off in (toggle_sound, turn_off_in_another_tab):
        tab.press("r" + WIN)
        assert tab.becomes_true("isAudible()"), "nothing was heard with the sound on"
        turn_off(tab)
        assert tab.becomes_true("!isAudible()", seconds=1.5), f"no quiet after {turn_off.__name__}"
        tab.press("r" + WIN)
        assert tab.becomes_true(f"isAudible() || {IS_WON}"), "the beach wasn't won"
        assert not tab.becomes_true("isAudible()", seconds=0.5), "a sound began while it was off"
        toggle_sound(tab)

with open_beach("9", MICROPHONE) as tab:
    # These keys bring a wave, and the mussel home.
    tab.press("asaw")
    tab.load(tab.run("location.href"))
    assert tab.has_raker_at(3, 3)
    for label in ["Beaches", "1. First Footprints"]:
        tab.click(label)
    assert tab.has_raker_at(1, 3)
    tab.run("history.back()")
    assert tab.has_raker_at(3, 3)
    assert not tab.becomes_true("analysers.length > 0", seconds=1), "coming back made a sound"
    tab.press("w")
    assert tab.becomes_true("isAudible()"), "the next step wasn't heard"

    # A page that's frozen in the middle of a wave mustn't play the rest when it's thawed.
    tab.press("rasa")
    tab.load(tab.run("location.href") + "&again")
    tab.go_back()
    assert tab.has_raker_at(3, 4)
    assert not tab.becomes_true("isAudible()", seconds=1), "Back brought the wave's sound back"
