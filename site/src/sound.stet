// Listens to the game, and plays a sound for each step, wave and homecoming.
import browser
import storage
import ./current
import ./film
import ./synth

live setting = storage.slot("sand-labyrinth.sound", true)
pub live is_on = @setting.value

var context: AudioContext? = none

// A shell counts once the picture has carried it in, which is late in the wave.
live shown = if film.frame.washed > 0.8 { film.after } else { film.before }
live shells_home = @shown.shells.count(shell => shell.is_home())

pub fn toggle() { @setting.set(not @is_on) }

// A browser allows sound only after a click or a key press, so the context is made when it's
// needed.
fn play(sound: fn(AudioContext)) {
  if not @is_on or not window.supports("AudioContext") { return }
  audio = @context else AudioContext()
  @context = audio
  sound(audio)
}

// A wave lasts for seconds, so turning the sound off also has to stop what's playing.
task hush {
  run while not @is_on

  stop_sounds()
}

// So does leaving the page, or Back would play the rest.
task hush_on_leaving {
  loop {
    await Window.wait_for(["pagehide"])
    stop_sounds()
  }
}

action stop_sounds() {
  overlap if running

  audio = @context else return
  @context = none
  await audio.close()
}

task footsteps {
  restart on film.arrivals

  loop {
    steps = current.turns
    await until current.turns != steps
    if current.turns < steps { continue }
    play(synth.scrape)
    if film.is_wave_due { play(synth.surf) }
  }
}

task homecomings {
  restart on film.arrivals

  loop {
    count = @shells_home
    await until @shells_home != count
    notes = if @shells_home == current.beach.shells.size { 5 } else { @shells_home }
    if @shells_home > count { play(audio => synth.chime(audio, notes)) }
  }
}
