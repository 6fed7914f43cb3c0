// Shows the steps and waves that remain until high tide.
import icons { Icon }
import ./beach { Beach }
import ./words

pub view TideGauge(beach: Beach, is_wave_due: Bool, is_recording: Bool) {
  <div class="gauge">
    <div class="marks" class.dense={beach.tide.waves > 5} aria-hidden="true">
      for step in 1..=beach.tide.steps() {
        <span class="step" class.spent={step <= beach.steps}></span>
        if step % beach.tide.stride == 0 {
          <span class="wave" class.spent={step <= beach.steps}><Icon name={icons.waves}/></span>
        }
      }
    </div>
    <p aria-live="polite">
      if is_wave_due { "Here comes the wave…" } else { "{words.tide_report(beach, is_recording)}" }
    </p>
  </div>
}
