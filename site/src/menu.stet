// The buttons in the header, and the dialogs that they open.
import icons { Icon }
import ./chart { Chart }
import ./sound

pub view Menu() {
  var is_choosing = false

  <div class="tools">
    <button on.click={@is_choosing = true}><Icon name={icons.map}/><span>"Beaches"</span></button>
    <button
      aria-label="Sound"
      data-tip="Sound"
      aria-pressed={sound.is_on}
      on.click={sound.toggle()}
    >
      <Icon name={if sound.is_on { icons.volume_2 } else { icons.volume_x }}/>
    </button>
  </div>
  if @is_choosing { <Chart on.close={@is_choosing = false}/> }
}
