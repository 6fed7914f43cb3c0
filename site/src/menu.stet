// The buttons in the header, and the dialogs that they open.
import icons { Icon }
import ./chart { Chart }
import ./help { Help }
import ./sound

type Panel = chart | help

pub view Menu() {
  var open: Panel? = none

  <div class="tools">
    <button on.click={@open = :chart}><Icon name={icons.map}/><span>"Beaches"</span></button>
    <button
      aria-label="Sound"
      data-tip="Sound"
      aria-pressed={sound.is_on}
      on.click={sound.toggle()}
    >
      <Icon name={if sound.is_on { icons.volume_2 } else { icons.volume_x }}/>
    </button>
    <button aria-label="How to play" data-tip="How to play" on.click={@open = :help}>
      <Icon name={icons.circle_question_mark}/>
    </button>
  </div>
  if @open == :chart { <Chart on.close={@open = none}/> }
  if @open == :help { <Help on.close={@open = none}/> }
}
