// The buttons in the header, and the dialogs that they open.
import icons { Icon }
import ./chart { Chart }

pub view Menu() {
  var is_choosing = false

  <div class="tools">
    <button on.click={@is_choosing = true}><Icon name={icons.map}/><span>"Beaches"</span></button>
  </div>
  if @is_choosing { <Chart on.close={@is_choosing = false}/> }
}
