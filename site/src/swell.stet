// Sets a draft's waves. It stands where the tide gauge does.
import ./layout { Layout, Reach, Stride }
import ./list_keys { KeysToBeach }
import ./workshop

fn set_waves(stride: Stride, reach: Reach) { workshop.change(:waves(stride, reach)) }

pub view Swell(layout: Layout) {
  <KeysToBeach>
    <div class="gauge">
      <label>
        "A wave every"
        <select value={layout.stride} on.change={set_waves(value, layout.reach)}>
          for steps in 2..=5 { <option value={steps}>"{steps} steps"</option> }
        </select>
      </label>
      <label>
        "Carrying"
        <select value={layout.reach} on.change={set_waves(layout.stride, value)}>
          for spots in 1..=6 {
            <option value={spots}>{spots.with_noun("spot", "spots")}</option>
          }
        </select>
      </label>
    </div>
  </KeysToBeach>
}
