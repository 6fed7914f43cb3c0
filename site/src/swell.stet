// Sets a draft's waves. It stands where the tide gauge does.
import ./layout { Layout }
import ./workshop

pub view Swell(layout: Layout) {
  <div class="gauge">
    <label>
      "A wave every"
      <select value={layout.stride} on.change={workshop.change(:waves(value, layout.reach))}>
        for steps in 2..=5 { <option value={steps}>"{steps} steps"</option> }
      </select>
    </label>
    <label>
      "Carrying"
      <select value={layout.reach} on.change={workshop.change(:waves(layout.stride, value))}>
        for spots in 1..=6 {
          <option value={spots}>{spots.with_noun("spot", "spots")}</option>
        }
      </select>
    </label>
  </div>
}
