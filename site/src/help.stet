// The dialog that explains the rules.
import icons { Icon }
import widgets/shortcuts
import ./keys
import ./paint/pieces { color_of, outline_of }
import ./sheet { Sheet }

pub view Help(on.close) {
  <Sheet title="How to play" on.close={on.close()}>
    <p>"Get every shell into its matching dish before high tide."</p>
    <ul>
      <li>
        <Icon name={icons.footprints}/>
        <p>
          <strong>"Every groove drains to you. "</strong>
          "A step cuts a groove from where you stood, and smooths away the one that left your new "
          "spot. Tap a ringed spot, drag the raker, or use the arrow keys."
        </p>
      </li>
      <li>
        <Icon name={icons.waves}/>
        <p>
          <strong>"A wave comes every few steps. "</strong>
          "It carries each shell the same number of spots downstream, or until it gets to your "
          "feet. The dots and pins show what would happen if it came now. The gold wave is the last."
        </p>
      </li>
      <li>
        <DishSign corner={1.8}/>
        <p><strong>"A round bowl "</strong>"catches its own shell as that goes by."</p>
      </li>
      <li>
        <DishSign corner={0.3}/>
        <p>
          <strong>"A square saucer "</strong>
          "needs its shell to stop exactly there. Once it's in either dish, a shell stays."
        </p>
      </li>
    </ul>
    <shortcuts.Sheet commands={keys.commands}/>
  </Sheet>
}

view DishSign(corner: F64) {
  <svg viewBox="-2 -2 4 4" aria-hidden="true" fill="none" stroke={color_of(:scallop)}>
    <rect x="-1.8" y="-1.8" width="3.6" height="3.6" rx={corner} stroke-width="0.4"/>
    <path d={outline_of(:scallop)} stroke-width="0.18"/>
  </svg>
}
