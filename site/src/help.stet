// The dialog that explains the rules.
import icons { Icon }
import widgets/shortcuts
import ./keys
import ./sheet { Sheet }
import ./tray { DishSign }

pub view Help(on.close) {
  <Sheet title="How to play" on.close={on.close()}>
    <p>"Get every shell into its matching dish before high tide."</p>
    <ul>
      <li>
        <Icon name={icons.footprints}/>
        <p>
          <strong>"Every groove drains to you. "</strong>
          "A step cuts a groove from where you stood, and smooths away the one that left your new "
          "spot. Tap a ringed spot, drag the raker, or use the arrow keys."
        </p>
      </li>
      <li>
        <Icon name={icons.waves}/>
        <p>
          <strong>"A wave comes every few steps. "</strong>
          "It carries each shell the same number of spots downstream, or until it gets to your "
          "feet. The dots and pins show what would happen if it came now. The gold wave is the last."
        </p>
      </li>
      <li>
        <DishSign kind={:scallop} shape={:bowl}/>
        <p><strong>"A round bowl "</strong>"catches its own shell as that goes by."</p>
      </li>
      <li>
        <DishSign kind={:scallop} shape={:saucer}/>
        <p>
          <strong>"A square saucer "</strong>
          "needs its shell to stop exactly there. Once it's in either dish, a shell stays."
        </p>
      </li>
    </ul>
    <shortcuts.Sheet commands={keys.commands}/>
  </Sheet>
}
