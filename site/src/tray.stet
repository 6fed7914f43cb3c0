// The buttons that put a draft's shells on the sand.
import icons { Icon }
import ./paint/pieces { color_of, outline_of }
import ./shells { Kind }
import ./workshop

pub view ShellTray() {
  <div class="tray" role="group" aria-label="Shells">
    for kind in Kind.all {
      <button aria-pressed={workshop.held?.kind == kind} on.click={workshop.pick(kind)}>
        <svg viewBox="-1.2 -1.2 2.4 2.4" aria-hidden="true">
          <path d={outline_of(kind)} fill={color_of(kind)}/>
        </svg>
        {label_of(kind)}
      </button>
    }
    <button on.click={workshop.take_off()}><Icon name={icons.x}/>"Take off"</button>
  </div>
}

table label_of(kind: Kind) -> Str {
  :scallop => "Scallop"
  :mussel  => "Mussel"
  :snail   => "Snail"
  :auger   => "Auger"
}
