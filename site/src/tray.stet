// The row of controls that puts a draft's shells and rocks on the sand, then sets its dishes, and
// then names it.
import icons { Icon }
import ./hand
import ./held { Thing }
import ./paint/pieces { color_of, outline_of, rock_outline, rock_top }
import ./recording { default_name }
import ./shells { Kind, Shape, Shell }
import ./workshop

pub view ShellTray() {
  <div class="tray" role="group" aria-label="Shells and rocks">
    for kind in Kind.all {
      <Pick thing={:shell(kind)}/>
    }
    <Pick thing={:rock}/>
    <button on.click={hand.take_off()}><Icon name={icons.x}/>"Take off"</button>
  </div>
}

view Pick(thing: Thing) {
  <button aria-pressed={hand.held?.thing == thing} on.click={hand.pick(thing)}>
    <svg viewBox="-1.2 -1.2 2.4 2.4" aria-hidden="true">
      match thing {
        :shell(kind) => <path d={outline_of(kind)} fill={color_of(kind)}/>
        :rock => {
          <path d={rock_outline} fill="#6f6c6b"/>
          <path d={rock_top} fill="#8f8b86"/>
        }
      }
    </svg>
    {label_of(thing)}
  </button>
}

pub view DishTray(shells: [Shell]) {
  <div class="tray" role="group" aria-label="Dishes">
    for shell in shells {
      for shape in Shape.all {
        <button
          class.spent={shell.dish is not none}
          aria-label="Set the {shell.kind.name}'s {shape.name}"
          on.click={workshop.set_dish(shell.kind, shape)}
        >
          <DishSign kind={shell.kind} shape={shape}/>{shape.name}
        </button>
      }
    }
  </div>
}

pub view NameTray(name: Str) {
  <form class="tray" on.submit={workshop.finish()}>
    <input
      aria-label="Name"
      placeholder={default_name}
      dir="auto"
      autocomplete="off"
      value={name}
      on.input={workshop.rename(value)}
    />
    <button class="primary">"Finish"</button>
  </form>
}

pub view DishSign(kind: Kind, shape: Shape) {
  corner = if shape == :bowl { 1.8 } else { 0.3 }

  <svg viewBox="-2 -2 4 4" aria-hidden="true" fill="none" stroke={color_of(kind)}>
    <rect x="-1.8" y="-1.8" width="3.6" height="3.6" rx={corner} stroke-width="0.4"/>
    <path d={outline_of(kind)} stroke-width="0.18"/>
  </svg>
}

table label_of(thing: Thing) -> Str {
  :shell(:scallop) => "Scallop"
  :shell(:mussel)  => "Mussel"
  :shell(:snail)   => "Snail"
  :shell(:auger)   => "Auger"
  :rock            => "Rock"
}
