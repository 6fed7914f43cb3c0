// What the next wave would do, for the dots and pins to show.
import ./beach { Beach }
import ./grid { Spot }
import ./shells { Kind }

// The spots start with the one that the shell is on.
pub data Route { kind: Kind, spots: List<Spot> }

// Each shell's route if the wave came now, or just after the step that's aimed at.
pub fn forecast(beach: Beach, aim: Spot?) -> List<Route> {
  spec stepped = if aim is some(to) { beach.after(to) } else { none }
  claim result.size == beach.shells.size
  claim every i, shell in beach.shells {
    result[i].kind == shell.kind
      and result[i].spots == shell.route((stepped else beach).labyrinth, beach.tide.reach)
  }

  // If the step brings the wave, no shell lands anywhere but where it was forecast to.
  claim if stepped is some(next) and next.steps % next.tide.stride == 0 {
    every i, shell in next.shells { result[i].spots.last() == shell.spot }
  }

  var labyrinth = copy beach.labyrinth
  if aim is some(to) and beach.can_step(to) { labyrinth.step(to) }
  beach.shells.map(shell => Route {
    kind: shell.kind,
    spots: shell.route(labyrinth, beach.tide.reach),
  })
}
