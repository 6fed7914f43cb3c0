// Why a step, or a change to a draft, isn't allowed.
import ./grid { Ground, Spot }
import ./shells { Kind }

pub type Refusal =
  | rock
  | edge
  | too_far
  | on_shell(Kind)
  | not_laid(Kind)
  | no_shells
  | under_raker(Kind)

// Why the raker can't step to this spot, or why a shell can't lie there.
pub fn obstacle_at(ground: Ground, spot: Spot) -> Refusal {
  if ground.is_sand(spot) { :too_far } else if ground.rocks.has(spot) { :rock } else { :edge }
}

pub fn Refusal.reason(self) -> Text {
  match self {
    :rock => "There's a rock in the way."
    :edge => "That's the edge of the labyrinth."
    :too_far => "Take one step at a time: up, down, left or right."
    :on_shell(kind) => "The {kind.name} is there already. Pick a spot with no shell."
    :not_laid(kind) => "The {kind.name} isn't on the beach."
    :no_shells => "There's no shell to record. Put one on the sand first."
    :under_raker(kind) => "The {kind.name} is under the raker. Move one of them first."
  }
}
