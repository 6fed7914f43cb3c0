// Why a step, or a change to a draft, isn't allowed.
import ./grid { Ground, Spot }
import ./shells { Kind }

pub type Refusal =
  | rock
  | edge
  | too_far
  | on_shell(Kind)
  | not_laid(Kind)
  | on_raker
  | cuts_off
  | walled_in
  | no_rock
  | nothing_held
  | no_shells
  | under_raker(Kind)
  | out_of_steps
  | all_home
  | no_wave
  | has_dish(Kind)
  | on_dish(shell: Kind, owner: Kind)
  | at_start(Kind)
  | lacks_dishes
  | long_name(length: Int)
  | changed_elsewhere

// Why the raker can't step to this spot, or why a shell can't lie there.
pub fn obstacle_at(ground: Ground, spot: Spot) -> Refusal {
  if ground.is_sand(spot) { :too_far } else if ground.rocks.has(spot) { :rock } else { :edge }
}

pub fn Refusal.reason(self) -> Text {
  match self {
    :rock => "There's a rock in the way."
    :edge => "That's the edge of the labyrinth."
    :too_far => "Take one step at a time: up, down, left or right."
    :on_shell(kind) => "The {kind.name} is there already. Pick a spot with no shell."
    :not_laid(kind) => "The {kind.name} isn't on the beach."
    :on_raker => "The raker is standing there. Pick another spot for the rock."
    :cuts_off => "A rock there would cut some sand off from the raker, and all sand has to drain."
    :walled_in =>
      "That rock has no sand beside it to drain to. Start with one that's beside the sand."
    :no_rock => "There's no rock there to lift."
    :nothing_held => "First pick the shell to take off. To lift a rock, pick Rock."
    :no_shells => "There's no shell to record. Put one on the sand first."
    :under_raker(kind) => "The {kind.name} is under the raker. Move one of them first."
    :out_of_steps => "That was the last wave, so there are no more steps. Set the dishes, or Undo."
    :all_home => "Every shell has a dish, so the walk is over. Finish, or Undo."
    :no_wave => "A dish can be set only just after a wave. Walk on to the next one."
    :has_dish(kind) => "The {kind.name} has its dish already."
    :on_dish(shell, owner) =>
      "The {shell.name} is on the {owner.name}'s dish, and two dishes can't share a spot."
    :at_start(kind) => "The {kind.name} is where it started, so its dish can't go there."
    :lacks_dishes => "Every shell needs a dish first."
    :long_name(length) => "A name can have up to 30 characters, and that one has {length}."
    :changed_elsewhere => "This draft was changed in another tab."
  }
}
