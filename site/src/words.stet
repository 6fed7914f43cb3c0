// What the page says about a beach.
import ./beach { Beach }
import ./draft { Draft }
import ./grid { Spot, column_of, row_of }
import ./held { Held }
import ./recording { Recording }
import ./shells { Shell }

pub fn description(beach: Beach) -> Text {
  "The raker is at {position(beach.labyrinth.raker)}. {beach.shells.map(whereabouts).join(" ")}"
}

fn whereabouts(shell: Shell) -> Text {
  kind = shell.kind.name
  dish = shell.dish else return "The {kind} is at {position(shell.spot)}."
  if shell.is_home() { return "The {kind} is in its {dish.shape.name}." }
  "The {kind} is at {position(shell.spot)}, and its {dish.shape.name} at {position(dish.spot)}."
}

fn position(spot: Spot) -> Text { "column {column_of(spot) + 1}, row {row_of(spot) + 1}" }

pub fn tide_report(beach: Beach, is_recording: Bool) -> Text {
  if is_recording and beach.outcome() != :playing { return "Recorded {beach.steps} steps" }
  if beach.outcome() == :won { return "Solved in {beach.steps.with_noun("step", "steps")}" }
  if beach.outcome() == :flooded { return "The tide is in" }
  wave = if beach.steps_left() <= beach.tide.stride { "Last wave" } else { "Wave" }
  reach = beach.tide.reach.with_noun("spot", "spots")
  "{wave} in {beach.steps_to_wave().with_noun("step", "steps")} · carries {reach}"
}

pub fn strays(beach: Beach) -> Text {
  var names = beach.shells.filter(shell => not shell.is_home()).map(shell => shell.kind.name)
  last = names.pop() else return ""
  if names.is_empty() { return "The {last} missed its dish." }
  "The {names.join(", ")} and {last} missed their dishes."
}

pub fn next_task(draft: Draft, held: Held?) -> Text {
  if held is some(Held { thing, spot }) {
    task = match thing {
      :shell(kind) => "Tap a spot for the {kind.name}"
      :rock => "Tap sand for the rock, or a rock to lift it"
    }

    return "{task}, or use the arrow keys and Enter. It's over {position(spot)}."
  }

  if draft.shown_recording() is some(recording) { return task_in(recording) }
  if draft.kept_here() is not none {
    return "Record goes back to your recording. Only a step recorded on another layout replaces it."
  }

  if draft.kept is not none {
    return "Your recording is kept for the layout that it was made on. Recording a step here replaces it."
  }

  "Walk to rake the sand, pick a shell or a rock below to place it, and set the waves. Then Record."
}

fn task_in(recording: Recording) -> Text {
  if recording.is_complete() {
    return "Every shell has a dish. Name your beach, and finish."
  }

  if not recording.can_set_dishes() {
    return "Walk until a wave comes. Then you can set a dish where it leaves a shell."
  }

  if recording.beach.steps_left() == 0 {
    "That was the last wave. Set a dish under each shell that has none, or Undo."
  } else {
    "Set a bowl or a saucer under a shell now, or walk on to the next wave."
  }
}
