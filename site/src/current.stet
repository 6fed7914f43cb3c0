// The game or the draft, whichever is on show. The keys, the board, the picture and the sound go
// through this file, so that they needn't ask which it is.
import ./beach { Beach }
import ./game
import ./grid { Direction, Spot }
import ./hand
import ./history { Winding }
import ./stage { Stage }
import ./workshop

// What a key or a pointer asks for.
pub type Deed = step(Spot) | walk(Direction) | wind(Winding) | hint | take_off | let_go

data Standing { stage: Stage, beach: Beach, turns: Int }

live standing = match workshop.draft {
  some(draft) => Standing { stage: draft.stage(), beach: draft.beach(), turns: draft.turns() }
  none => Standing { stage: :playing, beach: game.beach, turns: game.attempt.steps() }
}

pub live stage = @standing.stage
pub live beach = @standing.beach

// How many turns the picture takes to get from the start to this beach.
pub live turns = @standing.turns

// The beach before a turn and after it. The turn may be one that was undone.
pub fn ends_of(turn: Int) -> (Beach, Beach) {
  workshop.draft?.ends_of(turn) else game.attempt.ends_of(turn)
}

pub fn can_step(to: Spot) -> Bool {
  if hand.held is not none { return false }
  if @stage.has_tide() { @beach.can_step(to) } else { @beach.labyrinth.can_step(to) }
}

pub fn carry_out(deed: Deed) {
  if @stage == :playing { in_game(deed) } else { in_draft(deed) }
}

fn in_game(deed: Deed) {
  match deed {
    :step(to) => game.step(to)
    :walk(direction) => game.step_toward(direction)
    :wind(winding) => game.wind(winding)
    :hint => game.show_hint()
    :take_off | :let_go => {}
  }
}

fn in_draft(deed: Deed) {
  match deed {
    :step(to) => workshop.step(to)
    :walk(direction) if hand.held is not none => hand.move_toward(direction)
    :walk(direction) => workshop.step_toward(direction)
    :wind(winding) => workshop.wind(winding)
    :hint => {}
    :take_off => hand.take_off()
    :let_go => hand.let_go()
  }
}
