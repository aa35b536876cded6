// What the player is told after a key. wording.stet puts it into words.
import ./clerk { Hint }
import ./lesson { Lesson }
import ./opinion { Opinion }
import ./score { Aid }
import ./telegram { Obstacle, Side, Stretch }
import ./tiles { Code }

pub type Notice =
  // What the key did.
  | struck(number: Size)
  | stretched(Code, saving: Int)
  | wiped
  // Why it did nothing.
  | run_too_short
  | run_is_only_a_definition
  | nothing_ticked
  | no_code_to_open
  | no_code_to_strike
  | no_code_to_stretch
  | no_neighbor(number: Size, Side)
  | stretch_refused(Stretch, Obstacle)
  | nothing_to_undo
  | nothing_to_redo
  // From the clerk.
  | hint(Hint)
  | no_hint(has_reached_her_price: Bool)
  // From the postmistress.
  | opinion(Opinion)
  | lesson(Lesson)
  | nothing_to_teach
  | help_costs_a_star(Aid)
  | send_before_her_codebook
