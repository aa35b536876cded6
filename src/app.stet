// The state of a sitting. This module knows nothing about the screen.
import random
import ./aunt

pub type App { pub readonly seed: u32, pub readonly message: List<Text> }

pub fn App.new(seed: u32) -> App {
  var rng = random.new(seed)
  App { seed, message: aunt.compose(edit rng, 5) }
}
