// The state of a sitting. This module knows nothing about the screen.
import random
import ./aunt
import ./telegram { Telegram }

pub type App { pub readonly seed: u32, pub readonly telegram: Telegram }

pub fn App.new(seed: u32) -> App {
  var rng = random.new(seed)
  App { seed, telegram: Telegram(aunt.compose(edit rng, 5)) }
}
