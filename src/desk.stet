// The player's work on one telegram. This module knows nothing about the screen.
part desk/cursor, desk/changes, desk/history, desk/advising

import ./advice { Advice, is_true_quote }
import ./choice { Choice, share_a_tile }
import ./clerk
import ./lesson
import ./notice { Notice }
import ./opinion { Opinion, has_reached }
import ./telegram {
  Place, Side, Stretch, Telegram, beside, code_worth, is_encoded, is_spliced, is_stretched,
  is_struck, can_stretch, move_saving, price,
}
import ./tiles { Tile }

pub type Direction = back | forward

// A way to move the cursor.
pub type Motion = step(Direction) | jump(Direction) | switch_section | move_to(Place)

// What the player can do at the desk alone. Asking a rival for advice has methods of its own.
pub type Action =
  | move_cursor(Motion)
  | start_selection
  | finish_selection
  | toggle
  | confirm
  | cancel
  | spell_out
  | strike
  | stretch(Side)
  | wipe
  | undo
  | redo

pub type Mode =
  | browsing
  | selecting(anchor: Size)  // The run reaches from this tile to the cursor, in the cursor's line.
  | choosing(Choice)

// Whether the choice is among all the occurrences of its run in this telegram, and nothing else.
spec fn is_choice_in(telegram: Telegram, choice: Choice) -> Bool {
  every place: Place {
    choice.candidates.has(place) == telegram.is_occurrence(choice.run, place)
  }
}

const first_tile = Place { line: :message, start: 0 }

pub type Desk {
  pub readonly telegram: Telegram,
  pub readonly cursor: Place = first_tile,
  pub readonly mode: Mode = :browsing,
  // What the player is told about the last key, if anything.
  pub notice: Notice? = none,
  // What the postmistress said of this telegram, if she's been asked since it last changed.
  pub readonly opinion: Opinion? = none,
  // The whole app is copied for every key, so the copies share these.
  past: List<Frozen<Snapshot>> = [],
  future: List<Frozen<Snapshot>> = [],
}
  claim if @mode is :choosing(choice) {
    is_choice_in(@telegram, choice) and choice.candidates.has(@cursor)
  }
  // A desk is only ever for one message, wherever undo and redo lead.
  claim every snapshot in @past { snapshot.telegram.original == @telegram.original }
  claim every snapshot in @future { snapshot.telegram.original == @telegram.original }
  claim every method { @telegram.original == old @telegram.original }

pub fn Desk.new(take telegram: Telegram) -> Desk {
  require not telegram.message.is_empty()  // The cursor has to be on a tile.

  Desk { telegram }
}

pub fn Desk.apply(edit self, action: Action) {
  // Looking around, choosing and canceling never cost the player anything.
  claim if action is not (:confirm | :spell_out | :strike | :stretch(_) | :wipe | :undo | :redo) {
    identical(@telegram, old @telegram)
  }

  // If there's nothing to lose, no run of undos and redos turns up a code. Nor can they, or a wipe,
  // hide one.
  claim if action is :undo | :redo | :wipe {
    @has_codes_to_lose() == (old self).has_codes_to_lose()
  }

  match action {
    :move_cursor(motion) => @move_cursor(motion)
    :start_selection => @start_selection()
    :finish_selection => @finish_selection()
    :toggle => @toggle()
    :confirm => @confirm()
    :cancel => @cancel()
    :spell_out => @spell_out()
    :strike => @strike()
    :stretch(side) => @stretch(side)
    :wipe => @wipe()
    :undo => @undo()
    :redo => @redo()
  }
}
