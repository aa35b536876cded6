// Undo and redo.
part of desk

type Snapshot { telegram: Telegram, cursor: Place }

spec fn is_snapshot_of(snapshot: Frozen<Snapshot>, desk: Desk) -> Bool {
  identical(snapshot.telegram, desk.telegram) and snapshot.cursor == desk.cursor
}

fn Desk.snapshot(self) -> Frozen<Snapshot> {
  Frozen.of(Snapshot { telegram: @telegram, cursor: @cursor })
}

// Comes before each new change to the telegram, so that it can be undone. It also drops any
// selection or choice, whose places the change would move, and the postmistress's marks.
fn Desk.remember(edit self) {
  @past.push(@snapshot())
  @future.clear()
  @mode = :browsing
  @opinion = none
}

fn Desk.restore(edit self, snapshot: Frozen<Snapshot>) {
  proved require snapshot.telegram.original == @telegram.original

  @cursor = snapshot.cursor
  @telegram = snapshot.telegram
  @mode = :browsing
  @opinion = none
}

fn Desk.undo(edit self) {
  claim if (old @past).last() is some(earlier) {
    is_snapshot_of(earlier, self)
      and identical(@past[..], (old @past)[..(old @past).size - 1])
      and @future.last() is some(later)
      and is_snapshot_of(later, old self)
  }

  earlier = @past.pop() else {
    @notice = :nothing_to_undo
    return
  }

  @future.push(@snapshot())
  @restore(earlier)
}

fn Desk.redo(edit self) {
  claim if (old @future).last() is some(later) { is_snapshot_of(later, self) }

  later = @future.pop() else {
    @notice = :nothing_to_redo
    return
  }

  @past.push(@snapshot())
  @restore(later)
}

// Whether there are codes on the form, or any that undo or redo could bring back.
pub fn Desk.has_codes_to_lose(self) -> Bool {
  claim if not @telegram.entries.is_empty() { result }

  not @telegram.entries.is_empty()
    or @past.any(earlier => not earlier.telegram.entries.is_empty())
    or @future.any(later => not later.telegram.entries.is_empty())
}
