// The changes to the rails and ramps that can still be taken back.
import ./blueprint { Blueprint }

const most_undos = 20

// `earlier` has the timber from before each change, oldest first. A drag alters the timber many
// times, so `is_in_change` says that the next alteration is part of the same change as the last.
pub type History { latest: Blueprint, earlier: List<Blueprint> = [], is_in_change: Bool = false }
  claim @earlier.size <= most_undos

pub fn History.new(take opening: Blueprint) -> History { History { latest: opening } }

pub fn History.can_undo(self) -> Bool { not @earlier.is_empty() }

pub fn History.begin_change(edit self) { @is_in_change = false }

// Returns false if the timber is as it was, which doesn't count as a change.
pub fn History.record(edit self, take now: Blueprint) -> ignorable Bool {
  if now == @latest { return false }
  before = replace(edit @latest, now)
  if not @is_in_change { @earlier.push(before) }
  if @earlier.size > most_undos { @earlier.remove(0) }
  @is_in_change = true
  true
}

// Returns the timber to put back. If a drag is under way, the rest of it is a new change.
pub fn History.undo(edit self) -> Blueprint? {
  @latest = try @earlier.pop()
  @is_in_change = false
  @latest
}
