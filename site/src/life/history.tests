import ../rules/spots

fn with_perches(count: Int) -> Blueprint {
  Blueprint {
    has_perch: List.filled_by(spots.first_step, spot => spot < count),
    ramps: List.filled(spots.most_ramps, none),
  }
}

// One drag, which leaves so many perches after each of its strokes.
fn drag(edit history: History, counts: [Int]) {
  history.begin_change()
  for count in counts { history.record(with_perches(count)) }
}

// How many perches there are after each Undo, until there's nothing to take back.
fn undo_all(edit history: History) -> List<Int> {
  var counts = List<Int>()
  while history.undo() is some(timber) { counts.push(timber.has_perch.count(it => it)) }
  expect not history.can_undo()
  counts
}

test "a whole drag is one change, and one that alters nothing is none" {
  var history = History(with_perches(0))
  drag(edit history, [0, 0])
  expect not history.can_undo()
  drag(edit history, [0, 1, 2, 2, 3])
  drag(edit history, [3])
  drag(edit history, [4, 5])
  drag(edit history, [3])
  expect history.can_undo() and undo_all(edit history) == [5, 3, 0]
}

test "the last 20 changes can be taken back, and an idle drag crowds none of them out" {
  changes = each(19, 20, 21, 45)
  var history = History(with_perches(0))
  for count in 1..=changes { drag(edit history, [count]) }
  drag(edit history, [changes])
  expect undo_all(edit history) == List.filled_by(min(changes, 20), k => changes - 1 - k)
}

test "Undo in the middle of a drag takes back its first part, and the rest is a new change" {
  var history = History(with_perches(0))
  drag(edit history, [1])
  drag(edit history, [2, 3])
  expect history.undo() == with_perches(1)
  expect not history.record(with_perches(1)) and history.record(with_perches(3))
  expect undo_all(edit history) == [1, 0]
}
