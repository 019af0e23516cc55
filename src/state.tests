// These tests break each rule in `State.rules` on purpose. The mutations never do, so nothing else
// would notice if a rule were weakened or removed.

const spare_board = Board { circuit: :lighting, location: "" }

const planting =
  Private(instructors, Planting { faults: [], instructor_id: "ivy", at: Moment.epoch() })

fn sample_state() -> State {
  var sample = State {}
  sample.boards.insert(1, spare_board)
  sample.plantings.insert((1, 1), planting)
  sample
}

// Returns the name of the rule that refuses this edit, if any does. Ivy is the only instructor.
fn broken_by(user_id: Str, make_edit: fn(edit State)) -> Text? {
  before = sample_state()
  role = if user_id == "ivy" { Role.instructor } else { Role.apprentice }
  var after = copy before, tx = saved_state.fake_tx(user_id, Moment.epoch(), role.rank())
  make_edit(edit after)
  saved_state.run_rules(before, after, edit tx)
  tx.broken_rule.map(error => "{error.text()}")
}

test "only an instructor can set someone else's name" {
  expect broken_by(each("ann", "ivy"), db => db.names.put("ann", "Ann")) is none
  expect broken_by("bo", db => db.names.put("ann", "Ann"))
    == "only an instructor can set someone else's name"
}

test "only an instructor changes a board" {
  rule = "only an instructor changes a board"
  expect broken_by("ivy", db => db.boards.put(9, spare_board)) is none
  expect broken_by("ann", db => db.boards.put(9, spare_board)) == rule
  expect broken_by("ann", db => db.boards.remove(1)) == rule
  expect broken_by("ann", db => db.plantings.put((1, 2), planting)) == rule
}

test "the history is never changed" {
  rule = "the history is never changed"
  expect broken_by("ivy", db => db.plantings.put((1, 2), planting)) is none
  expect broken_by("ivy", db => db.plantings.remove((1, 1))) == rule
}
