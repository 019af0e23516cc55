// These tests break each rule in `State.rules` on purpose. The mutations never do, so nothing else
// would notice if a rule were weakened or removed.

import ../share/faults { Fault }

const spare_board = Board { circuit: :lighting, location: "" }

const planting = planting_of([Fault { place: 3, kind: :open_line }])
const repair = repair_by(:fixed)

fn planting_of(faults: Faults) -> Private<Planting> {
  Private(instructors, Planting { faults, instructor_id: "ivy", at: Moment.epoch() })
}

fn repair_by(remedy: Remedy) -> Private<Repair> {
  Private(instructors, Repair {
    remedy,
    worn: [],
    note: "",
    instructor_id: "ivy",
    at: Moment.epoch(),
  })
}

fn dismissal_by(instructor_id: Str) -> Private<Dismissal> {
  Private(instructors, Dismissal {
    place: 8,
    report_ids: ["earlier"],
    note: "",
    instructor_id,
    at: Moment.epoch(),
  })
}

fn loan_to(holder: Str) -> Private<Loan> {
  Private(holder, Loan { id: "loan", since: Moment.epoch() })
}

// These are what Ann would hand in for board 2. She has ticked nothing, and has met its kind
// before.
const fair_attempt = Attempt {
  planting: 1,
  signed_out: Moment.epoch(),
  handed_in: Moment.epoch(),
  ticks: [],
  note: "",
  score: Score { found: 0, missed: 1, unplanted: 0, new_kinds: 0 },
}

fn attempt_by(
  apprentice_id: Str,
  planting_number: Int = 1,
  ticks: [Place] = [],
) -> Private<Attempt> {
  Private(apprentice_id, Attempt {
    ..fair_attempt,
    planting: planting_number,
    ticks: not_sure(ticks),
  })
}

// Saves an attempt at board 2, and ends its loan.
fn hand_in(edit db: State, attempt: Private<Attempt>) {
  db.attempts.put((2, 0, "loan"), attempt)
  db.loans.remove(2)
}

// Ann has handed in board 1, which was then repaired, and she has board 2 out. Board 3 has
// never been planted.
fn sample_state() -> State {
  var sample = State {}
  for number in 1..=2 {
    sample.boards.insert(number, spare_board)
    sample.plantings.insert((number, 1), planting)
  }

  sample.attempts.insert((1, 0, "earlier"), attempt_by("ann"))
  sample.repairs.insert((1, 1), repair)
  sample.boards.insert(3, spare_board)
  sample.loans.insert(2, loan_to("ann"))
  sample
}

fn broken_by(user_id: Str, make_edit: fn(edit State)) -> Text? {
  broken_in(sample_state(), user_id, make_edit)
}

// Returns the name of the rule that refuses this edit, if any does. Ivy is the only instructor.
fn broken_in(before: State, user_id: Str, make_edit: fn(edit State)) -> Text? {
  role = if user_id == "ivy" { Role.instructor } else { Role.apprentice }
  var after = copy before, tx = saved_state.fake_tx(user_id, Moment.epoch(), role.rank())
  make_edit(edit after)
  saved_state.run_rules(before, after, edit tx)
  tx.broken_rule.map(error => "{error.text()}")
}

test "only an instructor can set someone else's name" {
  expect broken_by(each("ann", "ivy"), db => db.names.put("ann", "Ann")) is none
  expect broken_by("bo", db => db.names.put("ann", "Ann"))
    == "only an instructor can set someone else's name"
}

test "only an instructor changes a board" {
  rule = "only an instructor changes a board"
  expect broken_by("ivy", db => db.boards.put(9, spare_board)) is none
  expect broken_by("ann", db => db.boards.put(9, spare_board)) == rule
  expect broken_by("ann", db => db.boards.remove(1)) == rule
  expect broken_by("ann", db => db.plantings.put((1, 2), planting)) == rule
  expect broken_by("ann", db => db.repairs.put((1, 2), repair)) == rule
}

test "only an instructor dismisses a report, and in her own name" {
  rule = "only an instructor dismisses a report, and in her own name"
  key = (each(1, 2), 0, 1)
  expect broken_by("ivy", db => db.dismissals.put(key, dismissal_by("ivy"))) is none
  expect broken_by("ann", db => db.dismissals.put(key, dismissal_by(each("ann", "ivy")))) == rule
  expect broken_by("ivy", db => db.dismissals.put(key, dismissal_by("jo"))) == rule
}

test "a dismissal is never changed" {
  rule = "the history is never changed"
  key = (1, 0, 1)
  var before = sample_state()
  before.dismissals.insert(key, dismissal_by("jo"))
  expect broken_in(before, "ivy", db => db.dismissals.remove(key)) == rule
  expect broken_in(before, "ivy", db => db.dismissals.put(key, dismissal_by("ivy"))) == rule
}

test "the history is never changed" {
  rule = "the history is never changed"
  expect broken_by("ivy", db => db.plantings.put((1, 2), planting)) is none
  expect broken_by("ivy", db => db.plantings.remove((1, 1))) == rule
  expect broken_by("ivy", db => db.boards.remove(1)) == rule
  expect broken_by("ivy", db => db.boards.put(1, Board { ..spare_board, circuit: :ring_final }))
    == rule
  expect broken_by("ivy", db => db.repairs.remove((1, 1))) == rule
  expect broken_by(each("ann", "ivy"), db => db.attempts.remove((1, 0, "earlier"))) == rule
}

test "nobody works on a board while it's out" {
  rule = "nobody works on a board while it's out"
  expect broken_by("ivy", db => db.plantings.put((2, 2), planting)) == rule
  expect broken_by("ivy", db => db.repairs.put((2, 1), repair)) == rule
}

test "a planting or a repair takes its board's next number" {
  rule = "a planting or a repair takes its board's next number"
  next = each((1, 2), (3, 1))
  expect broken_by("ivy", db => db.plantings.put(next, planting)) is none
  expect broken_by("ivy", db => db.repairs.put(next, repair)) is none

  // The last of these is for a board that isn't in the register.
  wrong = each((1, 3), (1, 0), (3, 2), (3, 0), (9, 1))
  expect broken_by("ivy", db => db.plantings.put(wrong, planting)) == rule
  expect broken_by("ivy", db => db.repairs.put(wrong, repair)) == rule
}

test "a fix leaves the planted faults in, and a reset takes them out" {
  rule = "a fix leaves the planted faults in, and a reset takes them out"
  (remedy, takes_them_out) = (each(Remedy.all), each(false, true))
  broken = broken_by("ivy", db => {
    db.repairs.put((1, 2), repair_by(remedy))
    if takes_them_out { db.plantings.put((1, 2), planting_of([])) }
  })

  expect broken == if takes_them_out == (remedy is :reset) { none } else { some(rule) }

  // Board 3 has nothing to take out.
  expect broken_by("ivy", db => db.repairs.put((3, 1), repair_by(:reset))) is none
}

type Disorder = skipped_planting | skipped_repair | later_planting | later_repair

test "the test that a release makes of its rows finds a history that's out of order" {
  var saved = sample_state()
  expect rules.history_is_in_order(saved)
  match each(Disorder.all) {
    :skipped_planting => saved.plantings.put((1, 3), planting)
    :skipped_repair => saved.repairs.put((2, 2), repair)
    :later_planting => saved.attempts.put((1, 1, "odd"), attempt_by("bo", planting_number: 2))
    :later_repair => saved.attempts.put((1, 2, "odd"), attempt_by("bo"))
  }

  expect not rules.history_is_in_order(saved)
}

test "a board is out to one person at a time, and a person has one board" {
  expect broken_by("bo", db => db.loans.put(1, loan_to("bo"))) is none
  expect broken_by("bo", db => db.loans.put(2, loan_to("bo")))
    == "a board is out to one person at a time"
  expect broken_by("ann", db => db.loans.put(1, loan_to("ann")))
    == "a person has one board at a time"
}

test "an apprentice signs out and ticks only her own board" {
  rule = "an apprentice signs out and ticks only her own board"
  expect broken_by(each("ann", "ivy"), db => db.loans.remove(2)) is none
  expect broken_by("bo", db => db.loans.remove(2)) == rule
  expect broken_by(each("cy", "ivy"), db => db.loans.put(1, loan_to("bo"))) == rule
  expect broken_by("ivy", db => db.loans.put(1, loan_to("ivy"))) == rule
}

test "she is only given a board that's ready and has a fresh fault for her to pass" {
  rule = "she is only given a board that's ready and has a fresh fault for her to pass"
  expect broken_by("bo", db => db.loans.put(each(3, 9), loan_to("bo"))) == rule
  expect broken_by("ann", db => {
    db.loans.remove(2)
    db.loans.put(1, loan_to("ann"))
  }) == rule

  // Board 2's open line is fresh to Ann, so she may have it unless she has passed that kind.
  var before = sample_state()
  before.loans.remove(2)
  expect broken_in(before, "ann", db => db.loans.put(2, loan_to("ann"))) is none
  passing = Attempt { ..fair_attempt, ticks: [Tick { place: 3, kind: :open_line }] }
  before.attempts.put((1, 0, "earlier"), Private("ann", passing))
  expect broken_in(before, "ann", db => db.loans.put(2, loan_to("ann"))) == rule
}

test "she isn't given a board that's set aside or flagged" {
  rule = "she is only given a board that's ready and has a fresh fault for her to pass"
  var set_aside = sample_state(), reported = sample_state()
  set_aside.boards.put(1, Board { ..spare_board, is_set_aside: true })
  expect broken_in(set_aside, "bo", db => db.loans.put(1, loan_to("bo"))) == rule

  reported.attempts.insert((1, 1, "first"), attempt_by("cy", ticks: [8]))
  expect broken_in(reported, "bo", db => db.loans.put(1, loan_to("bo"))) is none
  reported.attempts.insert((1, 1, "second"), attempt_by("di", ticks: [8]))
  expect broken_in(reported, "bo", db => db.loans.put(1, loan_to("bo"))) == rule
}

test "she isn't given a board for a kind that the same change passes" {
  var before = sample_state()
  before.attempts.remove((1, 0, "earlier"))
  expect broken_in(before, "ann", db => {
    hand_in(edit db, Private("ann", Attempt {
      ..fair_attempt,
      ticks: [Tick { place: 3, kind: :open_line }],
    }))

    db.loans.put(1, loan_to("ann"))
  }) == "she is only given a board that's ready and has a fresh fault for her to pass"
}

test "findings come from the apprentice who hands the board in" {
  rule = "findings come from the apprentice who hands the board in"
  expect broken_by("ann", db => hand_in(edit db, attempt_by("ann"))) is none
  expect broken_by("ann", db => hand_in(edit db, attempt_by("bo"))) == rule
  expect broken_by("ivy", db => hand_in(edit db, attempt_by(each("ann", "ivy")))) == rule
  expect broken_by("ann", db => db.attempts.put((each(1, 2), 0, "loan"), attempt_by("ann"))) == rule
}

test "findings are filed against the board as it is now" {
  rule = "findings are filed against the board as it is now"
  expect broken_by("ann", db => hand_in(edit db, attempt_by("ann", planting_number: 0))) == rule
  expect broken_by("ann", db => {
    db.attempts.put((2, 1, "loan"), attempt_by("ann"))
    db.loans.remove(2)
  }) == rule
}

test "her findings are what she ticked" {
  rule = "her findings are what she ticked"
  later = Moment.epoch() + 1s
  forged = each(
    Attempt { ..fair_attempt, ticks: not_sure([3]) },
    Attempt { ..fair_attempt, signed_out: later },
    Attempt { ..fair_attempt, handed_in: later },
  )
  expect broken_by("ann", db => hand_in(edit db, Private("ann", forged))) == rule

  // Nor can a kind be chosen on the way in.
  var ticked = sample_state()
  ticked.loans.put(2, Private("ann", Loan {
    id: "loan",
    since: Moment.epoch(),
    ticks: not_sure([3]),
  }))

  renamed = Attempt { ..fair_attempt, ticks: [Tick { place: 3, kind: :open_line }] }
  expect broken_in(ticked, "ann", db => hand_in(edit db, Private("ann", renamed))) == rule

  // One loan can't be handed in twice.
  expect broken_by("ann", db => {
    hand_in(edit db, attempt_by("ann"))
    db.attempts.put((2, 0, "again"), attempt_by("ann"))
  }) == rule
}

test "her score is her ticks against what was planted" {
  fair = fair_attempt.score
  score = each(
    Score { ..fair, found: 1 },
    Score { ..fair, missed: 0 },
    Score { ..fair, unplanted: 1 },
    Score { ..fair, new_kinds: 1 },
    Score { ..fair, named_right: 1 },
    Score { ..fair, newly_passed: 1 },
  )
  expect broken_by("ann", db => hand_in(edit db, Private("ann", Attempt { ..fair_attempt, score })))
    == "her score is her ticks against what was planted"
}
