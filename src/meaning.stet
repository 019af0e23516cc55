// What the words in the rules mean, in terms of the saved rows. The claims hold the server to
// these. None of this runs, and it calls none of the code that it judges.
import server/private_rows { Private }
import ../share/circuits { Place }
import ../share/faults { Fault, FaultKind }
import ../share/ticks { Tick }
import ./marking { Score }
import ./state { Attempt, AttemptKey, DismissalKey, State }

pub spec fn inside<T>(row: Private<T>?) -> T? {
  stored = try row
  stored.read(private_rows.read_as(stored.owner))
}

// ## Planted faults

pub spec fn last_planting(db: State, number: Int) -> Int { db.plantings.count_in(:under(number)) }

pub spec fn last_repair(db: State, number: Int) -> Int { db.repairs.count_in(:under(number)) }

pub spec fn faults_in(db: State, number: Int, planting: Int) -> [Fault] {
  // A proof's numbers have no limit.
  if not Int.min_value() <= planting <= Int.max_value() { return [] }
  inside(db.plantings.row((number, planting)))?.faults else []
}

pub spec fn faults_now(db: State, number: Int) -> [Fault] {
  faults_in(db, number, last_planting(db, number))
}

// No row is later than the last, and no findings are filed against what hasn't happened yet.
// `State.invariants` proves that this is always true.
pub spec fn is_in_order(db: State) -> Bool {
  (every key: (Int, Int) {
    if db.plantings.row(key) is not none { 1 <= key.1 <= last_planting(db, key.0) }
  })
    and (every key: (Int, Int) {
      if db.repairs.row(key) is not none { 1 <= key.1 <= last_repair(db, key.0) }
    })
    and every at: AttemptKey {
      if inside(db.attempts.row(at)) is some(attempt) {
        attempt.planting <= last_planting(db, at.0) and at.1 <= last_repair(db, at.0)
      }
    }
}

pub proof fn new_state_is_in_order() { claim is_in_order(State {}) }

// ## The flag

pub spec fn is_since_repair(db: State, at: AttemptKey, number: Int) -> Bool {
  at.0 == number and at.1 == last_repair(db, number)
}

// These findings were handed in since the board's last repair, and tick a place where nothing was
// planted at the time.
pub spec fn is_report(db: State, at: AttemptKey, number: Int, place: Place) -> Bool {
  is_since_repair(db, at, number)
    and inside(db.attempts.row(at)) is some(attempt)
    and (any tick in attempt.ticks { tick.place == place })
    and every fault in faults_in(db, number, attempt.planting) { fault.place != place }
}

pub spec fn is_worn(db: State, number: Int, place: Place) -> Bool {
  any first: AttemptKey {
    any second: AttemptKey {
      is_report(db, first, number, place)
        and is_report(db, second, number, place)
        and db.attempts.row(first)?.owner != db.attempts.row(second)?.owner
    }
  }
}

pub spec fn is_flagged(db: State, number: Int) -> Bool {
  any place: Place { is_worn(db, number, place) }
}

// ## Dismissals

// A dismissal since the board's last repair names this place, and the findings that have this id.
pub spec fn is_dismissed(db: State, number: Int, id: Str, place: Place) -> Bool {
  any key: DismissalKey {
    key.0 == number
      and key.1 == last_repair(db, number)
      and inside(db.dismissals.row(key)) is some(dismissal)
      and dismissal.place == place
      and dismissal.report_ids.has(id)
  }
}

// Instructors are shown a report until it's dismissed, and again once it has helped to flag a
// board.
pub spec fn is_listed(db: State, at: AttemptKey, number: Int, place: Place) -> Bool {
  is_report(db, at, number, place)
    and (is_worn(db, number, place) or not is_dismissed(db, number, at.2, place))
}

// ## The choice of board

// She has met a kind once she has handed in a board that had it.
pub spec fn has_met(db: State, apprentice_id: Str, kind: FaultKind) -> Bool {
  any at: AttemptKey { met_at(db, at, apprentice_id, kind) }
}

spec fn met_at(db: State, at: AttemptKey, apprentice_id: Str, kind: FaultKind) -> Bool {
  db.attempts.row(at) is some(stored)
    and stored.owner == apprentice_id
    and inside(db.attempts.row(at)) is some(attempt)
    and any fault in faults_in(db, at.0, attempt.planting) { fault.kind == kind }
}

// She has passed a kind once a hand-in of hers has named it right, with at most two ticks that
// weren't planted.
pub spec fn has_passed(db: State, apprentice_id: Str, kind: FaultKind) -> Bool {
  any at: AttemptKey { passed_at(db, at, apprentice_id, kind) }
}

spec fn passed_at(db: State, at: AttemptKey, apprentice_id: Str, kind: FaultKind) -> Bool {
  db.attempts.row(at) is some(stored)
    and stored.owner == apprentice_id
    and inside(db.attempts.row(at)) is some(attempt)
    and marking.earns_pass(attempt.ticks, faults_in(db, at.0, attempt.planting), kind)
}

// `State.rules` keeps every planting and every hand-in as it is, so nothing takes a pass away.
pub proof fn a_pass_is_never_lost(
  before: State,
  after: State,
  apprentice_id: Str,
  kind: FaultKind,
) {
  require every key: (Int, Int) {
    if before.plantings.row(key) is not none {
      identical(after.plantings.row(key), before.plantings.row(key))
    }
  }

  require every at: AttemptKey {
    if before.attempts.row(at) is not none {
      identical(after.attempts.row(at), before.attempts.row(at))
    }
  }

  claim if has_passed(before, apprentice_id, kind) { has_passed(after, apprentice_id, kind) }
}

// A board's fault is fresh to her unless she has handed in that board with that kind at that place.
pub spec fn is_fresh(db: State, apprentice_id: Str, number: Int, fault: Fault) -> Bool {
  every at: AttemptKey {
    not (at.0 == number and faced_at(db, at, apprentice_id, fault))
  }
}

spec fn faced_at(db: State, at: AttemptKey, apprentice_id: Str, fault: Fault) -> Bool {
  db.attempts.row(at) is some(stored)
    and stored.owner == apprentice_id
    and inside(db.attempts.row(at)) is some(attempt)
    and any earlier in faults_in(db, at.0, attempt.planting) {
      earlier.place == fault.place and earlier.kind == fault.kind
    }
}

pub spec fn has_board(db: State, apprentice_id: Str) -> Bool {
  any number: Int {
    db.loans.row(number) is some(loan) and loan.owner == apprentice_id
  }
}

pub spec fn is_on_shelf(db: State, number: Int) -> Bool {
  db.boards.row(number) is some(board)
    and not board.is_set_aside
    and db.loans.row(number) is none
    and not is_flagged(db, number)
}

pub spec fn has_fault_to_pass(db: State, apprentice_id: Str, number: Int, faults: [Fault]) -> Bool {
  any fault in faults {
    is_fresh(db, apprentice_id, number, fault) and not has_passed(db, apprentice_id, fault.kind)
  }
}

pub spec fn suits(db: State, apprentice_id: Str, number: Int) -> Bool {
  is_on_shelf(db, number) and has_fault_to_pass(db, apprentice_id, number, faults_now(db, number))
}

pub spec fn has_new_kind(db: State, apprentice_id: Str, number: Int) -> Bool {
  any fault in faults_now(db, number) { not has_met(db, apprentice_id, fault.kind) }
}

// Second tries only add to the boards that she can be given.
pub proof fn a_new_kind_suits(db: State, apprentice_id: Str, number: Int) {
  require is_on_shelf(db, number) and has_new_kind(db, apprentice_id, number)
  claim suits(db, apprentice_id, number)
}

pub spec fn uses(db: State, number: Int) -> Int { db.attempts.count_in(:under(number)) }

// Of the boards that suit her, those with a new kind come first, then the least used, and then the
// lowest number.
pub spec fn is_next_for(db: State, apprentice_id: Str, number: Int) -> Bool {
  suits(db, apprentice_id, number) and every other: Int {
    if suits(db, apprentice_id, other) {
      if has_new_kind(db, apprentice_id, number) == has_new_kind(db, apprentice_id, other) {
        uses(db, number) < uses(db, other)
          or (uses(db, number) == uses(db, other) and number <= other)
      } else {
        has_new_kind(db, apprentice_id, number)
      }
    }
  }
}

// ## The score

pub spec fn is_her_score(
  db: State,
  apprentice_id: Str,
  number: Int,
  ticks: [Tick],
  given: Score,
) -> Bool {
  met = FaultKind.all.filter(kind => has_met(db, apprentice_id, kind))
  passed = FaultKind.all.filter(kind => has_passed(db, apprentice_id, kind))
  marking.is_right_score(given, ticks, faults_now(db, number), met, passed)
}

// ## Her own rows

pub spec fn attempts_by(db: State, apprentice_id: Str) -> [(AttemptKey, Private<Attempt>)] {
  db.attempts.entries().filter(row => row.1.owner == apprentice_id)
}
