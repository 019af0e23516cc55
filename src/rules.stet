// The tests that `State.rules` makes of every change. Each compares the State before the change
// with the State after it, and looks only at the rows that changed.
import server/private_rows { Private }
import server/saved_state { Tx }
import ./access
import ./meaning
import ./roles { Role }
import ./state { State }

fn is_instructor(tx: Tx) -> Bool { tx.role >= Role.instructor.rank() }

// main.stet allows this only under `State.rules` and `State.invariants`.
fn opened<T: Copy + Owned>(row: Private<T>?) -> T? {
  stored = try row
  stored.read(private_rows.read_as(stored.owner))
}

pub fn names_are_own(before: State, after: State, tx: Tx) -> Bool {
  after.names.all_changes(before.names, (id, _, _) => id == tx.user_id or is_instructor(tx))
}

// ## Boards

pub fn boards_are_by_instructors(before: State, after: State, tx: Tx) -> Bool {
  after.boards.all_changes(before.boards, (_, _, _) => is_instructor(tx))
    and after.plantings.all_changes(before.plantings, (_, _, _) => is_instructor(tx))
    and after.repairs.all_changes(before.repairs, (_, _, _) => is_instructor(tx))
}

pub fn dismissals_are_by_instructors(before: State, after: State, tx: Tx) -> Bool {
  after.dismissals.all_changes(before.dismissals, (_, _, row) => {
    is_instructor(tx) and (row is none or opened(row)?.instructor_id == tx.user_id)
  })
}

// A board's circuit counts too, since it says what each place in the history was.
pub fn history_stays(before: State, after: State) -> Bool {
  after.plantings.all_old_rows(before.plantings, _ => false)
    and after.repairs.all_old_rows(before.repairs, _ => false)
    and after.dismissals.all_old_rows(before.dismissals, _ => false)
    and after.attempts.all_old_rows(before.attempts, _ => false)
    and after.boards.all_changes(before.boards, (number, old_board, new_board) => {
      old_board is none
        or not before.has_history(number)
        or old_board?.circuit == new_board?.circuit
    })
}

pub fn boards_out_are_left_alone(before: State, after: State) -> Bool {
  after.plantings.all_changes(before.plantings, (key, _, _) => not before.loans.has(key.0))
    and after.repairs.all_changes(before.repairs, (key, _, _) => not before.loans.has(key.0))
}

// A board's last planting and last repair are found by counting its rows.
pub fn history_is_numbered(before: State, after: State) -> Bool {
  after.plantings.all_changes(before.plantings, ((number, nth), _, _) => {
    after.boards.has(number) and before.planting_count(number) < nth <= after.planting_count(number)
  })
    and after.repairs.all_changes(before.repairs, ((number, nth), _, _) => {
      after.boards.has(number) and before.repair_count(number) < nth <= after.repair_count(number)
    })
}

pub fn remedies_take_effect(before: State, after: State) -> Bool {
  after.repairs.all_changes(before.repairs, ((number, _), _, row) => {
    repair = opened(row) else return true
    last = after.planting_count(number)
    match repair.remedy {
      :fixed => last == before.planting_count(number)
      :reset => opened(after.plantings.get((number, last)))?.faults.is_empty() else true
    }
  })
}

// ## Loans

pub fn loans_keep_their_holders(before: State, after: State) -> Bool {
  after.loans.all_changes(before.loans, (_, old_loan, new_loan) => {
    old_loan is none or new_loan is none or old_loan?.owner == new_loan?.owner
  })
}

pub fn holders_have_one_board(before: State, after: State) -> Bool {
  after.loans.all_new_values(
    before.loans,
    loan => loan.owner,
    holder => after.loans.count_by(it => it.holder, holder) <= 1,
  )
}

// An instructor may end anyone's loan, but can't start one or tick for her.
pub fn loans_are_own(before: State, after: State, tx: Tx) -> Bool {
  after.loans.all_changes(before.loans, (_, old_loan, new_loan) => match new_loan {
    some(loan) => loan.owner == tx.user_id and not is_instructor(tx)
    none => old_loan?.owner == tx.user_id or is_instructor(tx)
  })
}

pub fn new_loans_suit(before: State, after: State) -> Bool {
  after.loans.all_changes(before.loans, (number, old_loan, new_loan) => {
    old_loan is not none
      or (new_loan is some(loan) and access.may_be_given(before, after, loan.owner, number))
  })
}

// ## Findings

pub fn findings_are_from_holders(before: State, after: State, tx: Tx) -> Bool {
  after.attempts.all_changes(before.attempts, (key, _, attempt) => {
    attempt?.owner == tx.user_id
      and not is_instructor(tx)
      and before.loans.get(key.0)?.owner == tx.user_id
      and not after.loans.has(key.0)
  })
}

pub fn findings_are_filed_right(before: State, after: State) -> Bool {
  after.attempts.all_changes(before.attempts, (key, _, row) => {
    attempt = opened(row) else return true
    attempt.planting == before.planting_count(key.0) and key.1 == before.repair_count(key.0)
  })
}

pub fn findings_match_their_loans(before: State, after: State, tx: Tx) -> Bool {
  after.attempts.all_changes(before.attempts, (key, _, row) => {
    attempt = opened(row) else return true
    opened(before.loans.get(key.0)) is some(loan)
      and key.2 == loan.id
      and attempt.ticks == loan.ticks
      and attempt.signed_out == loan.since
      and attempt.handed_in == tx.now
  })
}

pub fn scores_are_right(before: State, after: State) -> Bool {
  after.attempts.all_changes(before.attempts, (key, _, row) => {
    stored = row else return true
    opened(row) is some(attempt)
      and attempt.score == access.score_of(before, stored.owner, key.0, attempt.ticks)
  })
}

// ## All of the rows

pub fn history_is_in_order(db: State) -> Bool {
  claim result == meaning.is_in_order(db)

  db.plantings.all().keys().all(((number, nth)) => 1 <= nth <= db.planting_count(number))
    and db.repairs.all().keys().all(((number, nth)) => 1 <= nth <= db.repair_count(number))
    and db.attempts.all().to_list().all((((number, repair, _), row)) => {
      opened(row) is some(attempt)
        and attempt.planting <= db.planting_count(number)
        and repair <= db.repair_count(number)
    })
}
