// Proves what an apprentice's replies and refusals can depend on. Nothing calls this code.
//
// Each proof makes one call in two schools that look alike to her, and shows that she is told the
// same in both. Add one for each new export that she may call.
import calls { Seen }
import server/backend { Tx, User }
import server/private_rows { Private }
import ../share/circuits { Circuit, Place }
import ../share/faults { FaultKind, Note }
import ../share/ticks { Tick }
import ./access { Apprentice }
import ./account
import ./bench { Sheet }
import ./marking { Score }
import ./meaning
import ./results
import ./state { Attempt, AttemptKey, Loan, Location, State }

// The two have the same boards in the same places, and the same name, loan and results for her.
// They may differ in every planting, repair and dismissal, in everyone else's loans and findings,
// and in which boards are set aside.
spec fn look_alike(id: Str, one: State, other: State) -> Bool {
  look_alike_but_for_results(id, one, other)
    and identical(
      meaning.attempts_by(one, id).map(without_filing),
      meaning.attempts_by(other, id).map(without_filing),
    )
}

spec fn look_alike_but_for_results(id: Str, one: State, other: State) -> Bool {
  (every number: Int { identical(outside(one, number), outside(other, number)) })
    and identical(one.names.row(id), other.names.row(id))
    and every number: Int {
      identical(her_loan(one, id, number), her_loan(other, id, number))
    }
}

spec fn outside(db: State, number: Int) -> (Circuit, Location)? {
  board = try db.boards.row(number)
  (board.circuit, board.location)
}

spec fn her_loan(db: State, id: Str, number: Int) -> Private<Loan>? {
  if db.loans.row(number)?.owner == id { db.loans.row(number) } else { none }
}

// Her own rows say how often a board had been planted and repaired, which isn't for her either.
spec fn without_filing(row: (AttemptKey, Private<Attempt>)) -> (Int, Text, Attempt)? {
  ((number, _, id), stored) = row
  attempt = try meaning.inside(some(stored))
  (number, id, Attempt { ..attempt, planting: 0 })
}

type Outcome<T, E> = replied(T) | refused(E)

fn outcome<T, E>(call: fn() -> T fails E) -> Outcome<T, E> {
  :replied(call() catch refusal { return :refused(refusal) })
}

// ## Queries

pub fn her_account_tells_nothing(user: User, one: State, other: State) -> ProofOnly<Bool>
    fails nothing {
  proved require look_alike(user.id, one, other)
  claim result

  first = outcome(() => account.me(user, one))
  second = outcome(() => account.me(user, other))
  proof_only(identical(first, second))
}

pub fn her_board_tells_nothing(user: User, one: State, other: State) -> ProofOnly<Bool>
    fails nothing {
  proved require look_alike(user.id, one, other)
  claim result

  first = outcome(() => bench.current(user, one))
  second = outcome(() => bench.current(user, other))
  proof_only(identical(first, second))
}

pub fn her_results_tell_nothing(user: User, one: State, other: State, id: Text) -> ProofOnly<Bool>
    fails nothing {
  proved require look_alike(user.id, one, other)
  claim result

  if (access.apprentice(user) catch _ { none }) is some(her) { compare_results(her, one, other) }
  first = (outcome(() => results.mine(user, one)), outcome(() => results.one(user, one, id)))
  second = (outcome(() => results.mine(user, other)), outcome(() => results.one(user, other, id)))
  proof_only(identical(first, second))
}

// A step in the proof above.
fn compare_results(her: Apprentice, one: State, other: State) {
  proved require look_alike(her.id, one, other)
  claim identical(results.in_saved_order(her, one), results.in_saved_order(her, other))

  spec rows = meaning.attempts_by(one, her.id)
  spec other_rows = meaning.attempts_by(other, her.id)
  prove rows.size == other_rows.size and every i in 0..rows.size {
    identical(rows.map(without_filing)[i], other_rows.map(without_filing)[i])
  }

  prove every i in 0..rows.size {
    identical(without_filing(rows[i]), without_filing(other_rows[i]))
  }

  prove every number: Int {
    one.boards.row(number)?.circuit == other.boards.row(number)?.circuit
  } by {
    prove identical(outside(one, number), outside(other, number))
  }

  (first, second) = (results.in_saved_order(her, one), results.in_saved_order(her, other))
  prove first.size == second.size and every i in 0..first.size { identical(first[i], second[i]) }
}

// ## Mutations
// The schools still look alike after all but the last, so no later query tells her more.

// The saved data, and the change that she is making to it.
pub data School { db: State, tx: Tx }

spec fn School.looks_like(self, other: School) -> Bool {
  identical(@tx, other.tx) and look_alike(@tx.user_id, @db, other.db)
}

// She does learn which board is next for her, or that there's none.
pub fn signing_out_tells_only_the_board(edit one: School, edit other: School) -> ProofOnly<Bool>
    fails nothing {
  proved require one.looks_like(other)
  proved require every number: Int {
    meaning.is_next_for(one.db, one.tx.user_id, number)
      == meaning.is_next_for(other.db, one.tx.user_id, number)
  }

  claim result

  prove meaning.has_board(one.db, one.tx.user_id) == meaning.has_board(other.db, one.tx.user_id)
  if (access.acting_apprentice(one.tx) catch _ { none }) is some(her) {
    (next, other_next) = (her.next_board(one.db), her.next_board(other.db))
    prove next == other_next
  }

  first = outcome(() => bench.sign_out(edit one.db, edit one.tx))
  second = outcome(() => bench.sign_out(edit other.db, edit other.tx))
  proof_only(identical(first, second) and one.looks_like(other))
}

// Nor does which board is next for her depend on who has the boards that are out.
pub proof fn her_next_board_tells_no_holder(id: Str, one: State, other: State, number: Int) {
  require identical(other, State { ..one, loans: other.loans })
  require every out: Int {
    (one.loans.row(out) is none) == (other.loans.row(out) is none)
  }

  claim meaning.is_next_for(one, id, number) == meaning.is_next_for(other, id, number)

  prove every board: Int {
    meaning.is_flagged(one, board) == meaning.is_flagged(other, board)
  }

  prove every kind: FaultKind {
    meaning.has_met(one, id, kind) == meaning.has_met(other, id, kind)
  }

  prove every board: Int {
    meaning.suits(one, id, board) == meaning.suits(other, id, board)
  }
}

// Nor on what has been dismissed.
pub proof fn her_next_board_tells_no_dismissal(id: Str, one: State, other: State, number: Int) {
  require identical(other, State { ..one, dismissals: other.dismissals })
  claim meaning.is_next_for(one, id, number) == meaning.is_next_for(other, id, number)

  prove every board: Int {
    meaning.is_flagged(one, board) == meaning.is_flagged(other, board)
  }

  prove every kind: FaultKind {
    meaning.has_met(one, id, kind) == meaning.has_met(other, id, kind)
  }

  prove every board: Int {
    meaning.suits(one, id, board) == meaning.suits(other, id, board)
  }
}

// Nor does the score that she gets when she hands in.
pub proof fn her_score_tells_no_dismissal(
  id: Str,
  one: State,
  other: State,
  number: Int,
  ticks: [Tick],
  score: Score,
) {
  require identical(other, State { ..one, dismissals: other.dismissals })
  claim meaning.is_her_score(one, id, number, ticks, score)
    == meaning.is_her_score(other, id, number, ticks, score)

  prove every kind: FaultKind {
    meaning.has_met(one, id, kind) == meaning.has_met(other, id, kind)
  }

  prove every kind: FaultKind {
    meaning.has_passed(one, id, kind) == meaning.has_passed(other, id, kind)
  }

  prove FaultKind.all.filter(kind => meaning.has_met(one, id, kind))
    == FaultKind.all.filter(kind => meaning.has_met(other, id, kind))
  prove FaultKind.all.filter(kind => meaning.has_passed(one, id, kind))
    == FaultKind.all.filter(kind => meaning.has_passed(other, id, kind))
}

pub fn ticking_tells_nothing(
  edit one: School,
  edit other: School,
  loan_id: Text,
  place: Place,
  is_ticked: Bool,
) -> ProofOnly<Bool> fails nothing {
  proved require one.looks_like(other)
  claim result

  first = outcome(() => bench.tick(edit one.db, edit one.tx, loan_id, place, is_ticked))
  second = outcome(() => bench.tick(edit other.db, edit other.tx, loan_id, place, is_ticked))
  proof_only(identical(first, second) and one.looks_like(other))
}

pub fn naming_tells_nothing(
  edit one: School,
  edit other: School,
  loan_id: Text,
  place: Place,
  kind: FaultKind?,
) -> ProofOnly<Bool> fails nothing {
  proved require one.looks_like(other)
  claim result

  first = outcome(() => bench.name_fault(edit one.db, edit one.tx, loan_id, place, kind))
  second = outcome(() => bench.name_fault(edit other.db, edit other.tx, loan_id, place, kind))
  proof_only(identical(first, second) and one.looks_like(other))
}

pub fn putting_back_tells_nothing(
  edit one: School,
  edit other: School,
  loan_id: Text,
) -> ProofOnly<Bool> fails nothing {
  proved require one.looks_like(other)
  claim result

  first = outcome(() => bench.put_back(edit one.db, edit one.tx, loan_id))
  second = outcome(() => bench.put_back(edit other.db, edit other.tx, loan_id))
  proof_only(identical(first, second) and one.looks_like(other))
}

// Only her new result may differ afterward, and `State.rules` says what that holds.
pub fn handing_in_tells_nothing(
  edit one: School,
  edit other: School,
  seen: Seen<Sheet>,
  note: Note,
) -> ProofOnly<Bool> fails nothing {
  proved require one.looks_like(other)
  claim result

  first = outcome(() => bench.hand_in(edit one.db, edit one.tx, seen, note))
  second = outcome(() => bench.hand_in(edit other.db, edit other.tx, seen, note))
  proof_only(
    identical(first, second) and look_alike_but_for_results(one.tx.user_id, one.db, other.db)
  )
}
