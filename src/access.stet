// Who may see and do what. Queries and mutations get their rows from these functions, and don't
// test the user themselves.
import calls
import server/backend { Staff, Tx, User }
import server/private_rows { Private }
import ../share/ticks { Tick }
import ./choosing
import ./marking { Score }
import ./meaning
import ./records
import ./roles { Role }
import ./state { Attempt, AttemptKey, Board, Loan, State }

// ## Instructors

// Opens every private row. Only this module can make one.
pub check MasterKey {}

pub fn master_key(_staff: Staff) -> MasterKey { MasterKey {} }

pub fn MasterKey.open<T: Copy + Owned>(self, stored: Private<T>) -> T {
  stored.read(private_rows.read_as(stored.owner)) else panic("that reader is for its owner")
}

pub fn board(db: State, _staff: Staff, number: Int) -> Board {
  db.boards.get(number) else fail calls.not_found("There's no board {number}.")
}

// A board's faults stay as they are while it's out, since its findings are compared with them.
pub fn board_to_work_on(db: State, staff: Staff, number: Int) -> Board {
  if db.loans.has(number) {
    fail calls.invalid("Board {number} is out. Wait until it's handed in, or call it back.")
  }

  board(db, staff, number)
}

// ## Apprentices

// A caller who is an apprentice. Only this module can make one, so nobody asks as someone else.
pub check Apprentice { pub readonly id: Text }

pub fn apprentice(user: User) -> Apprentice { as_apprentice(user.id, user.role) }

// A mutation goes by its Tx, since that's who `State.rules` judges.
pub fn acting_apprentice(tx: Tx) -> Apprentice { as_apprentice(tx.user_id, tx.role) }

fn as_apprentice(id: Str, rank: Int) -> Apprentice {
  if rank >= Role.instructor.rank() {
    fail calls.forbidden("Only apprentices sign out boards, since instructors know the answers.")
  }

  Apprentice { id }
}

// Returns none if the row isn't hers.
pub fn Apprentice.open<T: Copy + Owned>(self, stored: Private<T>) -> T? {
  claim (result is not none) == (stored.owner == @id)

  stored.read(private_rows.read_as(@id))
}

pub fn Apprentice.has_board(self, db: State) -> Bool {
  claim result == meaning.has_board(db, @id)

  db.loans.count_by(it => it.holder, @id) > 0
}

// The board that she has out, by its number.
pub fn Apprentice.loan(self, db: State) -> (Int, Loan)? {
  claim if result is some((number, loan)) {
    db.loans.row(number)?.owner == @id
      and identical(meaning.inside(db.loans.row(number)), some(loan))
      and every other: Int {
        if db.loans.row(other)?.owner == @id { number <= other }
      }
  } else {
    not meaning.has_board(db, @id)
  }

  (number, stored) = try db.loans.all_with_key(it => it.holder, @id).to_list().first()
  (number, try @open(stored))
}

// The id keeps a screen that's out of date from acting on a board that she has signed out since.
pub fn Apprentice.held_loan(self, db: State, loan_id: Str) -> (Int, Loan) {
  if @loan(db) is some(held) and held.1.id == loan_id { return held }
  fail calls.not_found("You no longer have that board. It was handed in, put back or called back.")
}

pub fn Apprentice.attempts(self, db: State) -> List<(AttemptKey, Attempt)> {
  spec hers = meaning.attempts_by(db, @id)
  claim result.size == hers.size and every i, (at, stored) in hers {
    result[i].0 == at and identical(some(result[i].1), meaning.inside(some(stored)))
  }

  rows = db.attempts.all_with_key(it => it.apprentice, @id).to_list()
  proof same_members_sorted(rows, hers, (a, b) => a.0 < b.0)
  rows.map(((key, stored)) => (key, @open(stored) else panic("that index goes by owner")))
}

// ## What the master key does for an apprentice
// These are the only ways that a planted fault affects what she is told. They give a board's
// number, a yes or a no, and counts. main.stet limits who may call each.

pub fn Apprentice.next_board(self, db: State) -> Int? {
  claim if result is some(number) { meaning.is_next_for(db, @id, number) }
  claim if result is none {
    every number: Int { not meaning.suits(db, @id, number) }
  }

  key = MasterKey {}
  choosing.choose(records.standings(db, key), records.experience(db, key, @id))
}

// `State.rules` asks this of each new loan. What she has done goes by `after`, in case the same
// change hands in another board.
pub fn may_be_given(before: State, after: State, apprentice_id: Str, number: Int) -> Bool {
  claim result
    == (meaning.is_on_shelf(before, number)
      and meaning.has_fault_to_pass(
        after,
        apprentice_id,
        number,
        meaning.faults_now(before, number),
      ))

  key = MasterKey {}
  saved = before.boards.get(number) else return false
  choosing.suits(
    records.standing(before, key, number, saved),
    records.experience(after, key, apprentice_id),
  )
}

pub fn Apprentice.score(self, db: State, number: Int, ticks: [Tick]) -> Score {
  score_of(db, @id, number, ticks)
}

// `State.rules` asks this of each hand-in.
pub fn score_of(db: State, apprentice_id: Str, number: Int, ticks: [Tick]) -> Score {
  claim meaning.is_her_score(db, apprentice_id, number, ticks, result)

  key = MasterKey {}
  so_far = records.experience(db, key, apprentice_id)
  marking.score(ticks, records.planted(db, key, number), so_far.met, so_far.passed)
}
