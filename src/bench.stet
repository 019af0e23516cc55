// An apprentice signs out a board, ticks its places, names their faults, and hands it in.
import calls { Seen }
import server/backend { Tx, User }
import server/private_rows { Private }
import ../share/circuits { Circuit, Place }
import ../share/faults { FaultKind, Note }
import ../share/ticks { Tick, is_ticked_at, with_kind, with_tick }
import ./access
import ./meaning
import ./roles { Role }
import ./state { Attempt, AttemptKey, Loan, State }

// What she has ticked and named on one loan. Handing in sends it back, so that what's marked is
// what she saw.
pub data Sheet { loan_id: Text, ticks: List<Tick> }

pub data OpenBoard { number: Int, circuit: Circuit, location: Text, since: Moment, sheet: Sheet }

export query current(user: User, db: State) -> OpenBoard? {
  claim never uses access.MasterKey.open

  (number, loan) = try access.apprentice(user).loan(db)
  board = db.used_board(number)
  OpenBoard {
    number,
    circuit: board.circuit,
    location: board.location,
    since: loan.since,
    sheet: Sheet { loan_id: loan.id, ticks: loan.ticks },
  }
}

export mutation sign_out(edit db: State, edit tx: Tx) {
  // An apprentice with no board is given one whenever one suits her, and it's the next for her.
  spec may_ask =
    old tx.role < Role.instructor.rank() and not meaning.has_board(old db, old tx.user_id)
  claim succeeds == (may_ask and any number: Int { meaning.suits(old db, old tx.user_id, number) })
  claim if succeeds {
    any number: Int {
      meaning.is_next_for(old db, old tx.user_id, number)
        and db.loans.differs_only_at(old db.loans, number)
        and db.loans.row(number)?.owner == old tx.user_id
    }
  }

  apprentice = access.acting_apprentice(tx)
  if apprentice.has_board(db) {
    fail calls.invalid("You already have a board. Hand it in or put it back first.")
  }

  // The words are the same whatever the reason, so that they say nothing about any one board.
  number = apprentice.next_board(db) else fail calls.invalid(
    "No board on the shelf suits you just now. Try again when one comes back, or ask an instructor to plant more."
  )

  db.loans.insert(number, Private(apprentice.id, Loan { id: tx.new_id(), since: tx.now }))
}

export mutation tick(edit db: State, edit tx: Tx, loan_id: Text, place: Place, is_ticked: Bool) {
  // It changes that one tick on her own loan. A new tick is "Not sure", and unticking drops the
  // kind.
  claim if succeeds {
    any number: Int {
      db.loans.differs_only_at(old db.loans, number)
        and meaning.inside((old db).loans.row(number)) is some(was)
        and meaning.inside(db.loans.row(number)) is some(loan)
        and was.id == loan_id
        and every other: Tick {
          loan.ticks.has(other)
            == if other.place != place {
              was.ticks.has(other)
            } else if is_ticked_at(was.ticks, place) {
              is_ticked and was.ticks.has(other)
            } else {
              is_ticked and other.kind is none
            }
        }
    }
  }

  apprentice = access.acting_apprentice(tx)
  (number, loan) = apprentice.held_loan(db, loan_id)
  ticks = with_tick(loan.ticks, place, is_ticked)
  db.loans.put(number, Private(apprentice.id, Loan { ..loan, ticks }))
}

// Chooses the kind of fault at a place that she has ticked, or with none goes back to "Not sure".
export mutation name_fault(
  edit db: State,
  edit tx: Tx,
  loan_id: Text,
  place: Place,
  kind: FaultKind?,
) {
  // That place then has just that kind, and no other tick changes.
  claim if succeeds {
    any number: Int {
      db.loans.differs_only_at(old db.loans, number)
        and meaning.inside((old db).loans.row(number)) is some(was)
        and meaning.inside(db.loans.row(number)) is some(loan)
        and was.id == loan_id
        and is_ticked_at(was.ticks, place)
        and every other: Tick {
          loan.ticks.has(other)
            == if other.place == place { other.kind == kind } else { was.ticks.has(other) }
        }
    }
  }

  apprentice = access.acting_apprentice(tx)
  (number, loan) = apprentice.held_loan(db, loan_id)
  if not is_ticked_at(loan.ticks, place) {
    fail calls.invalid("Place {place} isn't ticked. Tick it, and then choose its kind.")
  }

  ticks = with_kind(loan.ticks, place, kind)
  db.loans.put(number, Private(apprentice.id, Loan { ..loan, ticks }))
}

// Gives the board back with no findings, as at the end of a lesson.
export mutation put_back(edit db: State, edit tx: Tx, loan_id: Text) {
  (number, _) = access.acting_apprentice(tx).held_loan(db, loan_id)
  db.loans.remove(number)
}

export mutation hand_in(edit db: State, edit tx: Tx, seen: Seen<Sheet>, note: Note) {
  // What's saved is the sheet that she saw, with its score.
  claim if succeeds {
    any at: AttemptKey {
      (old db).attempts.row(at) is none
        and meaning.inside(db.attempts.row(at)) is some(saved)
        and at.2 == seen.value.loan_id
        and saved.ticks == seen.value.ticks
        and saved.note == note
        and db.attempts.differs_only_at(old db.attempts, at)
        and db.attempts.row(at)?.owner == old tx.user_id
        and meaning.is_her_score(old db, old tx.user_id, at.0, saved.ticks, saved.score)
    }
  }

  // The proofs of `State.rules` need this said here.
  claim if meaning.is_in_order(old db) { meaning.is_in_order(db) }

  apprentice = access.acting_apprentice(tx)
  (number, loan) = apprentice.held_loan(db, seen.value.loan_id)
  seen.check_unchanged(
    Sheet { loan_id: loan.id, ticks: loan.ticks },
    "Your ticks have changed since you looked. Check them, and hand in again.",
  )

  attempt = Attempt {
    planting: db.planting_count(number),
    signed_out: loan.since,
    handed_in: tx.now,
    ticks: loan.ticks,
    note,
    score: apprentice.score(db, number, loan.ticks),
  }

  db.attempts.insert((number, db.repair_count(number), loan.id), Private(apprentice.id, attempt))
  db.loans.remove(number)
}
