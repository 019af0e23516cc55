// The register of boards, which only instructors may see or change.
import calls { Edit }
import server/backend { Staff }
import ../share/circuits { Circuit, Place }
import ../share/faults { Faults }
import ./access { MasterKey }
import ./choosing { Status }
import ./meaning
import ./records
import ./state { Board, BoardNumber, Location, State }

// Who has a board. Calling it back sends the loan's id, so that it can't end a later loan.
pub data Holder { number: Int, loan_id: Text, name: Text, since: Moment }

pub data BoardDetails {
  key number: Int,
  circuit: Circuit,
  location: Location,
  status: Status,
  holder: Holder?,
  faults: Faults,
  worn: List<Place>,
  uses: Int,
  is_set_aside: Bool,
  may_remove: Bool,
}

export query list(staff: Staff, db: State) -> List<BoardDetails> {
  db.boards.all().keys().map(number => details(staff, db, number))
}

export query details(staff: Staff, db: State, number: Int) -> BoardDetails {
  claim if succeeds {
    (result.status is :flagged) == (meaning.is_flagged(db, number) and not db.loans.has(number))
      and every place: Place { result.worn.has(place) == meaning.is_worn(db, number, place) }
  }

  (board, key) = (access.board(db, staff, number), access.master_key(staff))
  standing = records.standing(db, key, number, board)
  BoardDetails {
    number,
    circuit: board.circuit,
    location: board.location,
    status: standing.status,
    holder: holder_of(db, key, number),
    faults: standing.faults,
    worn: standing.worn,
    uses: standing.uses,
    is_set_aside: board.is_set_aside,
    may_remove: not db.has_history(number),
  }
}

fn holder_of(db: State, key: MasterKey, number: Int) -> Holder? {
  stored = try db.loans.get(number)
  loan = key.open(stored)
  Holder { number, loan_id: loan.id, name: db.name_of(stored.owner), since: loan.since }
}

export mutation add(
  _staff: Staff,
  edit db: State,
  number: BoardNumber,
  circuit: Circuit,
  location: Location,
) -> Int {
  if db.boards.has(number) {
    fail calls.invalid("There's already a board {number}.", field: "number")
  }

  db.boards.insert(number, Board { circuit, location })
  number
}

export mutation move(staff: Staff, edit db: State, number: Int, to: Edit<Location>) -> Location {
  board = access.board(db, staff, number)
  location = to.over(board.location)
  db.boards.put(number, Board { ..board, location })
  location
}

export mutation set_aside(staff: Staff, edit db: State, number: Int, is_set_aside: Bool) {
  db.boards.put(number, Board { ..access.board(db, staff, number), is_set_aside })
}

// Ends a loan with no findings, as when an apprentice has gone home and left the board signed out.
export mutation call_back(staff: Staff, edit db: State, number: Int, loan_id: Text) {
  // It's refused only if that loan is already over, and it ends no other.
  claim succeeds == (meaning.inside((old db).loans.row(number))?.id == loan_id)
  claim if succeeds {
    db.loans.row(number) is none and db.loans.differs_only_at(old db.loans, number)
  }

  holder = holder_of(db, access.master_key(staff), number)
    else fail calls.invalid("Board {number} has already come back.")
  if holder.loan_id != loan_id {
    fail calls.invalid("Board {number} has come back and been signed out again.")
  }

  db.loans.remove(number)
}

// This is for a board that was added by mistake.
export mutation remove(staff: Staff, edit db: State, number: Int) {
  _ = access.board(db, staff, number)
  if db.has_history(number) {
    fail calls.invalid(
      "Board {number} has a history, so it can't be removed. Set it aside instead."
    )
  }

  db.boards.remove(number)
}
