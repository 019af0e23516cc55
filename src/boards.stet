// The register of boards, which only instructors may see or change.
import calls { Edit }
import server/backend { Staff }
import ../share/circuits { Circuit }
import ../share/faults { Faults }
import ./access
import ./records
import ./state { Board, BoardNumber, Location, State }

pub data BoardSummary { key number: Int, circuit: Circuit, location: Text }

export query list(_staff: Staff, db: State) -> List<BoardSummary> {
  db.boards.all().to_list().map(((number, board)) => BoardSummary {
    number,
    circuit: board.circuit,
    location: board.location,
  })
}

pub data BoardDetails {
  number: Int,
  circuit: Circuit,
  location: Location,
  is_set_aside: Bool,
  faults: Faults,
  may_remove: Bool,
}

export query details(staff: Staff, db: State, number: Int) -> BoardDetails {
  Board { circuit, location, is_set_aside } = access.board(db, staff, number)
  BoardDetails {
    number,
    circuit,
    location,
    is_set_aside,
    faults: records.planted(db, access.master_key(staff), number),
    may_remove: not db.has_history(number),
  }
}

export mutation add(
  _staff: Staff,
  edit db: State,
  number: BoardNumber,
  circuit: Circuit,
  location: Location,
) {
  if db.boards.has(number) {
    fail calls.invalid("There's already a board {number}.", field: "number")
  }

  db.boards.insert(number, Board { circuit, location })
}

export mutation move(staff: Staff, edit db: State, number: Int, to: Edit<Location>) -> Location {
  board = access.board(db, staff, number)
  location = to.over(board.location)
  db.boards.put(number, Board { ..board, location })
  location
}

export mutation set_aside(staff: Staff, edit db: State, number: Int, is_set_aside: Bool) {
  db.boards.put(number, Board { ..access.board(db, staff, number), is_set_aside })
}

// This is for a board that was added by mistake.
export mutation remove(staff: Staff, edit db: State, number: Int) {
  _ = access.board(db, staff, number)
  if db.has_history(number) {
    fail calls.invalid(
      "Board {number} has a history, so it can't be removed. Set it aside instead."
    )
  }

  db.boards.remove(number)
}
