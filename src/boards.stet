// The register of boards, which only instructors may see or change.
import calls
import server/backend { Staff }
import ../share/circuits { Circuit }
import ./state { Board, BoardNumber, Location, State }

pub data BoardSummary { key number: Int, circuit: Circuit, location: Text }

export query list(_staff: Staff, db: State) -> List<BoardSummary> {
  db.boards.all().to_list().map(((number, board)) => BoardSummary {
    number,
    circuit: board.circuit,
    location: board.location,
  })
}

export mutation add(
  _staff: Staff,
  edit db: State,
  number: BoardNumber,
  circuit: Circuit,
  location: Location,
) {
  if db.boards.has(number) {
    fail calls.invalid("There's already a board {number}.", field: "number")
  }

  db.boards.insert(number, Board { circuit, location })
}
