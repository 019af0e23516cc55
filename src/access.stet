// Who may see and do what. Queries and mutations get their rows from these functions, and don't
// test the user themselves.
import calls
import server/backend { Staff }
import ./state { Board, State }

pub fn board(db: State, _staff: Staff, number: Int) -> Board {
  db.boards.get(number) else fail calls.not_found("There's no board {number}.")
}
