// Who may see and do what. Queries and mutations get their rows from these functions, and don't
// test the user themselves.
import calls
import server/backend { Staff }
import server/private_rows { Private }
import ./state { Board, State }

// Opens every private row. Only this module can make one.
pub check MasterKey {}

pub fn master_key(_staff: Staff) -> MasterKey { MasterKey {} }

pub fn MasterKey.open<T: Copy + Owned>(self, stored: Private<T>) -> T {
  stored.read(private_rows.read_as(stored.owner)) else panic("that reader is for its owner")
}

pub fn board(db: State, _staff: Staff, number: Int) -> Board {
  db.boards.get(number) else fail calls.not_found("There's no board {number}.")
}
