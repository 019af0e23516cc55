// Recording the faults that an instructor has planted.
import calls { Edit }
import server/backend { Staff, Tx }
import ../share/faults { Faults }
import ./access
import ./records
import ./state { State }

// Replaces all of a board's faults at once, so that nobody is given a half-recorded board.
export mutation plant(
  staff: Staff,
  edit db: State,
  edit tx: Tx,
  number: Int,
  change: Edit<Faults>,
) -> Faults {
  _ = access.board_to_work_on(db, staff, number)
  saved = records.planted(db, access.master_key(staff), number)
  faults: Faults = change.over(saved).sorted_by(fault => fault.place)
  if faults != saved { db.add_planting(tx, number, faults) }
  faults
}
