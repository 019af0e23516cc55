// Recording the faults that an instructor has planted.
import calls { Edit }
import server/backend { Staff, Tx }
import ../share/circuits { Place }
import ../share/faults { Faults }
import ./access
import ./meaning
import ./records
import ./state { AttemptKey, State }

// Replaces all of a board's faults at once, so that nobody is given a half-recorded board.
export mutation plant(
  staff: Staff,
  edit db: State,
  edit tx: Tx,
  number: Int,
  change: Edit<Faults>,
) -> Faults {
  claim if succeeds { meaning.faults_now(db, number) == result }

  // Planting neither makes a report nor clears one, on any board.
  claim if meaning.is_in_order(old db) {
    every at: AttemptKey {
      every place: Place {
        meaning.is_report(db, at, at.0, place) == meaning.is_report(old db, at, at.0, place)
      }
    }
  }

  _ = access.board_to_work_on(db, staff, number)
  saved = records.planted(db, access.master_key(staff), number)
  faults: Faults = change.over(saved).sorted_by(fault => fault.place)
  if faults != saved { db.add_planting(tx, number, faults) }
  faults
}
