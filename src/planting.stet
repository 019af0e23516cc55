// Recording the faults that an instructor has planted.
import calls { Edit }
import server/backend { Staff, Tx }
import ../share/circuits { Place }
import ../share/faults { Faults, in_place_order }
import ./access
import ./meaning
import ./records
import ./state { AttemptKey, State }

// Replaces all of a board's faults at once, so that nobody is given a half-recorded board.
export mutation plant(
  staff: Staff,
  edit db: State,
  edit tx: Tx,
  number: Int,
  change: Edit<Faults>,
) -> Faults {
  // The board now has the faults that she typed.
  claim if succeeds { meaning.faults_now(db, number) == result }
  claim every saved: Faults {
    if succeeds
        and saved == meaning.faults_now(old db, number)
        and change.over(saved) returns typed {
      is_permutation(result, typed)
    }
  }

  // Planting neither makes a report nor clears one, on any board.
  claim if meaning.is_in_order(old db) {
    every at: AttemptKey {
      every place: Place {
        meaning.is_report(db, at, at.0, place) == meaning.is_report(old db, at, at.0, place)
      }
    }
  }

  _ = access.board_to_work_on(db, staff, number)
  saved = records.planted(db, access.master_key(staff), number)
  faults = in_place_order(change.over(saved))
  if faults != saved { db.add_planting(tx, number, faults) }
  faults
}
