// What the words in the rules mean, in terms of the saved rows. The claims hold the server to
// these. None of this runs, and it calls none of the code that it judges.
import server/private_rows { Private }
import ../share/circuits { Place }
import ../share/faults { Fault, FaultKind }
import ./state { Attempt, AttemptKey, State }

pub spec fn inside<T>(row: Private<T>?) -> T? {
  stored = try row
  stored.read(private_rows.read_as(stored.owner))
}

// ## Planted faults

pub spec fn last_planting(db: State, number: Int) -> Int { db.plantings.count_in(:under(number)) }

pub spec fn last_repair(db: State, number: Int) -> Int { db.repairs.count_in(:under(number)) }

pub spec fn faults_in(db: State, number: Int, planting: Int) -> [Fault] {
  inside(db.plantings.row((number, planting)))?.faults else []
}

pub spec fn faults_now(db: State, number: Int) -> [Fault] {
  faults_in(db, number, last_planting(db, number))
}

// ## The flag

pub spec fn is_since_repair(db: State, at: AttemptKey, number: Int) -> Bool {
  at.0 == number and at.1 == last_repair(db, number)
}

// These findings were handed in since the board's last repair, and tick a place where nothing was
// planted at the time.
pub spec fn is_report(db: State, at: AttemptKey, number: Int, place: Place) -> Bool {
  is_since_repair(db, at, number)
    and inside(db.attempts.row(at)) is some(attempt)
    and attempt.ticks.has(place)
    and every fault in faults_in(db, number, attempt.planting) { fault.place != place }
}

pub spec fn is_worn(db: State, number: Int, place: Place) -> Bool {
  any first: AttemptKey {
    any second: AttemptKey {
      is_report(db, first, number, place)
        and is_report(db, second, number, place)
        and db.attempts.row(first)?.owner != db.attempts.row(second)?.owner
    }
  }
}

pub spec fn is_flagged(db: State, number: Int) -> Bool {
  any place: Place { is_worn(db, number, place) }
}
