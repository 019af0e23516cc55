// The boards that apprentices have found real faults in, and what instructors do about them.
import calls { Seen }
import server/backend { Staff, Tx }
import ../share/circuits { Circuit, Place, places }
import ../share/faults { Note }
import ./access
import ./account
import ./records
import ./state { Remedy, State }
import ./wear

pub data Report { key id: Text, apprentice: Text, at: Moment, note: Text }

// A place that has been reported while nothing was planted there. It's worn once two different
// apprentices agree.
pub data Suspect { key place: Place, is_worn: Bool, reports: List<Report> }

// What an instructor goes by when she records a repair. The counts keep her from clearing a later
// round of reports, or resetting faults that she hasn't seen.
pub data Condition {
  key number: Int,
  circuit: Circuit,
  location: Text,
  suspects: List<Suspect>,
  is_flagged: Bool,
  planting_count: Int,
  repair_count: Int,
}

export query condition(staff: Staff, db: State, number: Int) -> Condition {
  board = access.board(db, staff, number)
  since_repair = records.findings_since_repair(db, access.master_key(staff), number)
  worn = wear.worn_places(since_repair)
  suspects = places.map(place => Suspect {
    place,
    is_worn: worn.has(place),
    reports: wear.reports_of(since_repair, place).map(it => Report {
      id: it.id,
      apprentice: account.name_of(db, it.apprentice_id),
      at: it.handed_in,
      note: it.note,
    }),
  })

  Condition {
    number,
    circuit: board.circuit,
    location: board.location,
    suspects: suspects.filter(it => not it.reports.is_empty()),
    is_flagged: not worn.is_empty(),
    planting_count: db.planting_count(number),
    repair_count: db.repair_count(number),
  }
}

// Every board that has a report, whether or not that's enough to flag it.
export query reported(staff: Staff, db: State) -> List<Condition> {
  conditions = db.boards.all().keys().map(number => condition(staff, db, number))
  conditions.filter(it => not it.suspects.is_empty())
}

export mutation record(
  staff: Staff,
  edit db: State,
  edit tx: Tx,
  seen: Seen<Condition>,
  remedy: Remedy,
  note: Note,
) {
  number = seen.value.number
  _ = access.board_to_work_on(db, staff, number)
  current = condition(staff, db, number)
  seen.check_unchanged(
    current,
    "Board {number} has been repaired, changed or reported since you looked. Check it again first.",
  )

  worn = current.suspects.filter(it => it.is_worn).map(it => it.place)
  db.add_repair(tx, number, remedy, worn, note)
  has_faults = not records.planted(db, access.master_key(staff), number).is_empty()
  if remedy is :reset and has_faults { db.add_planting(tx, number, []) }
}
