// The boards that apprentices have found real faults in, and what instructors do about them.
import calls { Seen }
import server/backend { Staff, Tx }
import ../share/circuits { Circuit, Place, places }
import ../share/faults { FaultKind, Note }
import ../share/ticks { kind_at }
import ./access
import ./marking { Findings }
import ./meaning
import ./records
import ./state { AttemptKey, Remedy, State }
import ./wear

pub data Report {
  key id: Text,
  apprentice: Text,
  at: Moment,
  kind: FaultKind?,
  note: Text,
  is_dismissed: Bool,
}

// A place that has been reported while nothing was planted there. It's worn once two different
// apprentices agree, and then it has its dismissed reports too, since they count.
pub data SuspectPlace { key place: Place, is_worn: Bool, reports: List<Report> }

// What an instructor goes by when she records a repair. The counts keep her from clearing a later
// round of reports, or resetting faults that she hasn't seen.
pub data Condition {
  key number: Int,
  circuit: Circuit,
  location: Text,
  suspects: List<SuspectPlace>,
  is_flagged: Bool,
  has_dismissed_reports: Bool,
  planting_count: Int,
  repair_count: Int,
}

// What a dismissal sends of a suspect place. It has just the reports' ids, so neither a corrected
// name nor a report of another place stops her.
pub data ReportsToDismiss { number: Int, place: Place, report_ids: List<Text> }

export query condition(staff: Staff, db: State, number: Int) -> Condition {
  claim succeeds == db.boards.has(number)
  claim if succeeds { result.number == number and shows_the_wear(db, result) }
  claim if succeeds { shows_the_reports(db, result) }

  board = access.board(db, staff, number)
  since_repair = records.findings_since_repair(db, access.master_key(staff), number)
  worn = wear.worn_places(since_repair)
  dismissed = records.dismissed_reports(db, access.master_key(staff), number)
  suspects =
    places.map(place => suspect_at(db, number, since_repair, dismissed, place, worn.has(place)))

  prove every place: Place { suspects[place - 1].place == place }
  prove every place in worn {
    suspects[place - 1].is_worn and not suspects[place - 1].reports.is_empty()
  }

  Condition {
    number,
    circuit: board.circuit,
    location: board.location,
    suspects: suspects.filter(it => not it.reports.is_empty()),
    is_flagged: not worn.is_empty(),
    has_dismissed_reports: dismissed.size > 0,
    planting_count: db.planting_count(number),
    repair_count: db.repair_count(number),
  }
}

fn suspect_at(
  db: State,
  number: Int,
  since_repair: [Findings],
  dismissed: Set<(Text, Place)>,
  place: Place,
  is_worn: Bool,
) -> SuspectPlace {
  proved require records.are_all_since_repair(db, number, since_repair)
  proved require is_worn == meaning.is_worn(db, number, place)
  proved require every id: Text {
    dismissed.has((id, place)) == meaning.is_dismissed(db, number, id, place)
  }

  claim result.place == place and result.is_worn == is_worn
  claim has_the_listed_reports(db, number, result)
  claim if is_worn { not result.reports.is_empty() }

  listed =
    wear.reports_of(since_repair, place).filter(it => is_worn or not dismissed.has((it.id, place)))
  reports = listed.map(it => Report {
    id: it.id,
    apprentice: db.name_of(it.apprentice_id),
    at: it.handed_in,
    kind: kind_at(it.ticks, place),
    note: it.note,
    is_dismissed: dismissed.has((it.id, place)),
  })

  SuspectPlace { place, is_worn, reports }
}

// Every board that's flagged, or has a report that hasn't been dismissed.
export query reported(staff: Staff, db: State) -> List<Condition> {
  // A board is listed for repair exactly when it's flagged.
  claim succeeds
    and every listed in result { db.boards.has(listed.number) and shows_the_wear(db, listed) }
  claim succeeds and every number: Int {
    if db.boards.has(number) and meaning.is_flagged(db, number) {
      any listed in result { listed.number == number and listed.is_flagged }
    }
  }

  // The others are those with a report that hasn't been dismissed.
  claim succeeds
    and every listed in result { listed.suspects.size > 0 and shows_the_reports(db, listed) }
  claim succeeds and every at: AttemptKey {
    every place: Place {
      if db.boards.has(at.0) and meaning.is_listed(db, at, at.0, place) {
        any listed in result { listed.number == at.0 }
      }
    }
  }

  conditions = db.boards.all().keys().map(number => condition(staff, db, number))
  conditions.filter(it => not it.suspects.is_empty())
}

export mutation record(
  staff: Staff,
  edit db: State,
  edit tx: Tx,
  seen: Seen<Condition>,
  remedy: Remedy,
  note: Note,
) {
  claim if succeeds {
    any nth: Int {
      nth == meaning.last_repair(db, seen.value.number)
        and meaning.inside(db.repairs.row((seen.value.number, nth)))?.remedy == remedy
    }
  }

  // Either remedy clears the flag, and every report that could go toward another.
  claim if succeeds and meaning.is_in_order(old db) {
    every at: AttemptKey {
      every place: Place { not meaning.is_report(db, at, seen.value.number, place) }
    }
  }

  number = seen.value.number
  _ = access.board_to_work_on(db, staff, number)
  current = condition(staff, db, number)
  seen.check_unchanged(
    current,
    "Board {number} has been repaired, changed or reported since you looked. Check it again first.",
  )

  worn = current.suspects.filter(it => it.is_worn).map(it => it.place)
  db.add_repair(tx, number, remedy, worn, note)
  has_faults = not records.planted(db, access.master_key(staff), number).is_empty()
  if remedy is :reset and has_faults { db.add_planting(tx, number, []) }
  prove identical(db.attempts, old db.attempts)
  prove meaning.last_repair(db, number) == meaning.last_repair(old db, number) + 1
}

// Takes a place off the list of those that are waiting for a second opinion.
export mutation dismiss(
  staff: Staff,
  edit db: State,
  edit tx: Tx,
  seen: Seen<ReportsToDismiss>,
  note: Note,
) {
  // It dismisses the reports of that place on that board, and nothing else.
  claim if succeeds {
    every at: AttemptKey {
      every other: Place {
        if meaning.is_report(old db, at, at.0, other) {
          meaning.is_dismissed(db, at.0, at.2, other)
            == (meaning.is_dismissed(old db, at.0, at.2, other)
              or (at.0 == seen.value.number and other == seen.value.place))
        }
      }
    }
  }

  // No report leaves the lists unless she saw it.
  claim every at: AttemptKey {
    every other: Place {
      if meaning.is_listed(old db, at, at.0, other) and not meaning.is_listed(db, at, at.0, other) {
        seen.value.report_ids.has(at.2)
      }
    }
  }

  // It can't take a board off the repair list, and changes no findings, plantings, repairs or
  // loans.
  claim if succeeds { not meaning.is_flagged(old db, seen.value.number) }
  claim identical(db, State { ..old db, dismissals: db.dismissals })

  ReportsToDismiss { number, place, .. } = seen.value
  current = condition(staff, db, number)
  if current.is_flagged {
    fail calls.invalid("Board {number} has been listed for repair since you looked. Look again.")
  }

  changed =
    "The reports of place {place} have changed or been dismissed since you looked. Look again."
  suspect = current.suspects.first_where(it => it.place == place) else fail calls.invalid(changed)
  report_ids = suspect.reports.map(it => it.id)
  seen.check_unchanged(ReportsToDismiss { number, place, report_ids }, changed)
  db.add_dismissal(tx, number, place, report_ids, note)
}

spec fn shows_the_wear(db: State, shown: Condition) -> Bool {
  shown.is_flagged == meaning.is_flagged(db, shown.number) and every place: Place {
    meaning.is_worn(db, shown.number, place)
      == any suspect in shown.suspects { suspect.place == place and suspect.is_worn }
  }
}

// A place is shown exactly when it has a report to list.
spec fn shows_the_reports(db: State, shown: Condition) -> Bool {
  (every suspect in shown.suspects {
    suspect.reports.size > 0 and has_the_listed_reports(db, shown.number, suspect)
  })
    and every at: AttemptKey {
      every place: Place {
        if meaning.is_listed(db, at, shown.number, place) {
          any suspect in shown.suspects { suspect.place == place }
        }
      }
    }
}

spec fn has_the_listed_reports(db: State, number: Int, suspect: SuspectPlace) -> Bool {
  (every report in suspect.reports {
    any at: AttemptKey {
      at.2 == report.id and meaning.is_listed(db, at, number, suspect.place)
    }
  })
    and every at: AttemptKey {
      if meaning.is_listed(db, at, number, suspect.place) {
        any report in suspect.reports { report.id == at.2 }
      }
    }
}
