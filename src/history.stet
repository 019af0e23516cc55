// All that has happened to a board, for instructors.
import time
import server/backend { Staff }
import ../share/circuits { Circuit, Place }
import ../share/faults { Fault, FaultKind }
import ../share/ticks { Tick, kind_at }
import ./access
import ./marking { Findings, compare, is_named }
import ./records
import ./state { Remedy, State }

// A planted fault whose place she ticked, and the kind that she chose for it.
pub data FoundFault { fault: Fault, chosen: FaultKind?, is_named_right: Bool }

// An apprentice's findings beside the answers.
pub data MarkedFindings {
  key id: Text,
  number: Int,
  circuit: Circuit,
  handed_in: Moment,
  time_taken: time.Milliseconds,
  note: Text,
  found: List<FoundFault>,
  missed: List<Fault>,
  unplanted: List<Tick>,
}

pub fn marked(db: State, findings: Findings) -> MarkedFindings {
  Findings { ticks, planted, .. } = findings
  comparison = compare(ticks, planted)
  MarkedFindings {
    id: findings.id,
    number: findings.number,
    circuit: db.used_board(findings.number).circuit,
    handed_in: findings.handed_in,
    time_taken: findings.handed_in - findings.signed_out,
    note: findings.note,
    found: planted.filter(fault => comparison.found.has(fault.place)).map(fault => FoundFault {
      fault,
      chosen: kind_at(ticks, fault.place),
      is_named_right: is_named(ticks, fault),
    }),
    missed: planted.filter(fault => comparison.missed.has(fault.place)),
    unplanted: comparison.unplanted.map(place => Tick { place, kind: kind_at(ticks, place) }),
  }
}

pub data RepairDone { remedy: Remedy, worn: List<Place>, note: Text }
pub data DismissalDone { place: Place, report_count: Int, note: Text }

pub type Event =
  | planted(List<Fault>)
  | handed_in(MarkedFindings)
  | dismissed(DismissalDone)
  | repaired(RepairDone)

pub data Entry { at: Moment, by: Text, event: Event }

// `older` is how many entries were left out.
pub data History { entries: List<Entry>, older: Int }

// Gives up to `limit` entries, with the newest first.
export query of_board(staff: Staff, db: State, number: Int, limit: Size) -> History {
  _ = access.board(db, staff, number)
  key = access.master_key(staff)
  hand_ins = records.findings_on(db, key, number).map(it => Entry {
    at: it.handed_in,
    by: db.name_of(it.apprentice_id),
    event: :handed_in(marked(db, it)),
  })

  dismissals = records.dismissals_of(db, key, number).map(it => Entry {
    at: it.at,
    by: db.name_of(it.instructor_id),
    event: :dismissed(DismissalDone {
      place: it.place,
      report_count: it.report_ids.size,
      note: it.note,
    }),
  })

  repairs = records.repairs_of(db, key, number).map(it => Entry {
    at: it.at,
    by: db.name_of(it.instructor_id),
    event: :repaired(RepairDone { remedy: it.remedy, worn: it.worn, note: it.note }),
  })

  plantings = records.plantings_of(db, key, number)
    .map(it => Entry { at: it.at, by: db.name_of(it.instructor_id), event: :planted(it.faults) })

  // A reset saves a repair and an empty planting at one instant, and the sort keeps that order.
  entries = (hand_ins + dismissals + repairs + plantings).sorted_by(entry => entry.at).reversed()
  count = min(limit, entries.size)
  History { entries: entries[..count], older: entries.size - count }
}
