// Reads the school's private rows. Each of these takes the master key, so what it returns is never
// for an apprentice's eyes.
part records_proofs

import server/private_rows { Private }
import ../share/circuits { Place }
import ../share/faults { Fault, FaultKind, Faults }
import ./access { MasterKey }
import ./choosing { Experience, Standing, Status }
import ./marking { Findings, has_kind, passes }
import ./meaning
import ./state { Attempt, AttemptKey, Board, Dismissal, DismissalKey, Planting, Repair, State }
import ./wear

// The faults that are in a board now.
pub fn planted(db: State, key: MasterKey, number: Int) -> Faults {
  claim result == meaning.faults_now(db, number)

  planted_in(db, key, number, db.planting_count(number))
}

fn planted_in(db: State, key: MasterKey, number: Int, planting: Int) -> Faults {
  claim result == meaning.faults_in(db, number, planting)

  stored = db.plantings.get((number, planting)) else return []
  key.open(stored).faults
}

pub fn plantings_of(db: State, key: MasterKey, number: Int) -> List<Planting> {
  db.plantings.all().under(number).values().map(stored => key.open(stored))
}

pub fn repairs_of(db: State, key: MasterKey, number: Int) -> List<Repair> {
  db.repairs.all().under(number).values().map(stored => key.open(stored))
}

pub fn dismissals_of(db: State, key: MasterKey, number: Int) -> List<Dismissal> {
  db.dismissals.all().under(number).values().map(stored => key.open(stored))
}

fn findings(db: State, key: MasterKey, at: AttemptKey, stored: Private<Attempt>) -> Findings {
  proved require identical(db.attempts.row(at), some(stored))
  claim are_saved_at(db, at, result)

  (number, _, id) = at
  Attempt { planting, signed_out, handed_in, ticks, note, .. } = key.open(stored)
  planted = planted_in(db, key, number, planting)
  Findings { id, number, apprentice_id: stored.owner, signed_out, handed_in, ticks, note, planted }
}

pub fn findings_on(db: State, key: MasterKey, number: Int) -> List<Findings> {
  db.attempts.all().under(number).to_list().map(((at, stored)) => findings(db, key, at, stored))
}

pub fn findings_since_repair(db: State, key: MasterKey, number: Int) -> List<Findings> {
  claim every place: Place {
    wear.two_agree(result, place) == meaning.is_worn(db, number, place)
  }

  claim are_all_since_repair(db, number, result)

  rows = db.attempts.all().under((number, db.repair_count(number))).to_list()
  gathered = rows.map(((at, stored)) => findings(db, key, at, stored))
  proof reports_agree(db, number, gathered)
  gathered
}

// The reports that have been dismissed since a board's last repair, by their findings' id and
// place.
pub fn dismissed_reports(db: State, key: MasterKey, number: Int) -> Set<(Text, Place)> {
  claim every id: Text {
    every place: Place {
      result.has((id, place)) == meaning.is_dismissed(db, number, id, place)
    }
  }

  rows = db.dismissals.all().under((number, db.repair_count(number))).to_list()
  dismissals = rows.map(((_, stored)) => key.open(stored))
  proof dismissals_agree(db, number, dismissals)
  reports_named_in(dismissals)
}

fn reports_named_in(dismissals: [Dismissal]) -> Set<(Text, Place)> {
  claim every id: Text {
    every place: Place {
      result.has((id, place))
        == any it in dismissals { it.place == place and it.report_ids.has(id) }
    }
  }

  Set.of(dismissals.flat_map(it => it.report_ids.map(id => (id, it.place))))
}

// A board is flagged if it has any of these.
fn worn_places(db: State, key: MasterKey, number: Int) -> List<Place> {
  claim every place: Place { result.has(place) == meaning.is_worn(db, number, place) }
  claim result.is_empty() == not meaning.is_flagged(db, number)

  wear.worn_places(findings_since_repair(db, key, number))
}

pub fn findings_by(db: State, key: MasterKey, apprentice_id: Str) -> List<Findings> {
  claim are_all_by(db, apprentice_id, result)

  rows = db.attempts.all_with_key(it => it.apprentice, apprentice_id).to_list()
  rows.map(((at, stored)) => findings(db, key, at, stored))
}

pub fn experience(db: State, key: MasterKey, apprentice_id: Str) -> Experience {
  claim result.met == FaultKind.all.filter(kind => meaning.has_met(db, apprentice_id, kind))
  claim result.passed == FaultKind.all.filter(kind => meaning.has_passed(db, apprentice_id, kind))
  claim every kind: FaultKind {
    result.met.has(kind) == meaning.has_met(db, apprentice_id, kind)
      and result.passed.has(kind) == meaning.has_passed(db, apprentice_id, kind)
  }

  claim every number: Int {
    every fault: Fault {
      result.is_fresh(number, fault) == meaning.is_fresh(db, apprentice_id, number, fault)
    }
  }

  done = findings_by(db, key, apprentice_id)
  so_far = Experience {
    met: kinds_met(done),
    passed: kinds_passed(done),
    faced: faults_faced(done),
  }

  proof meetings_agree(db, apprentice_id, done)
  proof passes_agree(db, apprentice_id, done)
  proof freshness_agrees(db, apprentice_id, done)
  so_far
}

fn kinds_met(done: [Findings]) -> List<FaultKind> {
  claim result == FaultKind.all.filter(kind => is_met_in(done, kind))

  faults = done.flat_map(it => it.planted)
  FaultKind.all.filter(kind => has_kind(faults, kind))
}

fn kinds_passed(done: [Findings]) -> List<FaultKind> {
  claim result == FaultKind.all.filter(kind => is_passed_in(done, kind))

  earned = done.flat_map(it => passes(it.ticks, it.planted))
  prove every kind: FaultKind { earned.has(kind) == is_passed_in(done, kind) }
  FaultKind.all.filter(kind => earned.has(kind))
}

fn faults_faced(done: [Findings]) -> Set<(Int, Place, FaultKind)> {
  claim every number: Int {
    every fault: Fault {
      result.has((number, fault.place, fault.kind)) == is_faced_in(done, number, fault)
    }
  }

  Set.of(done.flat_map(it => it.planted.map(fault => (it.number, fault.place, fault.kind))))
}

// Every board, in the order of their numbers.
pub fn standings(db: State, key: MasterKey) -> List<Standing> {
  claim every board in result { is_how_it_stands(db, board) }
  claim every number: Int {
    if db.boards.has(number) {
      any board in result { board.number == number }
    }
  }

  claim every j in 0..result.size {
    every i in 0..j { result[i].number < result[j].number }
  }

  rows = db.boards.all().to_list()
  prove identical(rows, db.boards.entries())
  prove every j in 0..rows.size {
    every i in 0..j { rows[i].0 < rows[j].0 }
  }

  all = rows.map(((number, board)) => standing(db, key, number, board))
  prove all.size == rows.size and every i in 0..rows.size { all[i].number == rows[i].0 }
  all
}

pub fn standing(db: State, key: MasterKey, number: Int, board: Board) -> Standing {
  proved require db.boards.row(number) == board
  claim result.number == number and is_how_it_stands(db, result)
  claim (result.status is :flagged) == (meaning.is_flagged(db, number) and not db.loans.has(number))
  claim every place: Place { result.worn.has(place) == meaning.is_worn(db, number, place) }

  (faults, worn) = (planted(db, key, number), worn_places(db, key, number))
  status =
    status_of(db.loans.has(number), not worn.is_empty(), board.is_set_aside, not faults.is_empty())
  Standing { number, status, faults, worn, uses: db.attempts.count_under(number) }
}

table status_of(is_out: Bool, is_flagged: Bool, is_set_aside: Bool, has_faults: Bool) -> Status {
  true | _    | _    | _     => :out
  _    | true | _    | _     => :flagged
  _    | _    | true | _     => :set_aside
  _    | _    | _    | false => :unplanted
  _    | _    | _    | true  => :ready
}

pub spec fn is_how_it_stands(db: State, board: Standing) -> Bool {
  board.faults == meaning.faults_now(db, board.number)
    and board.uses == meaning.uses(db, board.number)
    and (board.status is :ready)
      == (meaning.is_on_shelf(db, board.number) and board.faults.size > 0)
}
