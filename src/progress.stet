// How far each apprentice has got, and which kinds of fault the school is short of.
import calls
import fields
import server/backend { Staff }
import ../share/faults { FaultKind }
import ./access { MasterKey }
import ./choosing { Experience, Standing }
import ./history { MarkedFindings }
import ./marking { has_kind }
import ./records
import ./roles
import ./state { database, State, newest_first }

// The best that she has done with a kind. `missed` means that she has met it, but never found it.
pub type Grasp = unmet | missed | found | passed

pub data KindGrasp { key kind: FaultKind, grasp: Grasp }

// `stuck` means that she would be turned away if she asked for a board now. The class list sorts in
// this order.
pub type Situation = stuck | working(board: Int) | free | finished

pub data Progress {
  key id: Text,
  name: Text,
  situation: Situation,
  kinds: List<KindGrasp>,
  kinds_passed: Int,
  kinds_met: Int,
  boards_done: Int,
  found: Int,
  planted: Int,

  // Her ticks where nothing was planted while she had the board, or none if she has handed nothing
  // in.
  not_planted: Int?,
}

pub Progress is fields.Fields

// `boards` counts those with this kind that are ready or out. Of the apprentices who are yet to
// pass it, `waiting` counts those to whom it isn't fresh on any of them.
pub data Supply { key kind: FaultKind, yet_to_pass: Int, waiting: Int, boards: Int }

pub data Class { apprentices: List<Progress>, supply: List<Supply> }

// This leaves out those who have been disabled, since nothing needs planting for them.
export query class(staff: Staff) -> Class {
  (db, key) = (database.state(), access.master_key(staff))
  boards = records.standings(db, key)
  enrolled = database.members()
    .list().items
    .filter(member => roles.with_rank(member.role) is :apprentice and not member.disabled)
  everyone = enrolled.map(member => records.experience(db, key, member.id))
  Class {
    apprentices: List.filled_by(
      enrolled.size,
      i => progress_of(db, key, boards, enrolled[i].id, everyone[i]),
    ),
    supply: FaultKind.all.map(kind => supply_of(kind, everyone, boards)),
  }
}

// The newest findings are first.
pub data Record { progress: Progress, findings: List<MarkedFindings> }

export query of_apprentice(staff: Staff, db: State, id: Text) -> Record {
  if not db.names.has(id) { fail calls.not_found("There's no such apprentice.") }
  key = access.master_key(staff)
  Record {
    progress: progress_of(db, key, records.standings(db, key), id, records.experience(db, key, id)),
    findings: newest_first(marked_findings(db, key, id), it => it.id[..]),
  }
}

fn marked_findings(db: State, key: MasterKey, id: Str) -> List<MarkedFindings> {
  records.findings_by(db, key, id).map(findings => history.marked(db, findings))
}

fn progress_of(
  db: State,
  key: MasterKey,
  boards: [Standing],
  id: Str,
  so_far: Experience,
) -> Progress {
  done = marked_findings(db, key, id)
  (found, missed) = (done.flat_map(it => it.found), done.flat_map(it => it.missed))
  Progress {
    id,
    name: db.name_of(id),
    situation: situation_of(
      db.loans.all_with_key(it => it.holder, id).keys().first(),
      so_far.passed.size == FaultKind.all.size,
      boards.any(it => choosing.suits(it, so_far)),
    ),
    kinds: FaultKind.all.map(kind => KindGrasp {
      kind,
      grasp: grasp_of(
        so_far.passed.has(kind),
        found.any(it => it.fault.kind == kind),
        so_far.met.has(kind),
      ),
    }),
    kinds_passed: so_far.passed.size,
    kinds_met: so_far.met.size,
    boards_done: done.size,
    found: found.size,
    planted: found.size + missed.size,
    not_planted: if done.is_empty() { none } else { done.sum(it => it.unplanted.size) },
  }
}

table grasp_of(is_passed: Bool, is_found: Bool, is_met: Bool) -> Grasp {
  true | _    | _     => :passed
  _    | true | _     => :found
  _    | _    | true  => :missed
  _    | _    | false => :unmet
}

fn situation_of(board: Int?, has_passed_all: Bool, would_get_one: Bool) -> Situation {
  if board is some(number) { return :working(number) }
  if has_passed_all { return :finished }
  if would_get_one { :free } else { :stuck }
}

fn supply_of(kind: FaultKind, everyone: [Experience], boards: [Standing]) -> Supply {
  in_use = boards.filter(it => it.status is :ready | :out and has_kind(it.faults, kind))
  yet_to_pass = everyone.filter(it => not it.passed.has(kind))
  Supply {
    kind,
    yet_to_pass: yet_to_pass.size,
    waiting: yet_to_pass.count(so_far => not in_use.any(board => has_fresh(board, kind, so_far))),
    boards: in_use.size,
  }
}

fn has_fresh(board: Standing, kind: FaultKind, so_far: Experience) -> Bool {
  board.faults.any(fault => fault.kind == kind and so_far.is_fresh(board.number, fault))
}
