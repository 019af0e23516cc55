// Steps in the proofs that records.stet finds the right rows.
part of records

// These findings are the row at this key, paired with the planting of its time.
spec fn are_saved_at(db: State, at: AttemptKey, findings: Findings) -> Bool {
  db.attempts.row(at)?.owner == findings.apprentice_id
    and findings.number == at.0
    and findings.id == at.2
    and meaning.inside(db.attempts.row(at)) is some(attempt)
    and findings.ticks == attempt.ticks
    and findings.planted == meaning.faults_in(db, at.0, attempt.planting)
}

pub spec fn are_all_since_repair(db: State, number: Int, gathered: [Findings]) -> Bool {
  (every findings in gathered {
    any at: AttemptKey {
      meaning.is_since_repair(db, at, number) and are_saved_at(db, at, findings)
    }
  })
    and every at: AttemptKey {
      if meaning.is_since_repair(db, at, number) and db.attempts.row(at) is not none {
        any findings in gathered { are_saved_at(db, at, findings) }
      }
    }
}

// A list that has just the rows since the last repair shows the same wear as the table does.
proof fn reports_agree(db: State, number: Int, gathered: [Findings]) {
  require are_all_since_repair(db, number, gathered)
  claim every place: Place {
    if wear.two_agree(gathered, place) { meaning.is_worn(db, number, place) }
  }

  claim every place: Place {
    if meaning.is_worn(db, number, place) { wear.two_agree(gathered, place) }
  }
}

// Likewise for dismissals.
proof fn dismissals_agree(db: State, number: Int, gathered: [Dismissal]) {
  require every dismissal in gathered {
    any at: DismissalKey {
      at.0 == number
        and at.1 == meaning.last_repair(db, number)
        and identical(meaning.inside(db.dismissals.row(at)), some(dismissal))
    }
  }

  require every at: DismissalKey {
    if at.0 == number
        and at.1 == meaning.last_repair(db, number)
        and meaning.inside(db.dismissals.row(at)) is some(saved) {
      any dismissal in gathered { identical(dismissal, saved) }
    }
  }

  claim every id: Text {
    every place: Place {
      meaning.is_dismissed(db, number, id, place)
        == any it in gathered { it.place == place and it.report_ids.has(id) }
    }
  }
}

// ## One apprentice's findings
// A list that has just her rows shows the same of her as the table does.

spec fn are_all_by(db: State, apprentice_id: Str, done: [Findings]) -> Bool {
  (every findings in done {
    findings.apprentice_id == apprentice_id
      and any at: AttemptKey { are_saved_at(db, at, findings) }
  })
    and every at: AttemptKey {
      if db.attempts.row(at) is some(stored) and stored.owner == apprentice_id {
        any findings in done { are_saved_at(db, at, findings) }
      }
    }
}

spec fn is_met_in(done: [Findings], kind: FaultKind) -> Bool {
  any findings in done {
    any fault in findings.planted { fault.kind == kind }
  }
}

proof fn meetings_agree(db: State, apprentice_id: Str, done: [Findings]) {
  require are_all_by(db, apprentice_id, done)
  claim every kind: FaultKind {
    is_met_in(done, kind) == meaning.has_met(db, apprentice_id, kind)
  }
}

spec fn is_passed_in(done: [Findings], kind: FaultKind) -> Bool {
  any findings in done { marking.earns_pass(findings.ticks, findings.planted, kind) }
}

proof fn passes_agree(db: State, apprentice_id: Str, done: [Findings]) {
  require are_all_by(db, apprentice_id, done)
  claim every kind: FaultKind {
    is_passed_in(done, kind) == meaning.has_passed(db, apprentice_id, kind)
  }
}

spec fn is_faced_in(done: [Findings], number: Int, fault: Fault) -> Bool {
  any findings in done {
    findings.number == number and any earlier in findings.planted {
      earlier.place == fault.place and earlier.kind == fault.kind
    }
  }
}

proof fn freshness_agrees(db: State, apprentice_id: Str, done: [Findings]) {
  require are_all_by(db, apprentice_id, done)
  claim every number: Int {
    every fault: Fault {
      is_faced_in(done, number, fault) == not meaning.is_fresh(db, apprentice_id, number, fault)
    }
  }
}
