// Steps in the proofs that records.stet finds the right rows.
part of records

// These findings are the row at this key, paired with the planting of its time.
spec fn are_saved_at(db: State, at: AttemptKey, findings: Findings) -> Bool {
  db.attempts.row(at)?.owner == findings.apprentice_id
    and findings.number == at.0
    and meaning.inside(db.attempts.row(at)) is some(attempt)
    and findings.ticks == attempt.ticks
    and findings.planted == meaning.faults_in(db, at.0, attempt.planting)
}

// A list that has just the rows since the last repair shows the same wear as the table does.
proof fn reports_agree(db: State, number: Int, gathered: [Findings]) {
  require every findings in gathered {
    any at: AttemptKey {
      meaning.is_since_repair(db, at, number) and are_saved_at(db, at, findings)
    }
  }

  require every at: AttemptKey {
    if meaning.is_since_repair(db, at, number) and db.attempts.row(at) is not none {
      any findings in gathered { are_saved_at(db, at, findings) }
    }
  }

  claim every place: Place {
    if wear.two_agree(gathered, place) { meaning.is_worn(db, number, place) }
  }

  claim every place: Place {
    if meaning.is_worn(db, number, place) { wear.two_agree(gathered, place) }
  }
}
