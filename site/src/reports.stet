// The list of a board's reports of unplanted faults.
import locale
import ../../src/repairs { Condition, Report, SuspectPlace }
import ./marks { Mark, MarkedPlace, Pin }
import ./words { chosen_kind }

pub fn mark_of(suspect: SuspectPlace) -> Mark {
  if suspect.is_worn { :worn } else { :reported }
}

pub fn suspect_marks(condition: Condition) -> List<MarkedPlace> {
  condition.suspects.map(suspect => MarkedPlace { place: suspect.place, mark: mark_of(suspect) })
}

// The worn places come first.
pub view SuspectList(condition: Condition, on.dismiss: SuspectPlace) {
  <ul class="list suspects" tabindex="-1">
    for suspect in condition.suspects.sorted_by(it => not it.is_worn) {
      <li>
        <Pin mark={mark_of(suspect)}/>
        <div>
          <strong>{condition.circuit.place_name(suspect.place)}</strong>
          for report in suspect.reports { <ReportLine report={report}/> }
        </div>
        if not condition.is_flagged {
          <button
            class="small"
            aria-label="Dismiss place {suspect.place} on board {condition.number}"
            on.click={on.dismiss(suspect)}
          >
            "Dismiss"
          </button>
        }
      </li>
    }
  </ul>
}

pub view ReportLine(report: Report) {
  <small>
    "{report.apprentice}, {locale.moment_date(report.at)} · {chosen_kind(report.kind)}"
    if not report.note.is_blank() { ": “{report.note}”" }
    if report.is_dismissed { " (dismissed earlier)" }
  </small>
}
