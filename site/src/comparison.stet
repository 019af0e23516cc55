// An apprentice's findings beside the answers, for instructors.
import ../../share/circuits { Circuit }
import ../../share/faults { Fault, FaultKind }
import ../../share/ticks { unplanted_limit }
import ../../src/history { MarkedFindings }
import ./marks { Mark, Pin }
import ./words { chosen_kind }

pub view Comparison(findings: MarkedFindings) {
  circuit = findings.circuit

  <ul class="marked-lines">
    for found in findings.found key found.fault.place {
      <FaultLine
        mark={if found.is_named_right { :named_right } else { :found }}
        circuit={circuit}
        fault={found.fault}
        choice={choice_of(found.chosen)}
      />
    }
    for fault in findings.missed {
      <FaultLine mark={:missed} circuit={circuit} fault={fault}/>
    }
    for tick in findings.unplanted {
      <li>
        <Pin mark={:unplanted}/>
        <span>
          "Not planted: {circuit.place_name(tick.place)} "
          <span class="muted">"({choice_of(tick.kind)})"</span>
        </span>
      </li>
    }
  </ul>
  if findings.unplanted.size > unplanted_limit {
    <p class="alert warning">
      "This hand-in passed nothing, since {findings.unplanted.size} ticks weren't planted. The limit is {unplanted_limit}."
    </p>
  }
  if not findings.note.is_blank() { <blockquote>{findings.note}</blockquote> }
}

fn choice_of(kind: FaultKind?) -> Text { "chose {chosen_kind(kind)}" }

pub view FaultLine(mark: Mark, circuit: Circuit, fault: Fault, choice: Text? = none) {
  <li>
    <Pin mark={mark}/>
    <span>
      "{mark.label}: {circuit.place_name(fault.place)} "
      <span class="muted">
        if choice is some(words) { "({fault.kind.label}; {words})" } else { "({fault.kind.label})" }
      </span>
    </span>
  </li>
}

pub fn found_of_planted(findings: MarkedFindings) -> Text {
  "{findings.found.size} of {findings.found.size + findings.missed.size}"
}
