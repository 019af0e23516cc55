// An apprentice's findings beside the answers, for instructors.
import ../../share/circuits { Circuit }
import ../../share/faults { Fault }
import ../../src/history { MarkedFindings }
import ./marks { Mark, Pin }

pub view Comparison(findings: MarkedFindings) {
  circuit = findings.circuit

  <ul class="marked-lines">
    for fault in findings.found {
      <FaultLine mark={:found} circuit={circuit} fault={fault}/>
    }
    for fault in findings.missed {
      <FaultLine mark={:missed} circuit={circuit} fault={fault}/>
    }
    for place in findings.unplanted key place {
      <li><Pin mark={:unplanted}/><span>"Not planted: {circuit.place_name(place)}"</span></li>
    }
  </ul>
  if not findings.note.is_blank() { <blockquote>{findings.note}</blockquote> }
}

pub view FaultLine(mark: Mark, circuit: Circuit, fault: Fault) {
  <li>
    <Pin mark={mark}/>
    <span>
      "{mark.label}: {circuit.place_name(fault.place)} "
      <span class="muted">"({fault.kind.label})"</span>
    </span>
  </li>
}

pub fn found_of_planted(findings: MarkedFindings) -> Text {
  "{findings.found.size} of {findings.found.size + findings.missed.size}"
}
