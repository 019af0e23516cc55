// Tells real wear from planted faults. Each function here takes the findings for one board since
// its last repair.
import ../share/circuits { Place, places }
import ./marking { Findings, is_unplanted_tick }

// The places that get a board flagged.
pub fn worn_places(since_repair: [Findings]) -> List<Place> {
  claim every place: Place { result.has(place) == two_agree(since_repair, place) }

  // One apprentice can't take a board out of use, however often she reports it.
  claim every id: Text {
    if (every findings in since_repair { findings.apprentice_id == id }) { result.is_empty() }
  }

  // Nobody is sent to repair a place where a fault was planted all along.
  claim every place in result {
    any findings in since_repair {
      every fault in findings.planted { fault.place != place }
    }
  }

  places.filter(place => is_worn(since_repair, place))
}

fn is_worn(since_repair: [Findings], place: Place) -> Bool {
  claim result == two_agree(since_repair, place)

  reports = reports_of(since_repair, place)
  first = reports.first() else return false
  reports.any(other => other.apprentice_id != first.apprentice_id)
}

// The findings that ticked this place while nothing was planted there.
pub fn reports_of(since_repair: [Findings], place: Place) -> List<Findings> {
  claim if two_agree(since_repair, place) { not result.is_empty() }

  since_repair.filter(it => is_report(it, place))
}

fn is_report(findings: Findings, place: Place) -> Bool {
  claim result == reported_unplanted(findings, place)

  is_unplanted_tick(findings.ticks, findings.planted, place)
}

// ## The rule, as the brief gives it

pub spec fn two_agree(since_repair: [Findings], place: Place) -> Bool {
  any first in since_repair {
    any second in since_repair {
      first.apprentice_id != second.apprentice_id
        and reported_unplanted(first, place)
        and reported_unplanted(second, place)
    }
  }
}

spec fn reported_unplanted(findings: Findings, place: Place) -> Bool {
  (any tick in findings.ticks { tick.place == place })
    and every fault in findings.planted { fault.place != place }
}
