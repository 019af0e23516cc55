// Compares an apprentice's findings with what was planted.
import ../share/circuits { Place, places }
import ../share/faults { Fault, FaultKind }

// What an apprentice handed in, with the faults that were in the board at the time.
pub data Findings {
  id: Text,
  number: Int,
  apprentice_id: Text,
  signed_out: Moment,
  handed_in: Moment,
  ticks: List<Place>,
  note: Text,
  planted: List<Fault>,
}

pub data Comparison { found: List<Place>, missed: List<Place>, unplanted: List<Place> }

pub fn compare(ticks: [Place], planted: [Fault]) -> Comparison {
  claim every place: Place {
    is_ticked = ticks.has(place)
    is_planted = any fault in planted { fault.place == place }
    result.found.has(place) == (is_ticked and is_planted)
      and result.missed.has(place) == (is_planted and not is_ticked)
      and result.unplanted.has(place) == (is_ticked and not is_planted)
  }

  faulty = planted.map(fault => fault.place)
  Comparison {
    found: places.filter(place => ticks.has(place) and faulty.has(place)),
    missed: places.filter(place => faulty.has(place) and not ticks.has(place)),
    unplanted: places.filter(place => ticks.has(place) and not faulty.has(place)),
  }
}

// All that an apprentice is told of a comparison. It has counts, and no place or kind.
pub data Score { found: Size, missed: Size, unplanted: Size, new_kinds: Size }

// `met` is the kinds that she had met before this board.
pub fn score(ticks: [Place], planted: [Fault], met: [FaultKind]) -> Score {
  Comparison { found, missed, unplanted } = compare(ticks, planted)
  Score {
    found: found.size,
    missed: missed.size,
    unplanted: unplanted.size,
    new_kinds: FaultKind.all.count(kind => has_kind(planted, kind) and not met.has(kind)),
  }
}

pub fn has_kind(faults: [Fault], kind: FaultKind) -> Bool {
  faults.any(fault => fault.kind == kind)
}
