// Compares an apprentice's findings with what was planted.
import ../share/circuits { Place, places }
import ../share/faults { Fault, FaultKind }
import ../share/ticks { Tick, is_ticked_at }

// What an apprentice handed in, with the faults that were in the board at the time.
pub data Findings {
  id: Text,
  number: Int,
  apprentice_id: Text,
  signed_out: Moment,
  handed_in: Moment,
  ticks: List<Tick>,
  note: Text,
  planted: List<Fault>,
}

pub data Comparison { found: List<Place>, missed: List<Place>, unplanted: List<Place> }

pub fn compare(ticks: [Tick], planted: [Fault]) -> Comparison {
  claim every place: Place {
    is_ticked = is_ticked_at(ticks, place)
    is_planted = any fault in planted { fault.place == place }
    result.found.has(place) == (is_ticked and is_planted)
      and result.missed.has(place) == (is_planted and not is_ticked)
      and result.unplanted.has(place) == (is_ticked and not is_planted)
  }

  claim result.found.size == found_count(ticks, planted)
  claim result.missed.size == missed_count(ticks, planted)
  claim result.unplanted.size == unplanted_count(ticks, planted)

  Comparison {
    found: places.filter(place => is_ticked_at(ticks, place) and has_place(planted, place)),
    missed: places.filter(place => has_place(planted, place) and not is_ticked_at(ticks, place)),
    unplanted: places.filter(place => is_ticked_at(ticks, place) and not has_place(planted, place)),
  }
}

// All that an apprentice is told of a comparison. It has counts, and no place or kind.
pub data Score { found: Size, missed: Size, unplanted: Size, new_kinds: Size }

// `met` is the kinds that she had met before this board.
pub fn score(ticks: [Tick], planted: [Fault], met: [FaultKind]) -> Score {
  claim is_right_score(result, ticks, planted, met)

  // Each planted fault is either found or missed, so no tick can earn more than was planted.
  claim result.found + result.missed == places.count(place => is_planted_at(planted, place))

  Comparison { found, missed, unplanted } = compare(ticks, planted)
  Score {
    found: found.size,
    missed: missed.size,
    unplanted: unplanted.size,
    new_kinds: FaultKind.all.count(kind => has_kind(planted, kind) and not met.has(kind)),
  }
}

fn has_place(faults: [Fault], place: Place) -> Bool {
  claim result == is_planted_at(faults, place)

  faults.any(fault => fault.place == place)
}

pub fn has_kind(faults: [Fault], kind: FaultKind) -> Bool {
  faults.any(fault => fault.kind == kind)
}

// ## What a score has to be

pub spec fn is_right_score(
  given: Score,
  ticks: [Tick],
  planted: [Fault],
  met: [FaultKind],
) -> Bool {
  given.found == found_count(ticks, planted)
    and given.missed == missed_count(ticks, planted)
    and given.unplanted == unplanted_count(ticks, planted)
    and given.new_kinds == FaultKind.all.count(
      kind => (any fault in planted { fault.kind == kind }) and not met.has(kind)
    )
}

spec fn found_count(ticks: [Tick], planted: [Fault]) -> Int {
  places.count(place => is_ticked_at(ticks, place) and is_planted_at(planted, place))
}

spec fn missed_count(ticks: [Tick], planted: [Fault]) -> Int {
  places.count(place => is_planted_at(planted, place) and not is_ticked_at(ticks, place))
}

spec fn unplanted_count(ticks: [Tick], planted: [Fault]) -> Int {
  places.count(place => is_ticked_at(ticks, place) and not is_planted_at(planted, place))
}

pub spec fn is_planted_at(planted: [Fault], place: Place) -> Bool {
  any fault in planted { fault.place == place }
}

// The counts go over this list, so it mustn't skip a place or have one twice.
pub proof fn each_place_counts_once(place: Place) { claim places.count(it => it == place) == 1 }
