// Compares an apprentice's findings with what was planted.
import ../share/circuits { Place, places }
import ../share/faults { Fault, FaultKind }
import ../share/ticks { Tick, is_ticked_at, unplanted_limit }

// What an apprentice handed in, with the faults that were in the board at the time.
pub data Findings {
  id: Text,
  number: Int,
  apprentice_id: Text,
  signed_out: Moment,
  handed_in: Moment,
  ticks: List<Tick>,
  note: Text,
  planted: List<Fault>,
}

pub data Comparison { found: List<Place>, missed: List<Place>, unplanted: List<Place> }

pub fn compare(ticks: [Tick], planted: [Fault]) -> Comparison {
  claim every place: Place {
    is_ticked = is_ticked_at(ticks, place)
    is_planted = any fault in planted { fault.place == place }
    result.found.has(place) == (is_ticked and is_planted)
      and result.missed.has(place) == (is_planted and not is_ticked)
      and result.unplanted.has(place) == (is_ticked and not is_planted)
  }

  claim result.found.size == found_count(ticks, planted)
  claim result.missed.size == missed_count(ticks, planted)
  claim result.unplanted.size == unplanted_count(ticks, planted)

  Comparison {
    found: places.filter(place => is_ticked_at(ticks, place) and has_place(planted, place)),
    missed: places.filter(place => has_place(planted, place) and not is_ticked_at(ticks, place)),
    unplanted: places.filter(place => is_unplanted_tick(ticks, planted, place)),
  }
}

// She ticked this place while nothing was planted there, which makes it a report of real wear.
pub fn is_unplanted_tick(ticks: [Tick], planted: [Fault], place: Place) -> Bool {
  claim result == (is_ticked_at(ticks, place) and not is_planted_at(planted, place))

  is_ticked_at(ticks, place) and not has_place(planted, place)
}

// All that an apprentice is told of a comparison. It has counts, and no place or kind.
pub data Score {
  found: Size,
  missed: Size,
  unplanted: Size,
  new_kinds: Size,

  // Findings from before kinds were chosen have neither of these.
  named_right: Size = 0,
  newly_passed: Size = 0,
}

// `met` and `passed` are her kinds from before this board.
pub fn score(ticks: [Tick], planted: [Fault], met: [FaultKind], passed: [FaultKind]) -> Score {
  claim is_right_score(result, ticks, planted, met, passed)

  // Each planted fault is either found or missed, so no tick can earn more than was planted.
  claim result.found + result.missed == places.count(place => is_planted_at(planted, place))

  // Nobody passes without saying both what's wrong and where, or by ticking everything.
  claim if (every tick in ticks { tick.kind is none }) {
    result.named_right == 0 and result.newly_passed == 0
  }

  claim result.named_right <= result.found
  claim if result.unplanted > 2 { result.newly_passed == 0 }

  Comparison { found, missed, unplanted } = compare(ticks, planted)
  earned = passes(ticks, planted)
  Score {
    found: found.size,
    missed: missed.size,
    unplanted: unplanted.size,
    new_kinds: FaultKind.all.count(kind => has_kind(planted, kind) and not met.has(kind)),
    named_right: places.count(
      place => planted.any(fault => fault.place == place and is_named(ticks, fault))
    ),
    newly_passed: FaultKind.all.count(kind => earned.has(kind) and not passed.has(kind)),
  }
}

// The kinds that handing in these ticks passes. One that's planted twice may be there twice.
pub fn passes(ticks: [Tick], planted: [Fault]) -> List<FaultKind> {
  claim every kind: FaultKind { result.has(kind) == earns_pass(ticks, planted, kind) }

  if compare(ticks, planted).unplanted.size > unplanted_limit { return [] }
  planted.filter(fault => is_named(ticks, fault)).map(fault => fault.kind)
}

pub fn is_named(ticks: [Tick], fault: Fault) -> Bool {
  claim result == is_named_right(ticks, fault)

  ticks.has(Tick { place: fault.place, kind: fault.kind })
}

fn has_place(faults: [Fault], place: Place) -> Bool {
  claim result == is_planted_at(faults, place)

  faults.any(fault => fault.place == place)
}

pub fn has_kind(faults: [Fault], kind: FaultKind) -> Bool {
  faults.any(fault => fault.kind == kind)
}

// ## What a score has to be

pub spec fn is_right_score(
  given: Score,
  ticks: [Tick],
  planted: [Fault],
  met: [FaultKind],
  passed: [FaultKind],
) -> Bool {
  given.found == found_count(ticks, planted)
    and given.missed == missed_count(ticks, planted)
    and given.unplanted == unplanted_count(ticks, planted)
    and given.new_kinds == FaultKind.all.count(
      kind => (any fault in planted { fault.kind == kind }) and not met.has(kind)
    )
    and given.named_right == named_count(ticks, planted)
    and given.newly_passed
      == FaultKind.all.count(kind => earns_pass(ticks, planted, kind) and not passed.has(kind))
}

spec fn is_named_right(ticks: [Tick], fault: Fault) -> Bool {
  any tick in ticks { tick.place == fault.place and tick.kind == fault.kind }
}

pub spec fn earns_pass(ticks: [Tick], planted: [Fault], kind: FaultKind) -> Bool {
  unplanted_count(ticks, planted) <= 2
    and any fault in planted { fault.kind == kind and is_named_right(ticks, fault) }
}

spec fn found_count(ticks: [Tick], planted: [Fault]) -> Int {
  places.count(place => is_ticked_at(ticks, place) and is_planted_at(planted, place))
}

spec fn named_count(ticks: [Tick], planted: [Fault]) -> Int {
  places.count(place => any fault in planted {
    fault.place == place and is_named_right(ticks, fault)
  })
}

spec fn missed_count(ticks: [Tick], planted: [Fault]) -> Int {
  places.count(place => is_planted_at(planted, place) and not is_ticked_at(ticks, place))
}

spec fn unplanted_count(ticks: [Tick], planted: [Fault]) -> Int {
  places.count(place => is_ticked_at(ticks, place) and not is_planted_at(planted, place))
}

pub spec fn is_planted_at(planted: [Fault], place: Place) -> Bool {
  any fault in planted { fault.place == place }
}

// The counts go over this list, so it mustn't skip a place or have one twice.
pub proof fn each_place_counts_once(place: Place) { claim places.count(it => it == place) == 1 }
