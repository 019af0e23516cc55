// The kinds of fault that the school teaches, and a fault as an instructor records it.
import ./circuits { Place }

// `sign` is how that kind shows itself on a tester.
pub table FaultKind | label: Str          | sign: Str {
  open_line         | "Open line"         | "No continuity along the line conductor, so nothing past the break works."
  open_neutral      | "Open neutral"      | "No continuity along the neutral, so the load has no way back."
  open_earth        | "Open earth"        | "Everything works, but the protective conductor has no continuity."
  reversed_polarity | "Reversed polarity" | "Line and neutral are swapped, so the switch breaks the neutral."
  short_circuit     | "Short circuit"     | "Almost no resistance from line to neutral, with the loads taken out."
  earth_fault       | "Earth fault"       | "Almost no resistance from a live conductor to earth."
  low_insulation    | "Low insulation"    | "The insulation test reads under 1 MΩ, though nothing is shorted."
  loose_joint       | "Loose joint"       | "There's continuity, but more resistance than the run explains."
  crossed_wires     | "Crossed wires"     | "A control works the wrong thing, or only in some positions."
  failed_part       | "Failed part"       | "The wiring tests sound, but the part itself doesn't work."
}

pub type Note = Text where it.char_count() <= 300, "Keep it to 300 characters."

// `detail` says how it was done, so that another instructor can undo it.
pub data Fault { key place: Place, kind: FaultKind, detail: Note = "" }

pub type Faults = List<Fault>
  where has_one_to_a_place(it), "A place can only have one planted fault."

fn has_one_to_a_place(faults: [Fault]) -> Bool {
  faults.all(fault => faults.count(other => other.place == fault.place) == 1)
}

pub fn in_place_order(faults: Faults) -> Faults {
  claim is_permutation(result, faults)
  claim never panics

  // allow(slow-guard): there are at most twelve, and the claim above proves that the guard passes
  faults.sorted_by(fault => fault.place)
}
