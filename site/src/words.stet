// Phrases that several screens use.
import locale
import ../../share/circuits { Circuit }
import ../../share/faults { FaultKind }

pub fn circuit_and_location(circuit: Circuit, location: Str) -> Text {
  if location.is_blank() { circuit.label } else { "{circuit.label} · {location}" }
}

pub fn chosen_kind(kind: FaultKind?) -> Text { kind?.label else "Not sure" }

pub fn minutes(time: Duration) -> Text {
  count = time.ms() / 60_000
  if count < 1 {
    "under a minute"
  } else if count < 120 {
    "{count} min"
  } else {
    locale.duration(time)
  }
}
