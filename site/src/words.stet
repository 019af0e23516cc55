// Phrases that several screens use.
import locale
import ../../share/circuits { Circuit }
import ../../share/faults { FaultKind }
import ../../share/ticks { unplanted_limit }

pub fn circuit_and_location(circuit: Circuit, location: Str) -> Text {
  if location.is_blank() { circuit.label } else { "{circuit.label} · {location}" }
}

pub fn chosen_kind(kind: FaultKind?) -> Text { kind?.label else "Not sure" }

pub const limit_on_ticks: Text =
  "A hand-in with more than {unplanted_limit} ticks that weren't planted passes nothing."

pub fn minutes(time: Duration) -> Text {
  count = time.ms() / 60_000
  if count < 1 {
    "under a minute"
  } else if count < 120 {
    "{count} min"
  } else {
    locale.duration(time)
  }
}
