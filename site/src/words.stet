// Phrases that several screens use.
import ../../share/circuits { Circuit }

pub fn circuit_and_location(circuit: Circuit, location: Str) -> Text {
  if location.is_blank() { circuit.label } else { "{circuit.label} · {location}" }
}
