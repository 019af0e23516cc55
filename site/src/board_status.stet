// How a board's status is shown, in the register and on its own screen.
import ../../src/choosing { Status }

pub table status_label(status: Status) -> Str {
  :ready     => "Ready"
  :out       => "Out"
  :flagged   => "Needs repair"
  :set_aside => "Set aside"
  :unplanted => "Needs faults"
}

pub view StatusBadge(status: Status) {
  <span
    class="badge"
    class.success={status is :ready}
    class.primary={status is :out}
    class.danger={status is :flagged}
    class.warning={status is :unplanted}
  >
    {status_label(status)}
  </span>
}
