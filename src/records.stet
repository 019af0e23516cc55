// Reads the school's private rows. Each of these takes the master key, so what it returns is never
// for an apprentice's eyes.
import ../share/faults { Faults }
import ./access { MasterKey }
import ./state { State }

// The faults that are in a board now.
pub fn planted(db: State, key: MasterKey, number: Int) -> Faults {
  stored = db.plantings.get((number, db.planting_count(number))) else return []
  key.open(stored).faults
}
