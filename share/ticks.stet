// What an apprentice says of a place: that it's faulty, and what kind of fault it has.
import ./circuits { Place }
import ./faults { FaultKind }

// A hand-in with more ticks than this that weren't planted passes nothing. They allow for real
// wear.
pub const unplanted_limit = 2

// A tick with no kind is "Not sure".
pub data Tick { key place: Place, kind: FaultKind? = none }

pub fn is_ticked_at(ticks: [Tick], place: Place) -> Bool {
  claim result == any tick in ticks { tick.place == place }

  ticks.any(tick => tick.place == place)
}

pub fn kind_at(ticks: [Tick], place: Place) -> FaultKind? {
  tick = try ticks.first_where(it => it.place == place)
  tick.kind
}

pub fn not_sure(places: [Place]) -> List<Tick> { places.map(place => Tick { place }) }

pub fn places_of(ticks: [Tick]) -> List<Place> { ticks.map(tick => tick.place) }

// Ticks or unticks one place, and keeps the ticks in order. One that's there already keeps its
// kind.
pub fn with_tick(ticks: [Tick], place: Place, is_ticked: Bool) -> List<Tick> {
  claim every other: Tick {
    result.has(other)
      == if other.place != place {
        ticks.has(other)
      } else if is_ticked_at(ticks, place) {
        is_ticked and ticks.has(other)
      } else {
        is_ticked and other.kind is none
      }
  }

  if not is_ticked { return ticks.filter(tick => tick.place != place) }
  if is_ticked_at(ticks, place) { return ticks }
  (ticks + [Tick { place }]).sorted_by(tick => tick.place)
}

pub fn with_kind(ticks: [Tick], place: Place, kind: FaultKind?) -> List<Tick> {
  claim every other: Tick {
    result.has(other)
      == if other.place == place {
        is_ticked_at(ticks, place) and other.kind == kind
      } else {
        ticks.has(other)
      }
  }

  ticks.map(tick => if tick.place == place { Tick { place, kind } } else { tick })
}
