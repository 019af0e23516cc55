// What a drawing can say about a place.
import icons { Icon }
import ../../share/circuits { Place }

pub table Mark | label: Str {
  planted      | "Planted"
}

pub data MarkedPlace { place: Place, mark: Mark }

pub fn mark_all(places: [Place], mark: Mark) -> List<MarkedPlace> {
  places.map(place => MarkedPlace { place, mark })
}

// Each mark has a shape as well as a color, and a name for screen readers.
pub view Pin(mark: Mark) {
  <span class="pin mark-{mark.name}" role="img" aria-label={mark.label}>
    match mark {
      :planted => <Icon name={icons.sprout}/>
    }
  </span>
}
