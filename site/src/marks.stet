// What a drawing can say about a place.
import icons { Icon }
import ../../share/circuits { Circuit, Place }

pub table Mark | label: Str {
  planted      | "Planted"
  ticked       | "Ticked"
}

pub data MarkedPlace { place: Place, mark: Mark }

pub fn mark_all(places: [Place], mark: Mark) -> List<MarkedPlace> {
  places.map(place => MarkedPlace { place, mark })
}

// Each mark has a shape as well as a color, and a name for screen readers.
pub view Pin(mark: Mark) {
  <span class="pin mark-{mark.name}" role="img" aria-label={mark.label}>
    match mark {
      :planted => <Icon name={icons.sprout}/>
      :ticked => <Icon name={icons.check}/>
    }
  </span>
}

pub view PlaceList(circuit: Circuit, places: [Place], mark: Mark) {
  <ul class="list">
    for place in places key place {
      <li><Pin mark={mark}/><div>{circuit.place_name(place)}</div></li>
    }
  </ul>
}
