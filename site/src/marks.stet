// What a drawing can say about a place.
import icons { Icon }
import ../../share/circuits { Place }

pub table Mark | label: Str {
  planted      | "Planted"
  ticked       | "Ticked"
  worn         | "Real wear"
  reported     | "Reported by one apprentice"
  found        | "Found"
  named_right  | "Named right"
  missed       | "Missed"
  unplanted    | "Not planted"
}

pub data MarkedPlace { place: Place, mark: Mark }

pub fn mark_all(places: [Place], mark: Mark) -> List<MarkedPlace> {
  places.map(place => MarkedPlace { place, mark })
}

// Each mark has a shape as well as a color, and a name for screen readers.
pub view Pin(mark: Mark) {
  <span class="pin mark-{mark.name}" role="img" aria-label={mark.label}>
    match mark {
      :planted => <Icon name={icons.sprout}/>
      :ticked | :found | :named_right => <Icon name={icons.check}/>
      :worn => <Icon name={icons.wrench}/>
      :reported | :unplanted => <Icon name={icons.flag}/>
      :missed => <Icon name={icons.x}/>
    }
  </span>
}

pub view Legend(marks: [Mark]) {
  <div class="legend" aria-hidden="true">
    for mark in marks key mark { <span><Pin mark={mark}/>{mark.label}</span> }
  </div>
}
