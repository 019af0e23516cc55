// A picture of a board, with its cables and its twelve places.
import ../../share/circuits { Circuit, Place, places }
import ./fittings { FittingPicture }
import ./marks { Mark, MarkedPlace, Pin }

pub view BoardDrawing(circuit: Circuit, marks: [MarkedPlace]) {
  <Panel circuit={circuit}>
    for place in places key place {
      here = marks.filter(it => it.place == place).map(it => it.mark)
      <div class="place"><PlaceFace circuit={circuit} place={place} marks={here}/></div>
    }
  </Panel>
}

// Each place is a checkbox, and one that's ticked shows `mark`.
pub view TickableDrawing(circuit: Circuit, ticked: [Place], mark: Mark, on.tick: (Place, Bool)) {
  <Panel circuit={circuit}>
    for place in places key place {
      here: List<Mark> = if ticked.has(place) { [mark] } else { [] }
      <label class="place">
        <input
          type="checkbox"
          aria-label="{place} {circuit.part_at(place).name}"
          checked={ticked.has(place)}
          on.change={on.tick((place, checked))}
        />
        <PlaceFace circuit={circuit} place={place} marks={here}/>
      </label>
    }
  </Panel>
}

view Panel(circuit: Circuit, children: view()) {
  <div class="drawing" role="group" aria-label="The board's places">
    <Cables circuit={circuit}/>
    children()
  </div>
}

view PlaceFace(circuit: Circuit, place: Place, marks: [Mark]) {
  part = circuit.part_at(place)

  <span class="mount">
    for mark in marks key mark { <span class="halo mark-{mark.name}"></span> }
    <FittingPicture fitting={part.fitting}/>
    <span class="pins">
      for mark in marks key mark { <Pin mark={mark}/> }
    </span>
  </span>
  <span class="tape"><b>"{place} "</b>{part.name}</span>
}

// One unit of this picture is one cell of the grid that the places are in.
view Cables(circuit: Circuit) {
  <svg class="cables" viewBox="0 0 4 3" preserveAspectRatio="none" aria-hidden="true">
    for i, (from, to) in circuit.cables() key i {
      <line x1={across(from)} y1={down(from)} x2={across(to)} y2={down(to)}/>
    }
  </svg>
}

fn across(place: Place) -> F64 { F64((place - 1) % 4) + 0.5 }

// A fitting is above the middle of its cell, to leave room for its label.
fn down(place: Place) -> F64 { F64((place - 1) / 4) + 0.4 }
