// A picture of a board, with its cables and its twelve places.
import ../../share/circuits { Circuit, Place, places }
import ./fittings { FittingPicture }

pub view BoardDrawing(circuit: Circuit) {
  <div class="drawing" role="group" aria-label="The board's places">
    <Cables circuit={circuit}/>
    for place in places key place {
      <div class="place"><PlaceFace circuit={circuit} place={place}/></div>
    }
  </div>
}

view PlaceFace(circuit: Circuit, place: Place) {
  part = circuit.part_at(place)

  <span class="mount"><FittingPicture fitting={part.fitting}/></span>
  <span class="tape"><b>"{place} "</b>{part.name}</span>
}

// One unit of this picture is one cell of the grid that the places are in.
view Cables(circuit: Circuit) {
  <svg class="cables" viewBox="0 0 4 3" preserveAspectRatio="none" aria-hidden="true">
    for i, (from, to) in circuit.cables() key i {
      <line x1={across(from)} y1={down(from)} x2={across(to)} y2={down(to)}/>
    }
  </svg>
}

fn across(place: Place) -> F64 { F64((place - 1) % 4) + 0.5 }

// A fitting is above the middle of its cell, to leave room for its label.
fn down(place: Place) -> F64 { F64((place - 1) / 4) + 0.4 }
