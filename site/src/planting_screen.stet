// Where an instructor records the faults that she has planted in a board.
import editing { Draft }
import router
import widgets/toasts
import ../../share/circuits { Circuit, Place }
import ../../share/faults { Fault, FaultKind }
import ../../src/boards
import ../../src/planting
import ./drawing { TickableDrawing }
import ./layout { AskBeforeLeaving, Shell }

view PlantingScreen(number: Int) at "/boards/{number}/faults" in Shell {
  live board = await Server.boards.details(number)
  var draft = Draft.of(@board.faults)
  live chosen: List<Place> = @draft.filter_map(fault => fault.place.value())

  fn choose(place: Place, is_faulty: Bool) {
    @draft.retain(fault => fault.place.value() != place)
    if is_faulty { @draft.add().place.set(place) }
  }

  <title>"Plant faults in board {number}"</title>
  <hgroup>
    <h1>"Plant faults in board {number}"</h1>
    <p>
      "Tick each place where you've put a fault, and say what kind. Apprentices never see this."
    </p>
  </hgroup>
  if @board.holder is some(holder) {
    <p class="alert warning">
      "{holder.name} has this board out, so its faults can't be saved until it's back."
    </p>
  } else if @board.status is :ready {
    <div class="alert notice">
      <p>"An apprentice could be given this board while you're working on it."</p>
      <button class="small" on.click={await Server.boards.set_aside(number, true)}>
        "Set it aside"
      </button>
    </div>
  }
  <div class="bench">
    <TickableDrawing
      circuit={@board.circuit}
      ticked={@chosen}
      mark={:planted}
      on.tick={choose(value.0, value.1)}
    />
    <form
      id="faults"
      edits={edit @draft}
      key={number}
      data-never-store=""
      on.submit={
        await Server.planting.plant(number, form)
        toasts.show("Board {number}'s faults are recorded.", kind: :success)
        router.push("/boards/{number}")
      }
    >
      <AskBeforeLeaving form_id="faults"/>
      if @chosen.is_empty() {
        <p class="empty">"Nothing is planted. A board with no faults isn't given out."</p>
      }
      for i, fault in @draft {
        <FaultFields circuit={@board.circuit} fault={edit @draft[i]}/>
      }
      <footer>
        <button type="button" on.click={router.push("/boards/{number}")}>"Cancel"</button>
        <button class="primary">"Save the faults"</button>
      </footer>
    </form>
  </div>
}

view FaultFields(circuit: Circuit, edit fault: Draft<Fault>) {
  place = @fault.place.value() else return

  <div class="card stack fault">
    <strong>{circuit.place_name(place)}</strong>
    <div>
      <select aria-label="Kind of fault at place {place}" value={edit @fault.kind} required>
        <option value="">"Choose a kind of fault"</option>
        for kind in FaultKind.all {
          <option value={kind.name}>{kind.label}</option>
        }
      </select>
    </div>
    <div>
      <input
        aria-label="How it was done at place {place}"
        placeholder="How it was done (optional)"
        value={edit @fault.detail}
      />
    </div>
  </div>
}
