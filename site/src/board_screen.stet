// Everything that instructors know about one board.
import editing { Draft }
import icons { Icon }
import router
import widgets/dialog
import widgets/menus
import ../../src/boards { BoardDetails }
import ./drawing { BoardDrawing }
import ./layout { Field, Shell }
import ./marks { Pin, mark_all }
import ./words { circuit_and_location }

view BoardScreen(number: Int) at "/boards/{number}" in Shell {
  live board = await Server.boards.details(number)

  <title>"Board {number}"</title>
  <header>
    <hgroup>
      <h1>"Board {number}"</h1>
      <p>{circuit_and_location(@board.circuit, @board.location)}</p>
    </hgroup>
    <BoardMenu board={@board}/>
  </header>
  <div class="bench">
    <BoardDrawing
      circuit={@board.circuit}
      marks={mark_all(@board.faults.map(it => it.place), :planted)}
    />
    <PlantedFaults board={@board}/>
  </div>
}

view PlantedFaults(board: BoardDetails) {
  <section class="card stack panel planted">
    <header>
      <h2>"Planted faults"</h2>
      <a class="button small" href="/boards/{board.number}/faults">
        if board.faults.is_empty() { "Plant faults" } else { "Change the faults" }
      </a>
    </header>
    if board.faults.is_empty() {
      <p class="muted">"Nothing is planted, so it isn't given out."</p>
    }
    <ul class="list">
      for fault in board.faults {
        <li>
          <Pin mark={:planted}/>
          <div>
            <strong>{fault.kind.label}</strong>
            <small>{board.circuit.place_name(fault.place)}</small>
            if not fault.detail.is_blank() { <small>{fault.detail}</small> }
          </div>
        </li>
      }
    </ul>
  </section>
}

view BoardMenu(board: BoardDetails) {
  var is_moving = false

  action remove() {
    skip if running

    if await dialog.confirm(
      "Remove board {board.number}?",
      accept: "Remove",
      is_destructive: true,
    ) {
      await Server.boards.remove(board.number)
      router.replace("/boards")
    }
  }

  <div class="row">
    <button on.click={await Server.boards.set_aside(board.number, not board.is_set_aside)}>
      if board.is_set_aside { "Return it to use" } else { "Set it aside" }
    </button>
    <menus.Menu class="icon" aria-label="More">
      view label() { <Icon name={icons.ellipsis}/> }
      <menus.MenuItem on.click={@is_moving = true}>"Change where it's kept"</menus.MenuItem>
      if board.may_remove {
        <menus.MenuItem on.click={remove()}>"Remove this board"</menus.MenuItem>
      }
    </menus.Menu>
  </div>
  if @is_moving {
    <LocationDialog board={board} on.close={@is_moving = false}/>
  }
}

view LocationDialog(board: BoardDetails, on.close) {
  var draft = Draft.of(board.location)

  <dialog.Dialog aria-label="Move this board" on.close={on.close()}>
    <form
      edits={edit @draft}
      key={board.number}
      on.submit={
        await Server.boards.move(board.number, form)
        on.close()
      }
    >
      <h2>"Move board {board.number}"</h2>
      <Field label="Where it's kept" value={edit @draft} autofocus/>
      <footer>
        <button type="button" on.click={on.close()}>"Cancel"</button>
        <button class="primary">"Save"</button>
      </footer>
    </form>
  </dialog.Dialog>
}
