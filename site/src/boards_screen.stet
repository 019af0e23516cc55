// The instructors' register of boards.
import icons { Icon }
import widgets/dialog
import ../../share/circuits { Circuit }
import ../../src/boards { BoardSummary }
import ./layout { Field, Shell }
import ./words { circuit_and_location }

view BoardsScreen() at "/boards" in Shell {
  live register = await Server.boards.list()
  var is_adding = false

  <title>"Boards"</title>
  <header>
    <h1>"Boards"</h1>
    <button class="primary" on.click={@is_adding = true}>
      <Icon name={icons.plus}/>
      "Add a board"
    </button>
  </header>
  if @register.is_empty() {
    <p class="empty">"There are no boards yet. Add one, and then plant its faults."</p>
  }
  <ul class="board-cards">
    for board in @register { <BoardCard board={board}/> }
  </ul>
  if @is_adding {
    <NewBoardDialog
      next_number={(@register.last()?.number else 0) + 1}
      on.close={@is_adding = false}
    />
  }
}

view BoardCard(board: BoardSummary) {
  <li class="card board-card">
    <h2><a href="/boards/{board.number}">"Board {board.number}"</a></h2>
    <p class="muted">{circuit_and_location(board.circuit, board.location)}</p>
  </li>
}

view NewBoardDialog(next_number: Int, on.close) {
  <dialog.Dialog aria-label="New board" on.close={on.close()}>
    // allow(unchecked-edit): The number is only a suggestion, and the form replaces nothing.
    <form
      on.submit={
        await Server.boards.add(form)
        on.close()
      }
    >
      <h2>"New board"</h2>
      <Field label="Number" name="number" inputmode="numeric" value="{next_number}" required/>
      <label>
        "Circuit"
        <select name="circuit">
          for circuit in Circuit.all {
            <option value={circuit.name}>{circuit.label}</option>
          }
        </select>
      </label>
      <Field label="Where it's kept" name="location" placeholder="Bay 2, top rack"/>
      <footer>
        <button type="button" on.click={on.close()}>"Cancel"</button>
        <button class="primary">"Add the board"</button>
      </footer>
    </form>
  </dialog.Dialog>
}
