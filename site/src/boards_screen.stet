// The instructors' register of boards.
import icons { Icon }
import locale
import router
import widgets/dialog
import ../../share/circuits { Circuit, places }
import ../../share/faults { FaultKind }
import ../../src/boards { BoardDetails }
import ../../src/choosing { Status }
import ./board_status { StatusBadge, status_label }
import ./field { Field }
import ./layout { AskBeforeLeaving, Shell }
import ./time_ago { TimeAgo }
import ./words { circuit_and_location }

view BoardsScreen(edit show: Status? = none) at "/boards" in Shell {
  live register = await Server.boards.list()
  live shown = @register.filter(board => @show is none or @show == board.status)
  var is_adding = false

  <title>"Boards"</title>
  <header>
    <h1>"Boards"</h1>
    <button class="primary" on.click={@is_adding = true}>
      <Icon name={icons.plus}/>
      "Add a board"
    </button>
  </header>
  if @register.is_empty() {
    <p class="empty">"There are no boards yet. Add one, and then plant its faults."</p>
  } else {
    <div class="segmented filters" role="group" aria-label="Boards to show">
      <button aria-pressed={@show is none} on.click={@show = none}>"All {@register.size}"</button>
      for status in Status.all {
        <button aria-pressed={@show == status} on.click={@show = status}>
          "{status_label(status)} {@register.count(board => board.status == status)}"
        </button>
      }
    </div>
    if @shown.is_empty() { <p class="empty">"No board has that status just now."</p> }
  }
  <ul class="board-cards">
    for board in @shown { <BoardCard board={board}/> }
  </ul>
  if @is_adding {
    <NewBoardDialog
      next_number={(@register.last()?.number else 0) + 1}
      on.close={@is_adding = false}
    />
  }
}

view BoardCard(board: BoardDetails) {
  kinds = FaultKind.all.filter(kind => board.faults.any(fault => fault.kind == kind))

  <li class="card board-card">
    <div>
      <header>
        <h2><a href="/boards/{board.number}">"Board {board.number}"</a></h2>
        <StatusBadge status={board.status}/>
      </header>
      <p class="muted">{circuit_and_location(board.circuit, board.location)}</p>
    </div>
    <div class="contents">
      <Miniature board={board}/>
      <p>
        if kinds.is_empty() { "Nothing planted" } else { {kinds.map(it => it.label).join(", ")} }
      </p>
    </div>
    if board.holder is some(holder) {
      <p>"{holder.name} took it " <TimeAgo at={holder.since}/></p>
    } else if not board.worn.is_empty() {
      <p class="danger">"Real wear at {locale.list(board.worn.map(place => "place {place}"))}"</p>
    } else if board.uses == 0 {
      <p class="muted">"Not used yet"</p>
    } else {
      <p class="muted">"{board.uses.with_noun("attempt", "attempts")} so far"</p>
    }
  </li>
}

view Miniature(board: BoardDetails) {
  <div class="miniature" aria-hidden="true">
    for place in places key place {
      <span
        class.mark-planted={board.faults.any(fault => fault.place == place)}
        class.mark-worn={board.worn.has(place)}
      ></span>
    }
  </div>
}

view NewBoardDialog(next_number: Int, on.close) {
  // This doesn't follow the register, so the number that she has read is the one that's sent.
  var suggested = next_number

  <dialog.Dialog aria-label="New board" on.close={on.close()}>
    // allow(unchecked-edit): The number is only a suggestion, and the form replaces nothing.
    <form
      id="new-board"
      on.submit={
        number = await Server.boards.add(form)
        router.push("/boards/{number}")
      }
    >
      <AskBeforeLeaving form_id="new-board"/>
      <h2>"New board"</h2>
      <Field label="Number" name="number" inputmode="numeric" value="{@suggested}" required/>
      <label>
        "Circuit"
        <select name="circuit">
          for circuit in Circuit.all {
            <option value={circuit.name}>{circuit.label}</option>
          }
        </select>
      </label>
      <Field label="Where it's kept" name="location" placeholder="Bay 2, top rack"/>
      <footer>
        <button type="button" on.click={on.close()}>"Cancel"</button>
        <button class="primary">"Add the board"</button>
      </footer>
    </form>
  </dialog.Dialog>
}
