// Everything that instructors know about one board.
import editing { Draft }
import icons { Icon }
import router
import widgets/dialog
import widgets/menus
import ../../src/boards { BoardDetails, Holder }
import ../../src/repairs { Condition }
import ./board_history { BoardHistory }
import ./board_status { StatusBadge }
import ./dismissing { DismissDialog }
import ./drawing { BoardDrawing }
import ./field { Field }
import ./layout { Shell }
import ./marks { Legend, Pin, mark_all }
import ./repairing { RepairButton }
import ./reports { SuspectList, suspect_marks }
import ./time_ago { TimeAgo }
import ./words { circuit_and_location }

view BoardScreen(number: Int) at "/boards/{number}" in Shell {
  live board = await Server.boards.details(number)
  live condition = await Server.repairs.condition(number)

  <title>"Board {number}"</title>
  <header>
    <hgroup>
      <div class="row">
        <h1>"Board {number}"</h1>
        <StatusBadge status={@board.status}/>
        if @board.is_set_aside and @board.status is not :set_aside {
          <StatusBadge status={:set_aside}/>
        }
      </div>
      <p>{circuit_and_location(@board.circuit, @board.location)}</p>
    </hgroup>
    <BoardMenu board={@board}/>
  </header>
  if @board.holder is some(holder) { <LoanNotice key={holder.loan_id} holder={holder}/> }
  <div class="bench">
    <div class="stack">
      <BoardDrawing
        circuit={@board.circuit}
        marks={mark_all(@board.faults.map(it => it.place), :planted) + suspect_marks(@condition)}
      />
      <Legend marks={[:planted, :worn, :reported]}/>
    </div>
    <div class="stack">
      <PlantedFaults board={@board}/>
      <Reports condition={@condition} is_out={@board.holder is not none}/>
    </div>
  </div>
  <BoardHistory number={number} circuit={@board.circuit}/>
}

view Reports(condition: Condition, is_out: Bool) {
  live dismisser = dismissing.dismisser()

  <section class="card stack panel">
    <header>
      <h2>"Reported, but not planted"</h2>
      if not is_out { <RepairButton condition={condition}/> }
    </header>
    if condition.suspects.is_empty() {
      <p class="muted">
        if condition.has_dismissed_reports {
          "Nothing but what has been dismissed."
        } else if condition.repair_count == 0 {
          "Nothing so far."
        } else {
          "Nothing since its last repair."
        }
      </p>
    }
    <SuspectList condition={condition} on.dismiss={@dismisser.ask(condition, value)}/>
  </section>
  <DismissDialog dismisser={@dismisser}/>
}

view LoanNotice(holder: Holder) {
  action call_back() {
    skip if running

    detail = "Do this once it's back on the shelf. {holder.name}'s ticks will be dropped."
    if await dialog.confirm(
      "Call back board {holder.number}?",
      detail: detail,
      accept: "Call back",
    ) {
      await Server.boards.call_back(holder.number, holder.loan_id)
    }
  }

  <div class="alert primary notice">
    <p>
      "{holder.name} signed this board out "
      <TimeAgo at={holder.since}/>
      ". Its faults can't be changed or repaired until it's back."
    </p>
    <button class="small" on.click={call_back()}>"Call it back"</button>
  </div>
}

view PlantedFaults(board: BoardDetails) {
  <section class="card stack panel planted">
    <header>
      <h2>"Planted faults"</h2>
      if board.holder is none {
        <a class="button small" href="/boards/{board.number}/faults">
          if board.faults.is_empty() { "Plant faults" } else { "Change the faults" }
        </a>
      }
    </header>
    if board.faults.is_empty() {
      <p class="muted">"Nothing is planted, so it isn't given out."</p>
    }
    <ul class="list">
      for fault in board.faults {
        <li>
          <Pin mark={:planted}/>
          <div>
            <strong>{fault.kind.label}</strong>
            <small>{board.circuit.place_name(fault.place)}</small>
            if not fault.detail.is_blank() { <small>{fault.detail}</small> }
          </div>
        </li>
      }
    </ul>
  </section>
}

view BoardMenu(board: BoardDetails) {
  var is_moving = false

  action remove() {
    skip if running

    if await dialog.confirm(
      "Remove board {board.number}?",
      accept: "Remove",
      is_destructive: true,
    ) {
      await Server.boards.remove(board.number)
      router.replace("/boards")
    }
  }

  <div class="row">
    <button on.click={await Server.boards.set_aside(board.number, not board.is_set_aside)}>
      if board.is_set_aside { "Return it to use" } else { "Set it aside" }
    </button>
    <menus.Menu class="icon" aria-label="More">
      view label() { <Icon name={icons.ellipsis}/> }
      <menus.MenuItem on.click={@is_moving = true}>"Change where it's kept"</menus.MenuItem>
      if board.may_remove {
        <menus.MenuItem on.click={remove()}>"Remove this board"</menus.MenuItem>
      }
    </menus.Menu>
  </div>
  if @is_moving {
    <LocationDialog board={board} on.close={@is_moving = false}/>
  }
}

view LocationDialog(board: BoardDetails, on.close) {
  var draft = Draft.of(board.location)

  <dialog.Dialog aria-label="Move this board" on.close={on.close()}>
    <form
      edits={edit @draft}
      key={board.number}
      on.submit={
        await Server.boards.move(board.number, form)
        on.close()
      }
    >
      <h2>"Move board {board.number}"</h2>
      <Field label="Where it's kept" value={edit @draft} autofocus/>
      <footer>
        <button type="button" on.click={on.close()}>"Cancel"</button>
        <button class="primary">"Save"</button>
      </footer>
    </form>
  </dialog.Dialog>
}
