// The board that an apprentice has out, where she ticks the faulty places and names their faults.
import calls { Seen }
import router
import widgets/dialog
import ../../share/circuits { Circuit, Place }
import ../../share/faults { FaultKind, Note }
import ../../share/ticks { Tick, places_of, with_kind, with_tick }
import ../../src/bench { OpenBoard, Sheet }
import ./drawing { TickableDrawing }
import ./hidden_page { retry_after_sign_in }
import ./marks { Pin }
import ./time_ago { TimeAgo }
import ./words { chosen_kind, circuit_and_location, limit_on_ticks }

pub view Worksheet(board: OpenBoard) {
  live loan_id = board.sheet.loan_id

  // A tick or a kind shows at once, and goes back if it can't be saved.
  live ticks = {
    var shown: List<Tick> = board.sheet.ticks
    ticking = Server.bench.tick.pending.filter(call => call.args.loan_id == @loan_id)
    for call in ticking {
      shown = with_tick(shown, call.args.place, call.args.is_ticked)
    }

    for call in Server.bench.name_fault.pending {
      is_unticked_since = ticking.any(
        it => it.number > call.number and it.args.place == call.args.place and not it.args.is_ticked
      )
      if call.args.loan_id == @loan_id and not is_unticked_since {
        shown = with_kind(shown, call.args.place, call.args.kind)
      }
    }

    shown
  }

  action tick(place: Place, is_ticked: Bool) {
    overlap if running

    await retry_after_sign_in(() => await Server.bench.tick(@loan_id, place, is_ticked))
  }

  action name_fault(place: Place, kind: FaultKind?) {
    overlap if running

    await retry_after_sign_in(() => await Server.bench.name_fault(@loan_id, place, kind))
  }

  action hand_in(note: Note) {
    skip if running

    sheet = Sheet { loan_id: @loan_id, ticks: @ticks }
    detail = "{summary(@ticks)} You can't change your findings afterward."
    if await dialog.confirm("Hand in board {board.number}?", detail: detail, accept: "Hand it in") {
      // allow(unchecked-edit): These are the ticks that were on her screen when she pressed.
      await Server.bench.hand_in(Seen.of(sheet), note)
      router.push("/results/{sheet.loan_id}")
    }
  }

  action put_back() {
    skip if running

    detail = "Your ticks will be dropped, and it won't count as a board that you've done."
    if await dialog.confirm(
      "Put back board {board.number}?",
      detail: detail,
      accept: "Put it back",
    ) {
      await Server.bench.put_back(@loan_id)
    }
  }

  <hgroup>
    <h1>"You have board {board.number}"</h1>
    <p>
      "{circuit_and_location(board.circuit, board.location)} · signed out "
      <TimeAgo at={board.since}/>
    </p>
  </hgroup>
  <div class="bench">
    <TickableDrawing
      circuit={board.circuit}
      ticked={places_of(@ticks)}
      mark={:ticked}
      on.tick={tick(value.0, value.1)}
    />
    <form class="card panel findings" key={@loan_id} on.submit={hand_in(form)}>
      <h2>"Your findings"</h2>
      <p class="muted">
        "Test the board, and tick each place on the drawing where you find a fault. Then choose what kind of fault it is. Both are saved as you go."
      </p>
      <p class="muted">"Name a fault right to pass its kind. {limit_on_ticks}"</p>
      <ul class="list">
        for it in @ticks {
          <KindChoice circuit={board.circuit} tick={it} on.choose={name_fault(it.place, value)}/>
        }
      </ul>
      <label>
        "What you measured (optional)"
        <textarea name="note" rows="3"></textarea>
        <small>"Only instructors will read this."</small>
      </label>
      <footer>
        <button type="button" class="ghost" on.click={put_back()}>"Put back unfinished"</button>
        <button class="primary">"Hand in"</button>
      </footer>
    </form>
  </div>
}

view KindChoice(circuit: Circuit, tick: Tick, on.choose: FaultKind?) {
  <li>
    <Pin mark={:ticked}/>
    <label class="kind-choice">
      <span>{circuit.place_name(tick.place)}</span>
      <select
        aria-label="Kind of fault at place {tick.place}"
        value={tick.kind}
        on.change={on.choose(value)}
      >
        <option value="">{chosen_kind(none)}</option>
        for kind in FaultKind.all {
          <option value={kind.name}>{kind.label}</option>
        }
      </select>
    </label>
  </li>
}

fn summary(ticks: [Tick]) -> Text {
  if ticks.is_empty() { return "You haven't ticked any place." }
  ticked = "You've ticked {ticks.size.with_noun("place", "places")}"
  unnamed = ticks.count(tick => tick.kind is none)
  if unnamed == 0 { return "{ticked}." }
  "{ticked}, and {unnamed.with_noun("tick is", "ticks are")} “{chosen_kind(none)}”."
}
