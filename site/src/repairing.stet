// The button and the form that record a board's repair.
import widgets/dialog
import widgets/toasts
import ../../src/repairs { Condition }
import ./decisions { deciding_on }
import ./layout { AskBeforeLeaving }
import ./marks { Pin }
import ./reports { mark_of }

pub view RepairButton(condition: Condition) {
  // The form would miss a change from before it was opened, so the decision is kept here.
  live decision = deciding_on(condition)
  var is_open = false

  <button
    class="small"
    class.primary={condition.is_flagged}
    aria-label="Record a repair of board {condition.number}"
    on.click={@is_open = true}
  >
    "Record a repair"
  </button>
  if @is_open {
    <RepairDialog condition={condition} decision={@decision} on.close={@is_open = false}/>
  }
}

view RepairDialog(condition: Condition, decision: deciding_on<Condition>, on.close) {
  number = condition.number

  <dialog.Dialog aria-label="Repair board {number}" on.close={on.close()}>
    <form
      id="repair"
      data-never-store=""
      on.submit={
        await Server.repairs.record(decision.seen, form) catch error {
          decision.note_failure(error)
          fail error
        }

        toasts.show("The repair of board {number} is recorded.", kind: :success)
        on.close()
      }
    >
      <AskBeforeLeaving form_id="repair"/>
      <h2>"Repair board {number}"</h2>
      if not condition.suspects.is_empty() {
        <div class="stack">
          <p>"This clears every report, so check each of these places."</p>
          <ul class="marked-lines">
            for suspect in condition.suspects {
              <li><Pin mark={mark_of(suspect)}/>{condition.circuit.place_name(suspect.place)}</li>
            }
          </ul>
        </div>
      }
      <RemedyChoice/>
      <label>"What you found (optional)" <textarea name="note" rows="2"></textarea></label>
      <footer>
        <button type="button" on.click={on.close()}>"Cancel"</button>
        <button class="primary">"Record the repair"</button>
      </footer>
    </form>
  </dialog.Dialog>
}

view RemedyChoice() {
  <fieldset name="remedy">
    <legend>"What did you do?"</legend>
    <label>
      <input type="radio" name="remedy" value="fixed" aria-label="Fixed it" required/>
      <span><strong>"Fixed it. "</strong>"The planted faults are still in."</span>
    </label>
    <label>
      <input type="radio" name="remedy" value="reset" aria-label="Reset it"/>
      <span><strong>"Reset it. "</strong>"It's sound throughout, with no planted faults."</span>
    </label>
  </fieldset>
}
