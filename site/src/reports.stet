// A board's reports of unplanted faults, and the form that records its repair.
import calls
import locale
import widgets/dialog
import widgets/toasts
import ../../src/repairs { Condition, Suspect }
import ./layout { AskBeforeLeaving }
import ./marks { Mark, MarkedPlace, Pin }
import ./words { chosen_kind }

fn mark_of(suspect: Suspect) -> Mark {
  if suspect.is_worn { :worn } else { :reported }
}

pub fn suspect_marks(condition: Condition) -> List<MarkedPlace> {
  condition.suspects.map(suspect => MarkedPlace { place: suspect.place, mark: mark_of(suspect) })
}

// The worn places come first.
pub view SuspectList(condition: Condition) {
  <ul class="list suspects">
    for suspect in condition.suspects.sorted_by(it => not it.is_worn) {
      <li>
        <Pin mark={mark_of(suspect)}/>
        <div>
          <strong>{condition.circuit.place_name(suspect.place)}</strong>
          for report in suspect.reports {
            <small>
              "{report.apprentice}, {locale.moment_date(report.at)} · {chosen_kind(report.kind)}"
              if not report.note.is_blank() { ": “{report.note}”" }
            </small>
          }
        </div>
      </li>
    }
  </ul>
}

pub view RepairButton(condition: Condition) {
  live number = condition.number
  live decision = calls.deciding_on(condition)
  var is_open = false

  <button
    class="small"
    class.primary={condition.is_flagged}
    aria-label="Record a repair of board {@number}"
    on.click={@is_open = true}
  >
    "Record a repair"
  </button>
  if @is_open {
    <dialog.Dialog aria-label="Repair board {@number}" on.close={@is_open = false}>
      <form
        id="repair"
        data-never-store=""
        on.submit={
          await Server.repairs.record(@decision.seen, form)
          toasts.show("The repair of board {@number} is recorded.", kind: :success)
          @is_open = false
        }
      >
        <AskBeforeLeaving form_id="repair"/>
        <h2>"Repair board {@number}"</h2>
        if not condition.suspects.is_empty() {
          <div class="stack">
            <p>"This clears every report, so check each of these places."</p>
            <ul class="marked-lines">
              for suspect in condition.suspects {
                <li><Pin mark={mark_of(suspect)}/>{condition.circuit.place_name(suspect.place)}</li>
              }
            </ul>
          </div>
        }
        <RemedyChoice/>
        <label>"What you found (optional)" <textarea name="note" rows="2"></textarea></label>
        <footer>
          <button type="button" on.click={@is_open = false}>"Cancel"</button>
          <button class="primary">"Record the repair"</button>
        </footer>
      </form>
    </dialog.Dialog>
  }
}

view RemedyChoice() {
  <fieldset name="remedy">
    <legend>"What did you do?"</legend>
    <label>
      <input type="radio" name="remedy" value="fixed" aria-label="Fixed it" required/>
      <span><strong>"Fixed it. "</strong>"The planted faults are still in."</span>
    </label>
    <label>
      <input type="radio" name="remedy" value="reset" aria-label="Reset it"/>
      <span><strong>"Reset it. "</strong>"It's sound throughout, with no planted faults."</span>
    </label>
  </fieldset>
}
