// The question that dismisses a place's reports.
import calls { Seen }
import widgets/dialog
import widgets/toasts
import ../../share/circuits { Circuit }
import ../../src/repairs { Condition, ReportsToDismiss, SuspectPlace }
import ./layout { AskBeforeLeaving }
import ./reports { ReportLine }

// A suspect place as it was when "Dismiss" was pressed. The question shows the reports that it will
// send, so she has seen them even if the list changed as she pressed.
pub data DismissalQuestion { number: Int, circuit: Circuit, suspect: SuspectPlace }

// This belongs to the screen and not to the place's row, which goes if someone else dismisses it
// first.
pub helper dismisser() {
  pub var question: DismissalQuestion? = none

  pub fn ask(condition: Condition, suspect: SuspectPlace) {
    @question = DismissalQuestion { number: condition.number, circuit: condition.circuit, suspect }
  }

  pub fn close() { @question = none }
}

// Draws the question while there is one.
pub view DismissDialog(dismisser: dismisser) {
  DismissalQuestion { number, circuit, suspect } = dismisser.question else return
  (place, report_ids) = (suspect.place, suspect.reports.map(it => it.id))

  // allow(unchecked-edit): these are the reports that the question shows, and no refresh changes them
  seen = Seen.of(ReportsToDismiss { number, place, report_ids })

  <dialog.Dialog aria-label="Dismiss a report" on.close={dismisser.close()}>
    <form
      id="dismissal"
      data-never-store=""
      on.submit={
        await Server.repairs.dismiss(seen, form)
        toasts.show("Place {place} on board {number} is dismissed.", kind: :success)
        dismisser.close()
      }
    >
      <AskBeforeLeaving form_id="dismissal"/>
      <h2>"Dismiss place {place} on board {number}?"</h2>
      <div class="dismissed-reports">
        <strong>{circuit.place_name(place)}</strong>
        for report in suspect.reports { <ReportLine report={report}/> }
      </div>
      <p>
        "This can't be undone. If another apprentice reports this place, the board will still be listed for repair."
      </p>
      <label>"Note (optional)" <textarea name="note" rows="2"></textarea></label>
      <footer>
        <button type="button" on.click={dismisser.close()}>"Cancel"</button>
        <button class="primary">"Dismiss it"</button>
      </footer>
    </form>
  </dialog.Dialog>
}
