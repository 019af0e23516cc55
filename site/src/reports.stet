// A board's reports of unplanted faults, and the forms that dismiss them or record its repair.
import calls { Seen }
import locale
import widgets/dialog
import widgets/toasts
import ../../share/circuits { Circuit }
import ../../src/repairs { Condition, PlaceReports, Report, Suspect }
import ./decisions
import ./layout { AskBeforeLeaving }
import ./marks { Mark, MarkedPlace, Pin }
import ./words { chosen_kind }

fn mark_of(suspect: Suspect) -> Mark {
  if suspect.is_worn { :worn } else { :reported }
}

pub fn suspect_marks(condition: Condition) -> List<MarkedPlace> {
  condition.suspects.map(suspect => MarkedPlace { place: suspect.place, mark: mark_of(suspect) })
}

// A place that's waiting for a second opinion, as it was when "Dismiss" was pressed.
pub data WaitingPlace { number: Int, circuit: Circuit, suspect: Suspect }

// The worn places come first.
pub view SuspectList(condition: Condition, on.dismiss: WaitingPlace) {
  <ul class="list suspects" tabindex="-1">
    for suspect in condition.suspects.sorted_by(it => not it.is_worn) {
      <li>
        <Pin mark={mark_of(suspect)}/>
        <div>
          <strong>{condition.circuit.place_name(suspect.place)}</strong>
          for report in suspect.reports { <ReportLine report={report}/> }
        </div>
        if not condition.is_flagged {
          <button
            class="small"
            aria-label="Dismiss place {suspect.place} on board {condition.number}"
            on.click={on.dismiss(WaitingPlace {
              number: condition.number,
              circuit: condition.circuit,
              suspect,
            })}
          >
            "Dismiss"
          </button>
        }
      </li>
    }
  </ul>
}

view ReportLine(report: Report) {
  <small>
    "{report.apprentice}, {locale.moment_date(report.at)} · {chosen_kind(report.kind)}"
    if not report.note.is_blank() { ": “{report.note}”" }
    if report.is_dismissed { " (dismissed earlier)" }
  </small>
}

// The screen draws this and not the place's row, which goes if someone else dismisses it first. It
// shows the reports that it will send, so she has seen them even if the list changed as she
// pressed.
pub view DismissDialog(waiting: WaitingPlace, on.close) {
  (number, place) = (waiting.number, waiting.suspect.place)
  report_ids = waiting.suspect.reports.map(it => it.id)

  // allow(unchecked-edit): these are the reports that the question shows, and no refresh changes them
  seen = Seen.of(PlaceReports { number, place, report_ids })

  <dialog.Dialog aria-label="Dismiss a report" on.close={on.close()}>
    <form
      id="dismissal"
      data-never-store=""
      on.submit={
        await Server.repairs.dismiss(seen, form)
        toasts.show("Place {place} on board {number} is dismissed.", kind: :success)
        on.close()
      }
    >
      <AskBeforeLeaving form_id="dismissal"/>
      <h2>"Dismiss place {place} on board {number}?"</h2>
      <div class="dismissed-reports">
        <strong>{waiting.circuit.place_name(place)}</strong>
        for report in waiting.suspect.reports { <ReportLine report={report}/> }
      </div>
      <p>
        "This can't be undone. If another apprentice reports this place, the board will still be listed for repair."
      </p>
      <label>"Note (optional)" <textarea name="note" rows="2"></textarea></label>
      <footer>
        <button type="button" on.click={on.close()}>"Cancel"</button>
        <button class="primary">"Dismiss it"</button>
      </footer>
    </form>
  </dialog.Dialog>
}

pub view RepairButton(condition: Condition) {
  live number = condition.number
  live decision = decisions.deciding_on(condition)
  var is_open = false

  <button
    class="small"
    class.primary={condition.is_flagged}
    aria-label="Record a repair of board {@number}"
    on.click={@is_open = true}
  >
    "Record a repair"
  </button>
  if @is_open {
    <dialog.Dialog aria-label="Repair board {@number}" on.close={@is_open = false}>
      <form
        id="repair"
        data-never-store=""
        on.submit={
          await Server.repairs.record(@decision.seen, form) catch error {
            @decision.note_failure(error)
            fail error
          }

          toasts.show("The repair of board {@number} is recorded.", kind: :success)
          @is_open = false
        }
      >
        <AskBeforeLeaving form_id="repair"/>
        <h2>"Repair board {@number}"</h2>
        if not condition.suspects.is_empty() {
          <div class="stack">
            <p>"This clears every report, so check each of these places."</p>
            <ul class="marked-lines">
              for suspect in condition.suspects {
                <li><Pin mark={mark_of(suspect)}/>{condition.circuit.place_name(suspect.place)}</li>
              }
            </ul>
          </div>
        }
        <RemedyChoice/>
        <label>"What you found (optional)" <textarea name="note" rows="2"></textarea></label>
        <footer>
          <button type="button" on.click={@is_open = false}>"Cancel"</button>
          <button class="primary">"Record the repair"</button>
        </footer>
      </form>
    </dialog.Dialog>
  }
}

view RemedyChoice() {
  <fieldset name="remedy">
    <legend>"What did you do?"</legend>
    <label>
      <input type="radio" name="remedy" value="fixed" aria-label="Fixed it" required/>
      <span><strong>"Fixed it. "</strong>"The planted faults are still in."</span>
    </label>
    <label>
      <input type="radio" name="remedy" value="reset" aria-label="Reset it"/>
      <span><strong>"Reset it. "</strong>"It's sound throughout, with no planted faults."</span>
    </label>
  </fieldset>
}
