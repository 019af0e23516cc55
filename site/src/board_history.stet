// The log at the foot of a board's screen.
import calls
import locale
import ../../share/circuits { Circuit }
import ../../src/history { Entry }
import ./comparison { Comparison, FaultLine, found_of_planted }
import ./marks { Pin }

const page_size = 15

pub view BoardHistory(number: Int, circuit: Circuit) {
  var limit: Size = page_size
  live latest = Server.history.of_board(number, @limit)
  live shown = calls.keep_previous(@latest)

  log = @shown.value else return

  <section>
    <h2>"History"</h2>
    if log.entries.is_empty() {
      <p class="muted">"Nothing has happened to this board yet."</p>
    }
    <ol class="history">
      for i, entry in log.entries key i {
        <li>
          <span class="muted when">{locale.date_time(entry.at)}</span>
          <div class="what">
            <strong>"{entry.by} {summary(entry, circuit)}"</strong>
            <EntryDetails entry={entry} circuit={circuit}/>
          </div>
        </li>
      }
    </ol>
    if log.older > 0 {
      <p><button on.click={@limit += page_size}>"Show older entries"</button></p>
    }
  </section>
}

fn summary(entry: Entry, circuit: Circuit) -> Text {
  match entry.event {
    :planted([]) => "took out the planted faults"
    :planted(faults) => "recorded {faults.size.with_noun("planted fault", "planted faults")}"
    :handed_in(findings) => "found {found_of_planted(findings)}"
    :dismissed(dismissal) => "dismissed {dismissal.report_count.with_noun("report", "reports")} of place {circuit.place_name(dismissal.place)}"
    :repaired(repair) => "{repair.remedy.name} the board"
  }
}

view EntryDetails(entry: Entry, circuit: Circuit) {
  match entry.event {
    :planted(faults) => <ul class="marked-lines">
      for fault in faults {
        <FaultLine mark={:planted} circuit={circuit} fault={fault}/>
      }
    </ul>
    :handed_in(findings) => <Comparison findings={findings}/>
    :dismissed(dismissal) => if not dismissal.note.is_blank() {
      <blockquote>{dismissal.note}</blockquote>
    }
    :repaired(repair) => {
      <ul class="marked-lines">
        for place in repair.worn key place {
          <li><Pin mark={:worn}/><span>"Real wear: {circuit.place_name(place)}"</span></li>
        }
      </ul>
      if not repair.note.is_blank() { <blockquote>{repair.note}</blockquote> }
    }
  }
}
