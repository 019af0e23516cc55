// One apprentice's findings beside the answers, for instructors.
import locale
import ../../share/ticks { places_of }
import ../../src/history { MarkedFindings }
import ../../src/progress
import ./comparison { Comparison, found_of_planted }
import ./drawing { BoardDrawing }
import ./grasp { KindTile, SituationBadge, grasp_label }
import ./layout { Shell }
import ./marks { mark_all }
import ./words

view ApprenticeScreen(id: Text) at "/apprentices/{id}" in Shell {
  live record = await Server.progress.of_apprentice(id)
  live so_far = @record.progress

  <title>{@so_far.name}</title>
  <hgroup>
    <div class="row"><h1>{@so_far.name}</h1><SituationBadge situation={@so_far.situation}/></div>
    <p>
      "Found {@so_far.found} of {@so_far.planted} planted faults, on {@so_far.boards_done.with_noun("board", "boards")}"
      if @so_far.not_planted is some(count) { " · Not planted: {count}" }
    </p>
  </hgroup>
  <ul class="card kinds">
    for it in @so_far.kinds {
      <li>
        <KindTile kind={it.kind} grasp={it.grasp}/>
        <div>{it.kind.label}<small class="muted">{grasp_label(it.grasp)}</small></div>
      </li>
    }
  </ul>
  if @record.findings.is_empty() { <p class="empty">"No boards have been handed in yet."</p> }
  for findings in @record.findings { <MarkedBoard findings={findings}/> }
}

view MarkedBoard(findings: MarkedFindings) {
  marks = mark_all(findings.found.map(it => it.fault.place), :found)
    + mark_all(findings.missed.map(fault => fault.place), :missed)
    + mark_all(places_of(findings.unplanted), :unplanted)

  <section class="marked-board">
    <div class="stack">
      <hgroup>
        <h2>
          <a href="/boards/{findings.number}">"Board {findings.number}"</a>
          ": found {found_of_planted(findings)}"
        </h2>
        <p>"{locale.date_time(findings.handed_in)} · took {words.minutes(findings.time_taken)}"</p>
      </hgroup>
      <Comparison findings={findings}/>
    </div>
    <BoardDrawing circuit={findings.circuit} marks={marks}/>
  </section>
}
