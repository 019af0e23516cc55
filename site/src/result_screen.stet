// What an apprentice is told about the boards that she has handed in.
import locale
import ../../share/ticks { places_of, unplanted_limit }
import ../../src/marking { Score }
import ../../src/results { OwnResult }
import ./drawing { BoardDrawing }
import ./layout { Shell }
import ./marks { Pin, mark_all }
import ./words

view ResultScreen(id: Text) at "/results/{id}" in Shell {
  live own = await Server.results.one(id)
  live score = @own.score

  <title>"Your result for board {@own.number}"</title>
  <header>
    <hgroup>
      <h1>{headline(@score)}</h1>
      <p>
        "Board {@own.number} · handed in {locale.date_time(@own.handed_in)} · took {words.minutes(@own.time_taken)}"
      </p>
    </hgroup>
    <a class="button primary" href="/bench">"Back to your bench"</a>
  </header>
  <dl class="stats">
    <div><dt>"Found"</dt><dd>"{@score.found}"</dd></div>
    <div><dt>"Missed"</dt><dd>"{@score.missed}"</dd></div>
    <div><dt>"Ticked but not planted"</dt><dd>"{@score.unplanted}"</dd></div>
    <div><dt>"Kinds new to you"</dt><dd>"{@score.new_kinds}"</dd></div>
    <div><dt>"Named right"</dt><dd>"{@score.named_right}"</dd></div>
    <div><dt>"Kinds newly passed"</dt><dd>"{@score.newly_passed}"</dd></div>
  </dl>
  if @score.unplanted > unplanted_limit {
    <p class="alert warning">"{words.limit_on_ticks} This one had {@score.unplanted}."</p>
  }
  <div class="bench">
    <BoardDrawing circuit={@own.circuit} marks={mark_all(places_of(@own.ticks), :ticked)}/>
    <section class="card stack panel findings">
      <h2>"What you ticked"</h2>
      <ul class="list">
        for tick in @own.ticks {
          <li>
            <Pin mark={:ticked}/>
            <div>
              {@own.circuit.place_name(tick.place)}<small>{words.chosen_kind(tick.kind)}</small>
            </div>
          </li>
        }
      </ul>
      if not @own.note.is_blank() { <blockquote>{@own.note}</blockquote> }
      <p class="muted">
        "You aren't shown which ticks or kinds were right, since others will use this board after you."
      </p>
      if @score.unplanted > 0 {
        <p class="muted">
          "A tick that wasn't planted may not be a mistake. Boards do wear, and if someone else finds the same thing, this one goes for repair."
        </p>
      }
    </section>
  </div>
}

fn headline(score: Score) -> Text {
  "You found {score.found} of {(score.found + score.missed).with_noun("planted fault", "planted faults")}"
}

pub view ResultList(finished: [OwnResult]) {
  if finished.is_empty() { <p class="empty">"Your results will be listed here."</p> }
  <ul class="list results">
    for own in finished {
      score = own.score
      <li>
        <div>
          <a href="/results/{own.id}">"Board {own.number}"</a>
          <small>"{own.circuit.label} · {locale.moment_date(own.handed_in)}"</small>
        </div>
        if score.unplanted > 0 { <span class="badge">"{score.unplanted} not planted"</span> }
        <span class="badge" class.success={score.missed == 0}>
          "Found {score.found} of {score.found + score.missed}"
        </span>
      </li>
    }
  </ul>
}
