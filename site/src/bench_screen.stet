// An apprentice's first screen. It has the board that she has out, or else offers her one.
import icons { Icon }
import ../../share/faults { FaultKind }
import ../../src/bench
import ../../src/results
import ./layout { Shell }
import ./result_screen { ResultList }
import ./worksheet { Worksheet }

view BenchScreen() at "/bench" in Shell {
  live current = await Server.bench.current()
  live finished = await Server.results.mine()

  <title>"Your bench"</title>
  if @current is some(current) {
    <Worksheet key={current.sheet.loan_id} board={current}/>
  } else {
    <h1>"Your bench"</h1>
    <NextBoard
      kinds_met={@finished.sum(it => it.score.new_kinds)}
      kinds_passed={@finished.sum(it => it.score.newly_passed)}
    />
    <h2>"Boards you've handed in"</h2>
    <ResultList finished={@finished}/>
  }
}

view NextBoard(kinds_met: Int, kinds_passed: Int) {
  kind_count = FaultKind.all.size

  <div class="card next-board">
    <div class="stack">
      if kinds_passed < kind_count {
        <h2>"Ready for a board?"</h2>
        <p class="muted">
          "You'll be given one with a kind of fault that you haven't passed. Test it, tick the places that you find faulty, name each fault, and hand it in."
        </p>
        <form on.submit={await Server.bench.sign_out()}>
          <button class="primary"><Icon name={icons.plug_zap}/>"Sign out a board"</button>
        </form>
      } else {
        <h2>"You've passed every kind of fault"</h2>
        <p class="muted">
          "That's the whole course. Your instructor can go through your findings with you."
        </p>
      }
    </div>
    <div class="stack meter">
      <div class="lamps" aria-hidden="true">
        for i in 0..kind_count { <span class="lamp" class.lit={i < kinds_passed}></span> }
      </div>
      <p>"You've passed {kinds_passed} and met {kinds_met} of the {kind_count} kinds of fault."</p>
    </div>
  </div>
}
