// The kinds of fault that the school teaches. It's the same for everyone, so it gives nothing away.
import ../../share/faults { FaultKind }
import ./layout { Shell }

view GuideScreen() at "/guide" in Shell {
  <title>"Kinds of fault"</title>
  <hgroup>
    <h1>"Kinds of fault"</h1>
    <p>
      "Any of these may be planted in your board. Isolate it and prove it dead before you test."
    </p>
  </hgroup>
  <dl class="guide">
    for kind in FaultKind.all {
      <div class="card"><dt>{kind.label}</dt><dd class="muted">{kind.sign}</dd></div>
    }
  </dl>
}
