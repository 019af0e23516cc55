// Shows which kinds of fault an apprentice has met, found and passed.
import icons { Icon }
import ../../share/faults { FaultKind }
import ../../src/progress { Grasp, KindGrasp, Situation }

pub table grasp_label(grasp: Grasp) -> Str {
  :passed => "Passed"
  :found  => "Found"
  :missed => "Met, but missed"
  :unmet  => "Not met yet"
}

pub view KindTiles(kinds: [KindGrasp]) {
  <span class="tiles">
    for KindGrasp { kind, grasp } in kinds key kind {
      words = "{kind.label}: {grasp_label(grasp)}"
      <span class="tile {grasp.name}" role="img" aria-label={words} data-tip={words}>
        {initials(kind)}<GraspMark grasp={grasp}/>
      </span>
    }
  </span>
}

pub view KindTile(kind: FaultKind, grasp: Grasp? = none) {
  <span class="tile {grasp?.name else "key"}" aria-hidden="true">
    {initials(kind)}
    if grasp is some(it) { <GraspMark grasp={it}/> }
  </span>
}

// Each has a shape as well as a color.
view GraspMark(grasp: Grasp) {
  match grasp {
    :passed => <Icon name={icons.check}/>
    :found => <Icon name={icons.search}/>
    :missed => <Icon name={icons.x}/>
    :unmet => <Icon name={icons.minus}/>
  }
}

pub view GraspLegend() {
  <div class="legend">
    for grasp in Grasp.all.reversed() {
      <span>
        <span class="tile swatch {grasp.name}"><GraspMark grasp={grasp}/></span>{grasp_label(grasp)}
      </span>
    }
  </div>
}

pub view SituationBadge(situation: Situation) {
  match situation {
    :working(board) => <a class="badge primary" href="/boards/{board}">"Has board {board}"</a>
    :free => <span class="badge">"Can take a board"</span>
    :stuck => <span class="badge warning">"No board suits"</span>
    :finished => <span class="badge success">"Passed every kind"</span>
  }
}

fn initials(kind: FaultKind) -> Text {
  kind.label.split(' ').list().map(word => word.first_bytes(1).upper_ascii()).join("")
}

expect Set.of(FaultKind.all.map(kind => initials(kind))).size == FaultKind.all.size
