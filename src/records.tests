// The proofs cover the flag and the choice of board, given the right rows. This checks that the
// right rows are found. It plays a term of random lessons on the real server, beside a plain model
// that keeps running tallies, where the server works everything out from its history.
import random
import server/scenarios { TestClient, kill, start }
import ../share/circuits { Place }
import ./account { joined, signed_in }
import ./bench { handing_in, is_turned_away, open_board, sign_out_board }
import ./main { play }
import ./planting { add_board, planting_call }
import ./repairs { flagged, repair_call }
import ./results
import ./state { Remedy }

const board_count = 3
const apprentice_count = 6

// Boards and apprentices go by their positions, so a board's number is one more.
data ModelBoard {
  faults: List<(Place, FaultKind)> = [],
  holder: Int? = none,
  reports: List<(Int, Place)> = [],
  uses: Int = 0,
}

data Model { boards: List<ModelBoard>, met: List<Set<FaultKind>> }

fn ModelBoard.is_flagged(self) -> Bool {
  @reports.any(a => @reports.any(b => a.0 != b.0 and a.1 == b.1))
}

fn Model.next_board(self, who: Int) -> Int? {
  var best: Int? = none
  for i, board in @boards {
    if board.holder is not none or board.is_flagged() { continue }
    if board.faults.all(fault => @met[who].has(fault.1)) { continue }
    if best is some(other) and @boards[other].uses <= board.uses { continue }
    best = i
  }

  best
}

fn Model.sign_out(edit self, apprentice: TestClient, who: Int) {
  if @next_board(who) is some(i) {
    expect sign_out_board(apprentice).number == i + 1
    @boards[i].holder = who
  } else {
    expect is_turned_away(apprentice)
  }
}

fn Model.hand_in(edit self, apprentice: TestClient, who: Int, i: Int, ticks: [Place]) {
  apprentice.send(handing_in(apprentice, ticks))
  (faults, met_before) = (copy @boards[i].faults, @met[who].size)
  unplanted = ticks.filter(place => faults.all(fault => fault.0 != place))
  for place in unplanted { @boards[i].reports.push((who, place)) }
  for (_, kind) in faults { @met[who].add(kind) }
  @boards[i].holder = none
  @boards[i].uses += 1

  score = apprentice.send(Server.results.mine())[0].score
  expect score.unplanted == unplanted.size and score.found == ticks.size - unplanted.size
  expect score.missed == faults.size - score.found
  expect score.new_kinds == @met[who].size - met_before
}

fn Model.plant(edit self, instructor: TestClient, i: Int, faults: [(Place, FaultKind)]) {
  is_refused = instructor.send(planting_call(instructor, i + 1, faults)) fails _
  expect is_refused == (@boards[i].holder is not none)
  if not is_refused { @boards[i].faults = faults }
}

fn Model.repair(edit self, instructor: TestClient, i: Int, remedy: Remedy) {
  is_refused = instructor.send(repair_call(instructor, i + 1, remedy)) fails _
  expect is_refused == (@boards[i].holder is not none)
  if is_refused { return }
  @boards[i].reports.clear()
  if remedy is :reset { @boards[i].faults.clear() }
}

// Only three places are used, so that reports often agree.
fn some_places(edit rng: random.Rng) -> List<Place> {
  var chosen = List<Place>()
  for place in [Place(1), Place(2), Place(12)] {
    if rng.below(2) == 0 { chosen.push(place) }
  }

  chosen
}

fn Model.take_step(edit self, edit rng: random.Rng, admin: TestClient, class: [TestClient]) {
  (who, i) = (rng.below(apprentice_count), rng.below(board_count))
  held = @boards.find_where(board => board.holder == who)
  match (rng.below(30), held) {
    (0..=4, _) => {
      faults = some_places(edit rng).map(place => (place, FaultKind.all[rng.below(10)]))
      @plant(admin, i, faults)
    }
    (5..=6, _) => @repair(admin, i, Remedy.all[rng.below(2)])
    (_, none) => @sign_out(class[who], who)
    (7, some(board)) => {
      class[who].send(Server.bench.put_back(open_board(class[who]).sheet.loan_id))
      @boards[board].holder = none
    }
    (_, some(board)) => @hand_in(class[who], who, board, some_places(edit rng))
  }
}

test "the server agrees with a plain model through a term of random lessons" with scenarios {
  set_time_limit(5m)
  seed = each(0..8)
  play(() => {
    admin = signed_in("admin")
    class = List.filled_by(apprentice_count, i => joined("apprentice-{i}"))
    for number in 1..=board_count { add_board(admin, number, []) }
    var rng = random.new(u64(seed)), has_flagged = false
    var model = Model {
      boards: List.filled(board_count, ModelBoard {}),
      met: List.filled(apprentice_count, Set<FaultKind>()),
    }

    for step in 0..200 {
      model.take_step(edit rng, admin, class)
      if step == 100 {
        kill()
        start([])
      }

      expected = [1, 2, 3].filter(number => model.boards[number - 1].is_flagged())
      expect flagged(admin) == expected
      if not expected.is_empty() { has_flagged = true }
    }

    expect has_flagged  // Otherwise this term showed little.
  })
}
