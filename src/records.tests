// The proofs are about one call at a time, and take the store's word for its rows. This plays a
// term of random lessons on the real server, beside a plain model that keeps running tallies, where
// the server works everything out from its history.
import calls { Seen }
import random
import server/scenarios { TestClient, kill, start }
import ../share/circuits { Place, places }
import ./bench
import ./boards
import ./main { play }
import ./people
import ./progress
import ./repairs
import ./results
import ./roles
import ./state { Remedy }
import ./helpers/accounts { id_of, invited, signed_in }
import ./helpers/school {
  add_board, dismissal_call, flagged, handing_in, is_turned_away, name_faults, open_board,
  planting_call, repair_call, sign_out_board,
}

const board_count = 4
const apprentice_count = 6
const step_count = 400

// Boards and apprentices go by their positions, so a board's number is one more.
data ModelBoard {
  faults: List<(Place, FaultKind)> = [],
  holder: Int? = none,
  reports: List<(Int, Place)> = [],
  undismissed: List<(Int, Place)> = [],
  uses: Int = 0,
  is_set_aside: Bool = false,
  has_history: Bool = false,
  is_removed: Bool = false,
}

data ModelPerson {
  met: Set<FaultKind> = Set(),
  passed: Set<FaultKind> = Set(),
  stale: List<(Int, (Place, FaultKind))> = [],
  is_promoted: Bool = false,
  not_planted: Int? = none,
}

// A term in which any of these never happened would show too little.
type Event =
  | flagged
  | repaired
  | dismissed
  | flagged_by_a_dismissed_report
  | turned_away
  | second_try
  | passed
  | over_the_limit
  | set_aside
  | called_back
  | removed
  | kept_for_its_history
  | promoted
  | demoted

data Model { boards: List<ModelBoard>, people: List<ModelPerson>, events: Set<Event> = Set() }

// The ticks that aren't named are "Not sure".
data ModelSheet { ticks: List<Place>, named: List<(Place, FaultKind)> }

data School { admin: TestClient, class: List<(TestClient, Text)> }

fn ModelBoard.worn(self) -> List<Place> {
  places.filter(
    place => @reports.any(a => @reports.any(b => a.0 != b.0 and a.1 == place and b.1 == place))
  )
}

// The reports on the instructors' lists, by place.
fn ModelBoard.listed(self) -> List<(Int, Place)> {
  worn = @worn()
  (@reports.filter(it => worn.has(it.1)) + @undismissed.filter(it => not worn.has(it.1))).sorted_by(
    it => it.1
  )
}

fn ModelBoard.status(self) -> Status {
  if @holder is not none { return :out }
  if not @worn().is_empty() { return :flagged }
  if @is_set_aside { return :set_aside }
  if @faults.is_empty() { :unplanted } else { :ready }
}

// ## What apprentices do

fn Model.least_used(self, is_wanted: fn(Int, (Place, FaultKind)) -> Bool) -> Int? {
  var best: Int? = none
  for i, board in @boards {
    if board.status() is not :ready { continue }
    if not board.faults.any(fault => is_wanted(i, fault)) { continue }
    if best is some(other) and @boards[other].uses <= board.uses { continue }
    best = i
  }

  best
}

fn Model.with_new_kind(self, who: Int) -> Int? {
  @least_used((_, fault) => not @people[who].met.has(fault.1))
}

fn Model.next_board(self, who: Int) -> Int? {
  if @with_new_kind(who) is some(i) { return i }
  person = @people[who]
  @least_used((i, fault) => not person.stale.has((i, fault)) and not person.passed.has(fault.1))
}

fn Model.sign_out(edit self, apprentice: TestClient, who: Int) {
  if @people[who].is_promoted {
    expect apprentice.send(Server.bench.sign_out()) fails e and e.kind is :forbidden
  } else if @next_board(who) is some(i) {
    expect sign_out_board(apprentice).number == i + 1
    if @with_new_kind(who) is none { @events.add(:second_try) }
    @boards[i].holder = who
  } else {
    expect is_turned_away(apprentice)
    @events.add(:turned_away)
  }
}

fn Model.hand_in(edit self, apprentice: TestClient, who: Int, i: Int, sheet: ModelSheet) {
  ModelSheet { ticks, named } = sheet
  name_faults(apprentice, named)
  apprentice.send(handing_in(apprentice, ticks))
  (faults, met_before) = (copy @boards[i].faults, @people[who].met.size)
  (right, passed_before) = (named.filter(it => faults.has(it)), @people[who].passed.size)
  unplanted = ticks.filter(place => faults.all(fault => fault.0 != place))
  for place in unplanted {
    @boards[i].reports.push((who, place))
    @boards[i].undismissed.push((who, place))
  }

  for fault in faults {
    @people[who].met.add(fault.1)
    @people[who].stale.push((i, fault))
  }

  for (_, kind) in right {
    if unplanted.size <= 2 { @people[who].passed.add(kind) }
    @events.add(if unplanted.size <= 2 { :passed } else { :over_the_limit })
  }

  @people[who].not_planted = (@people[who].not_planted else 0) + unplanted.size
  @boards[i].holder = none
  @boards[i].uses += 1
  if @boards[i].status() is :flagged { @events.add(:flagged) }
  if @boards[i].worn().any(place => @boards[i].undismissed.count(it => it.1 == place) == 1) {
    @events.add(:flagged_by_a_dismissed_report)
  }

  score = apprentice.send(Server.results.mine())[0].score
  expect score.unplanted == unplanted.size and score.found == ticks.size - unplanted.size
  expect score.missed == faults.size - score.found
  expect score.new_kinds == @people[who].met.size - met_before
  expect score.named_right == right.size
  expect score.newly_passed == @people[who].passed.size - passed_before
}

// She fills in her sheet first, which mustn't count as reports or passes.
fn Model.put_back(edit self, apprentice: TestClient, i: Int, sheet: ModelSheet) {
  name_faults(apprentice, sheet.named)
  _ = handing_in(apprentice, sheet.ticks)
  apprentice.send(Server.bench.put_back(open_board(apprentice).sheet.loan_id))
  @boards[i].holder = none
}

// She was made an instructor while she had this board, so it stays out.
fn try_to_give_back(admin: TestClient, promoted: TestClient, i: Int) {
  loan_id = holder_of(admin, i).loan_id
  sheet = bench.Sheet { loan_id, ticks: [] }
  for call in [Server.bench.hand_in(Seen.of(sheet), ""), Server.bench.put_back(loan_id)] {
    expect promoted.send(call) fails e and e.kind is :forbidden
  }
}

// ## What instructors do

fn Model.plant(edit self, instructor: TestClient, i: Int, faults: [(Place, FaultKind)]) {
  is_refused = instructor.send(planting_call(instructor, i + 1, faults)) fails _
  expect is_refused == (@boards[i].holder is not none)
  if is_refused or @boards[i].faults == faults { return }
  @boards[i].faults = faults
  @boards[i].has_history = true
}

fn Model.repair(edit self, instructor: TestClient, i: Int, remedy: Remedy) {
  is_refused = instructor.send(repair_call(instructor, i + 1, remedy)) fails _
  expect is_refused == (@boards[i].holder is not none)
  if is_refused { return }
  @boards[i].reports.clear()
  @boards[i].undismissed.clear()
  @boards[i].has_history = true
  if remedy is :reset { @boards[i].faults.clear() }
  @events.add(:repaired)
}

fn Model.dismiss(edit self, instructor: TestClient, i: Int, place: Place) {
  is_waiting = @boards[i].worn().is_empty() and @boards[i].undismissed.any(it => it.1 == place)
  is_refused = instructor.send(dismissal_call(instructor, i + 1, place)) fails _
  expect is_refused == not is_waiting
  if is_refused { return }
  @boards[i].undismissed.retain(it => it.1 != place)
  @events.add(:dismissed)
}

fn Model.set_aside(edit self, instructor: TestClient, i: Int, is_set_aside: Bool) {
  instructor.send(Server.boards.set_aside(i + 1, is_set_aside))
  @boards[i].is_set_aside = is_set_aside
  if @boards[i].status() is :set_aside { @events.add(:set_aside) }
}

fn holder_of(instructor: TestClient, i: Int) -> boards.Holder {
  instructor.send(Server.boards.details(i + 1)).holder else panic("it's out")
}

fn Model.call_back(edit self, instructor: TestClient, i: Int) {
  instructor.send(Server.boards.call_back(i + 1, holder_of(instructor, i).loan_id))
  @boards[i].holder = none
  @events.add(:called_back)
}

fn Model.remove(edit self, instructor: TestClient, i: Int) {
  is_refused = instructor.send(Server.boards.remove(i + 1)) fails _
  expect is_refused == @boards[i].has_history
  if not is_refused { @boards[i] = ModelBoard { is_removed: true } }
  @events.add(if is_refused { :kept_for_its_history } else { :removed })
}

fn Model.add_again(edit self, instructor: TestClient, i: Int) {
  expect instructor.send(Server.boards.set_aside(i + 1, true)) fails e and e.kind is :not_found
  add_board(instructor, i + 1, [])
  @boards[i].is_removed = false
}

fn Model.change_role(edit self, school: School, who: Int) {
  is_promoted = not @people[who].is_promoted
  role = if is_promoted { roles.Role.instructor } else { roles.Role.apprentice }
  school.admin.send(Server.people.set_role(school.class[who].1, role))
  @people[who].is_promoted = is_promoted
  @events.add(if is_promoted { :promoted } else { :demoted })
}

// ## The term

// Faults and most ticks are at just three places, so that reports often agree.
fn some_places(edit rng: random.Rng) -> List<Place> {
  var chosen = List<Place>()
  for place in [Place(1), Place(2), Place(12)] {
    if rng.below(2) == 0 { chosen.push(place) }
  }

  chosen
}

// Two of the kinds come up far more often, so that the same fault is often planted again.
fn some_kind(edit rng: random.Rng) -> FaultKind {
  among = if rng.below(2) == 0 { 2 } else { 10 }
  FaultKind.all[rng.below(among)]
}

// Now and then she ticks two more places, which may take her over the limit.
fn some_sheet(edit rng: random.Rng, board: ModelBoard) -> ModelSheet {
  var sheet = ModelSheet { ticks: some_places(edit rng), named: [] }
  if rng.below(3) == 0 {
    sheet.ticks.extend([Place(3 + rng.below(4)), Place(7 + rng.below(4))])
  }

  for place in copy sheet.ticks {
    match (rng.below(4), board.faults.first_where(it => it.0 == place)) {
      (0, _) => {}
      (1..=2, some(fault)) => sheet.named.push(fault)
      else => sheet.named.push((place, some_kind(edit rng)))
    }
  }

  sheet
}

fn Model.take_step(edit self, edit rng: random.Rng, school: School, step: Int) {
  (who, i) = (rng.below(apprentice_count), rng.below(board_count))
  person = school.class[who].0
  held = @boards.find_where(board => board.holder == who)

  // Whoever has been promoted does an instructor's work herself.
  is_promoted = @people[who].is_promoted
  instructor = if is_promoted { copy person } else { copy school.admin }

  // The last board is left alone for half of the term, so that it can still be removed.
  is_spare = i == board_count - 1 and step < step_count / 2
  match (rng.below(40), held) {
    (0..=10, _) if @boards[i].is_removed => @add_again(instructor, i)
    (0..=7, _) if is_spare => @remove(instructor, i)
    (0..=4, _) => {
      faults = some_places(edit rng).map(place => (place, some_kind(edit rng)))
      @plant(instructor, i, faults)
    }
    (5..=7, _) => @repair(instructor, i, Remedy.all[rng.below(2)])
    (8..=9, _) => @set_aside(instructor, i, not @boards[i].is_set_aside and rng.below(2) == 0)
    (10, _) => @remove(instructor, i)
    (11, _) => @change_role(school, who)
    (12..=19, _) if is_promoted => @change_role(school, who)
    (_, none) => @sign_out(person, who)
    (20..=22, some(board)) => @call_back(instructor, board)
    (_, some(board)) if is_promoted => try_to_give_back(school.admin, person, board)
    (23..=24, some(board)) => @put_back(person, board, some_sheet(edit rng, @boards[board]))
    (_, some(board)) => @hand_in(person, who, board, some_sheet(edit rng, @boards[board]))
  }
}

// This comes on top of each step. It has random numbers of its own, so it doesn't crowd out the
// rest.
fn Model.try_dismissing(edit self, edit rng: random.Rng, admin: TestClient) {
  i = rng.below(board_count)
  if @boards[i].is_removed { return }
  for place in some_places(edit rng) { @dismiss(admin, i, place) }
}

fn Model.check_reports(self, admin: TestClient) {
  reported = admin.send(Server.repairs.reported())
  for i, board in @boards {
    suspects = reported.first_where(it => it.number == i + 1)?.suspects else {
      expect board.listed() == []
      continue
    }

    shown = suspects.flat_map(suspect => suspect.reports.map(it => (it.apprentice, suspect.place)))
    expect shown != []
      and shown == board.listed().map(((who, place)) => ("apprentice-{who}", place))
  }
}

fn Model.check_register(self, admin: TestClient) {
  numbers = List.filled_by(board_count, i => i + 1).filter(it => not @boards[it - 1].is_removed)
  expect flagged(admin) == numbers.filter(it => not @boards[it - 1].worn().is_empty())

  register = admin.send(Server.boards.list())
  expect register.map(it => it.number) == numbers
  for shown in register {
    board = @boards[shown.number - 1]
    expect shown.status == board.status() and shown.worn == board.worn()
    expect shown.faults.map(it => (it.place, it.kind)) == board.faults
    expect shown.holder?.name == board.holder.map(who => "apprentice-{who}")
    expect shown.uses == board.uses and shown.may_remove == not board.has_history
  }
}

fn Model.supply_of(self, kind: FaultKind) -> progress.Supply {
  var supply = progress.Supply { kind, yet_to_pass: 0, waiting: 0, boards: 0 }
  var planted = List<(Int, (Place, FaultKind))>()
  for i, board in @boards {
    if board.status() is not :ready | :out { continue }
    of_kind = board.faults.filter(fault => fault.1 == kind)
    for fault in of_kind { planted.push((i, fault)) }
    if not of_kind.is_empty() { supply.boards += 1 }
  }

  for person in @people {
    if person.is_promoted or person.passed.has(kind) { continue }
    supply.yet_to_pass += 1
    if planted.all(it => person.stale.has(it)) { supply.waiting += 1 }
  }

  supply
}

fn Model.check_class(self, school: School) {
  class = school.admin.send(Server.progress.class())
  for supply in class.supply { expect supply == @supply_of(supply.kind) }
  for who, person in @people {
    row = class.apprentices.first_where(it => it.id == school.class[who].1)
    expect (row is none) == person.is_promoted
    listed = row else continue
    expect listed.not_planted == person.not_planted
    expect listed.kinds_met == person.met.size and listed.kinds_passed == person.passed.size
    for it in listed.kinds {
      expect (it.grasp is :passed) == person.passed.has(it.kind)
      expect (it.grasp is :unmet) == not person.met.has(it.kind)
    }

    has_board = @boards.any(board => board.holder == who)
    expect (listed.situation is :free) == (not has_board and @next_board(who) is not none)
    expect (listed.situation is :finished) == (person.passed.size == 10)
  }
}

test "the server agrees with a plain model through a term of random lessons" with scenarios {
  set_time_limit(5m)
  seed = each(0..8)
  play(() => {
    admin = signed_in("admin")
    names = List.filled_by(apprentice_count, i => Text("apprentice-{i}"))
    school = School { admin, class: names.map(name => (invited(name), id_of(admin, name))) }
    for number in 1..=board_count { add_board(school.admin, number, []) }
    var rng = random.new(u64(seed)), dismissal_rng = random.new(u64(seed + 100))
    var model = Model {
      boards: List.filled(board_count, ModelBoard {}),
      people: List.filled(apprentice_count, ModelPerson {}),
    }

    for step in 0..step_count {
      model.take_step(edit rng, school, step)
      model.try_dismissing(edit dismissal_rng, school.admin)
      if step == step_count / 2 {
        kill()
        start([])
      }

      model.check_register(school.admin)
      model.check_reports(school.admin)
      model.check_class(school)
    }

    expect Event.all.filter(event => not model.events.has(event)) == []
  })
}
