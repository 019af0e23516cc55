// What people do in a scene without a page. `Server.FILE.NAME(…)` makes the call that a page would.
// A client's `send` sends it and returns the result, or fails as it would on the page.
import calls { Edit, Seen }
import server/scenarios { TestClient }
import ../../share/circuits { Place }
import ../../share/faults { Fault, FaultKind, Faults, Note }
import ../bench { OpenBoard }
import ../boards
import ../planting
import ../repairs { ReportsToDismiss, Report }
import ../state { Remedy }
import ./accounts { invited, signed_in }

// ## Where most scenes start

// Adds board 1, which has an open line at place 3, and returns the admin. Each of `reporters` is
// invited, and hands it in with only place 8 ticked.
pub fn set_up_board_1(reporters: [Str] = []) -> TestClient {
  admin = signed_in("admin")
  add_board(admin, 1, [(3, :open_line)])
  for name in reporters { work_on(invited(name), 1, [8]) }
  admin
}

// Ann and Bo both find board 1's open line, and real wear at place 8. Only Ann reports place 11.
pub fn set_up_flagged_board() -> TestClient {
  admin = set_up_board_1()
  work_on(invited("ann"), 1, [3, 8, 11], "Switch feels loose")
  work_on(invited("bo"), 1, [3, 8])
  admin
}

// ## Boards

// Every kind, at places 1 to 10. The last is the failed part.
pub const all_ten: List<(Place, FaultKind)> =
  FaultKind.all.map(kind => (Place(Int(kind) + 1), kind))

// Adds a lighting board that has these faults.
pub fn add_board(instructor: TestClient, number: Int, faults: [(Place, FaultKind)]) {
  _ = instructor.send(Server.boards.add(number, :lighting, "Bay 1"))
  plant_faults(instructor, number, faults)
}

pub fn plant_faults(instructor: TestClient, number: Int, faults: [(Place, FaultKind)]) {
  _ = instructor.send(planting_call(instructor, number, faults))
}

pub fn planting_call(
  instructor: TestClient,
  number: Int,
  faults: [(Place, FaultKind)],
) -> calls.ExportCall<Faults> {
  saved = instructor.send(Server.boards.details(number)).faults
  wanted: Faults = faults.map(((place, kind)) => Fault { place, kind })
  Server.planting.plant(number, Edit.of(saved, wanted))
}

// ## Apprentices

pub fn sign_out_board(apprentice: TestClient) -> OpenBoard {
  apprentice.send(Server.bench.sign_out())
  open_board(apprentice)
}

pub fn is_turned_away(apprentice: TestClient) -> Bool {
  apprentice.send(Server.bench.sign_out()) fails e
    and e.message.starts_with("No board on the shelf")
}

pub fn open_board(apprentice: TestClient) -> OpenBoard {
  apprentice.send(Server.bench.current()) else panic("she has no board")
}

// Ticks these places on the board that she has, and chooses these kinds for them.
pub fn name_faults(apprentice: TestClient, named: [(Place, FaultKind)]) {
  loan_id = open_board(apprentice).sheet.loan_id
  for (place, kind) in named {
    apprentice.send(Server.bench.tick(loan_id, place, true))
    apprentice.send(Server.bench.name_fault(loan_id, place, kind))
  }
}

// Ticks these places on the board that she has, and returns the call that would hand it in.
pub fn handing_in(apprentice: TestClient, ticks: [Place], note: Note = "") -> calls.ExportCall<()> {
  loan_id = open_board(apprentice).sheet.loan_id
  for place in ticks { apprentice.send(Server.bench.tick(loan_id, place, true)) }
  Server.bench.hand_in(Seen.of(open_board(apprentice).sheet), note)
}

// She signs out a board, which has to be this one, and hands it in. She chooses a kind for each of
// `named`, and leaves `ticks` as "Not sure".
pub fn work_on(
  apprentice: TestClient,
  number: Int,
  ticks: [Place] = [],
  note: Note = "",
  named: [(Place, FaultKind)] = [],
) {
  expect sign_out_board(apprentice).number == number
  name_faults(apprentice, named)
  apprentice.send(handing_in(apprentice, ticks, note))
}

// ## Reports and repairs

pub fn flagged(instructor: TestClient) -> List<Int> {
  instructor.send(Server.repairs.reported()).filter(it => it.is_flagged).map(it => it.number)
}

// Each board and place that's on Repairs.
pub fn on_repairs(instructor: TestClient) -> List<(Int, Place)> {
  boards = instructor.send(Server.repairs.reported())
  boards.flat_map(board => board.suspects.map(it => (board.number, it.place)))
}

pub fn reports_at(instructor: TestClient, number: Int, place: Place) -> List<Report> {
  suspects = instructor.send(Server.repairs.condition(number)).suspects
  suspects.filter(it => it.place == place).flat_map(it => it.reports)
}

// The call that would dismiss this place's reports, as they're listed now.
pub fn dismissal_call(
  instructor: TestClient,
  number: Int,
  place: Place,
  note: Note = "",
) -> calls.ExportCall<()> {
  report_ids = reports_at(instructor, number, place).map(it => it.id)
  Server.repairs.dismiss(Seen.of(ReportsToDismiss { number, place, report_ids }), note)
}

pub fn repair_call(
  instructor: TestClient,
  number: Int,
  remedy: Remedy,
  note: Note = "",
) -> calls.ExportCall<()> {
  seen = Seen.of(instructor.send(Server.repairs.condition(number)))
  Server.repairs.record(seen, remedy, note)
}
