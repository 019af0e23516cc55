// Dismissing a report that turned out to be nothing.
import calls { Seen }
import tasks
import server/scenarios { TestClient, anonymous, move_clock }
import ../share/circuits { Place }
import ./account { joined, signed_in }
import ./bench { diagnose, handing_in, is_turned_away, sign_out_board, work_on }
import ./boards
import ./main { play }
import ./people { invited }
import ./planting { add_board, plant_faults }
import ./repairs { PlaceReports, Report, flagged, repair_call }
import ../share/faults { Note }

with scenarios

fn reports_at(instructor: TestClient, number: Int, place: Place) -> List<Report> {
  suspects = instructor.send(Server.repairs.condition(number)).suspects
  suspects.filter(it => it.place == place).flat_map(it => it.reports)
}

// The call that would dismiss this place's reports, as they're listed now.
pub fn dismissal_call(
  instructor: TestClient,
  number: Int,
  place: Place,
  note: Note = "",
) -> calls.ExportCall<()> {
  report_ids = reports_at(instructor, number, place).map(it => it.id)
  Server.repairs.dismiss(Seen.of(PlaceReports { number, place, report_ids }), note)
}

// Each board and place that's on Repairs.
pub fn on_repairs(instructor: TestClient) -> List<(Int, Place)> {
  boards = instructor.send(Server.repairs.reported())
  boards.flat_map(board => board.suspects.map(it => (board.number, it.place)))
}

fn is_told_to_look_again(instructor: TestClient, call: calls.ExportCall<()>) -> Bool {
  instructor.send(call) fails e and e.message.ends_with("Look again.")
}

// Board 1 has an open line at 3, and Ann hands it in with these ticked.
fn ann_reports(ticks: [Place]) -> (TestClient, TestClient) {
  (admin, ann) = (signed_in("admin"), joined("ann"))
  add_board(admin, 1, [(3, :open_line)])
  work_on(ann, 1, ticks)
  (admin, ann)
}

test "her reports of a place go together, and a later one is listed alone, whatever the clock says" {
  play(() => {
    (admin, ann) = ann_reports([8])
    plant_faults(admin, 1, [(4, :open_line)])
    work_on(ann, 1, [8])
    expect reports_at(admin, 1, 8).map(it => it.apprentice) == ["ann", "ann"]
    admin.send(dismissal_call(admin, 1, 8))
    expect admin.send(Server.repairs.reported()).is_empty()

    if each(false, true) { move_clock(0s - 10m) }
    plant_faults(admin, 1, [(5, :open_line)])
    diagnose(ann, 1, [(8, :loose_joint)])
    expect on_repairs(admin) == [(1, 8)]
    expect reports_at(admin, 1, 8).map(it => it.kind) == [some(:loose_joint)]
  })
}

test "a dismissal leaves other places, other boards and the findings on a board that's out" {
  play(() => {
    (admin, ann) = ann_reports([8, 9])
    add_board(admin, 10, [(3, :open_earth)])
    work_on(ann, 10, [8])
    plant_faults(admin, 1, [(4, :open_line)])
    _ = sign_out_board(ann)
    hand_in = handing_in(ann, [8])
    admin.send(dismissal_call(admin, 1, 8))
    expect on_repairs(admin) == [(1, 9), (10, 8)]
    ann.send(hand_in)
    expect on_repairs(admin) == [(1, 8), (1, 9), (10, 8)] and reports_at(admin, 1, 8).size == 1
  })
}

test "a dismissed report still counts toward a flag, until the board is repaired" {
  play(() => {
    (admin, _) = ann_reports([8, 9])
    for place in [Place(8), Place(9)] { admin.send(dismissal_call(admin, 1, place)) }
    work_on(joined("bo"), 1, [8])
    cy = joined("cy")
    expect flagged(admin) == [1] and on_repairs(admin) == [(1, 8)] and is_turned_away(cy)
    expect reports_at(admin, 1, 8).map(it => (it.apprentice, it.is_dismissed))
      == [("ann", true), ("bo", false)]

    admin.send(repair_call(admin, 1, :fixed))
    work_on(cy, 1, [8, 9])
    expect flagged(admin).is_empty() and on_repairs(admin) == [(1, 8), (1, 9)]
  })
}

type Meanwhile = dismissed | reported_again | dismissed_and_reported_again | confirmed | repaired

test "she is told to look again if that place's reports have changed" {
  play(() => {
    (admin, ann) = ann_reports([8, 9])
    (late, change) = (dismissal_call(admin, 1, 8), each(Meanwhile.all))
    if change is :dismissed | :dismissed_and_reported_again { admin.send(late) }
    plant_faults(admin, 1, [(4, :open_line)])
    match change {
      :dismissed => {}
      :reported_again | :dismissed_and_reported_again => work_on(ann, 1, [8])
      :confirmed => work_on(joined("bo"), 1, [8])
      :repaired => admin.send(repair_call(admin, 1, :fixed))
    }

    before = admin.send(Server.repairs.reported())
    expect is_told_to_look_again(admin, late) and admin.send(Server.repairs.reported()) == before
  })
}

test "other changes to the board, or to a name, don't stop her" {
  play(() => {
    (admin, (ann, ann_id)) = (signed_in("admin"), invited("ann"))
    add_board(admin, 1, [(3, :open_line)])
    work_on(ann, 1, [8, 9])
    late = dismissal_call(admin, 1, 8)
    admin.send(dismissal_call(admin, 1, 9))
    work_on(joined("bo"), 1, [11])
    plant_faults(admin, 1, [(8, :open_line)])
    _ = admin.send(Server.people.rename(ann_id, calls.Edit.of("ann", "Anne")))
    admin.send(late)
    expect on_repairs(admin) == [(1, 11)]
  })
}

test "only a place that's waiting for a second opinion can be dismissed" {
  play(() => {
    (admin, _) = ann_reports([3, 8, 9])
    for place in [Place(3), Place(12)] {
      expect is_told_to_look_again(admin, dismissal_call(admin, 1, place))
    }

    work_on(joined("bo"), 1, [8])
    for place in [Place(8), Place(9)] {
      expect is_told_to_look_again(admin, dismissal_call(admin, 1, place))
    }

    expect flagged(admin) == [1] and on_repairs(admin) == [(1, 8), (1, 9)]
  })
}

test "only an instructor dismisses a report, even on a board that's set aside" {
  play(() => {
    (admin, ann) = ann_reports([8])
    admin.send(Server.boards.set_aside(1, true))
    call = dismissal_call(admin, 1, 8)
    expect ann.send(call) fails e and e.kind is :forbidden
    expect anonymous().send(call) fails e and e.kind is :signed_out
    expect on_repairs(admin) == [(1, 8)]
    invited("ivy", :instructor).0.send(call)
    expect on_repairs(admin).is_empty()
      and admin.send(Server.boards.details(1)).status is :set_aside
  })
}

test "of two dismissals at once one is saved, and a report that comes with them isn't lost" {
  play(() => {
    (admin, ann) = ann_reports([8])
    (ivy, _) = invited("ivy", :instructor)
    plant_faults(admin, 1, [(4, :open_line)])
    _ = sign_out_board(ann)
    (dismissal, hand_in) = (dismissal_call(admin, 1, 8), handing_in(ann, [8]))
    sends = [(admin, dismissal), (ivy, dismissal), (ann, hand_in)]
    simulate(only: [], () => {
      are_saved = tasks.map_index(3, i => sends[i].0.post_call(sends[i].1).status() == 200)
      dismissals = are_saved[..2].count(it => it)
      expect are_saved[2] and dismissals <= 1
      expect scenarios.stored_rows("dismissals").size == dismissals
      expect reports_at(admin, 1, 8).size == 2 - dismissals
    })
  })
}
