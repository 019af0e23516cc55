// Starts this build on a data folder that an earlier one wrote.
import test_tabs { wait }
import server/scenarios { start }
import ../share/circuits { places }
import ../share/ticks { not_sure }
import ./main { play_on }
import ./marking { Score }
import ./progress
import ./results
import ./helpers/accounts { signed_in }
import ./helpers/school {
  dismissal_call, handing_in, is_turned_away, name_faults, on_repairs, open_board,
}

with scenarios, test_tabs

// The last build in which a tick was just a place wrote these, in a scene. Ann had found all ten
// kinds on board 1, at places 1 to 10. Bo has board 2 out, and has ticked its open line at 3.
const old_start: [u8] = embed "../fixtures/before_naming/state.0"
const old_log: [u8] = embed "../fixtures/before_naming/state.1"
const old_end: [u8] = embed "../fixtures/before_naming/state.end"

fn play_on_old_data(scene: fn()) { play_on_folder(old_start, old_log, old_end, scene) }

fn play_on_folder(first: [u8], log: [u8], end: [u8], scene: fn()) {
  files: [(Str, [u8])] = [("data/state.0", first), ("data/state.1", log), ("data/state.end", end)]
  play_on(files, () => {
    // Every scene makes up the same idempotency keys, so those in the data have to expire first.
    wait(48h)
    scene()
  })
}

test "ticks from before kinds were chosen are all Not sure" {
  play_on_old_data(() => {
    (ann, bo) = (signed_in("ann"), signed_in("bo"))
    [earlier] = ann.send(Server.results.mine()) else panic("she had one result")
    expect earlier.ticks == not_sure(places[..10]) and earlier.note == "All ten"
    expect open_board(bo).number == 2 and open_board(bo).sheet.ticks == not_sure([3])
  })
}

test "earlier findings keep their scores and pass nothing, and a board that was out can pass" {
  play_on_old_data(() => {
    (ann, bo) = (signed_in("ann"), signed_in("bo"))
    expect ann.send(Server.results.mine())[0].score == Score {
      found: 10,
      missed: 0,
      unplanted: 0,
      new_kinds: 10,
      named_right: 0,
      newly_passed: 0,
    }

    tab = ann.open_tab("/")
    expect tab.is_visible("You've passed 0 and met 10 of the 10 kinds of fault.")
    expect is_turned_away(ann)
    listed = signed_in("admin")
        .send(Server.progress.class()).apprentices
        .first_where(it => it.name == "ann")
      else panic("she's enrolled")
    expect listed.situation is :stuck and listed.kinds.all(it => it.grasp is :found)

    name_faults(bo, [(3, :open_line)])
    bo.send(handing_in(bo, []))
    expect bo.send(Server.results.mine())[0].score.newly_passed == 1
    start([])
    tab.click("Sign out a board")
    expect tab.is_visible("You have board 2")
  })
}

// The last build without dismissals wrote these, in a scene. Board 1 has an open line at 3, and Ann
// has handed it in with only 8 ticked.
const reported_start: [u8] = embed "../fixtures/before_dismissing/state.0"
const reported_log: [u8] = embed "../fixtures/before_dismissing/state.1"
const reported_end: [u8] = embed "../fixtures/before_dismissing/state.end"

test "a report from before dismissals is listed, and can be dismissed" {
  play_on_folder(reported_start, reported_log, reported_end, () => {
    admin = signed_in("admin")
    expect on_repairs(admin) == [(1, 8)]
    admin.send(dismissal_call(admin, 1, 8))
    expect on_repairs(admin).is_empty()
    start([])
    expect on_repairs(admin).is_empty()
  })
}
