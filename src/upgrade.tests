// Starts this build on a data folder that an earlier one wrote.
import server/scenarios
import ../share/circuits { places }
import ../share/ticks { not_sure }
import ./account { signed_in }
import ./bench { open_board }
import ./main { play_on }
import ./results

with scenarios

// The last build in which a tick was just a place wrote these, in a scene. Ann had found all ten
// kinds on board 1, at places 1 to 10. Bo has board 2 out, and has ticked its open line at 3.
const old_start: [u8] = embed "../fixtures/before_naming/state.0"
const old_log: [u8] = embed "../fixtures/before_naming/state.1"
const old_end: [u8] = embed "../fixtures/before_naming/state.end"

fn play_on_old_data(scene: fn()) {
  play_on(
    [("data/state.0", old_start), ("data/state.1", old_log), ("data/state.end", old_end)],
    scene,
  )
}

test "ticks from before kinds were chosen are all Not sure" {
  play_on_old_data(() => {
    (ann, bo) = (signed_in("ann"), signed_in("bo"))
    [earlier] = ann.send(Server.results.mine()) else panic("she had one result")
    expect earlier.ticks == not_sure(places[..10]) and earlier.note == "All ten"
    expect open_board(bo).number == 2 and open_board(bo).sheet.ticks == not_sure([3])
  })
}
