// What has to be true of every screen.
import calls { Edit }
import test_tabs { BrowserTab, css }
import server/scenarios
import ./account { joined, signed_in }
import ./bench { sign_out_board, work_on }
import ./boards
import ./main { play }
import ./planting { add_board }

with scenarios, test_tabs

const phone_width = 390

test "a long location can be read whole on a phone" {
  set_time_limit(3m)
  location = "Workshop_B/North_wall/Rack_12/Shelf_04/Behind_the_test_bench"
  play(() => {
    (admin, ann) = (signed_in("admin"), joined("ann"))
    add_board(admin, 1, [(3, :open_line)])
    _ = admin.send(Server.boards.move(1, Edit.of("Bay 1", location)))
    work_on(joined("bo"), 1, [8])
    _ = sign_out_board(ann)
    var cut_off = List<Text>()
    for (person, address) in [
      (admin, "/boards"),
      (admin, "/boards/1"),
      (admin, "/repairs"),
      (ann, "/bench"),
    ] {
      tab = person.open_tab(address)
      tab.resize(phone_width, 800)
      line = css("p", showing: location)
      box = tab.bounding_box(line)
      if box.x + box.width > F64(phone_width)
          or tab.overflows_horizontally(line)
          or tab.overflows_horizontally(css("html")) {
        cut_off.push(address)
      }
    }

    expect cut_off == []
  })
}
