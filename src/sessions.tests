// How long a session lasts, and what counts as using it. What a page does once it's hidden is
// tested in hidden_pages/.
import test_tabs { becomes_true, css, wait }
import server/scenarios { kill, start }
import ../share/ticks { not_sure }
import ./account
import ./bench
import ./boards
import ./main { play }
import ./people
import ./results
import ./roles { Role }
import ./helpers/accounts { invited, signed_in }
import ./helpers/idle { asks_for_sign_in, shows_only_the_sign_in }
import ./helpers/school {
  add_board, handing_in, open_board, planting_call, set_up_board_1, sign_out_board, work_on,
}

with scenarios, test_tabs

test "a session lasts for 30 minutes after its last use, whatever the role, and across a restart" {
  (role, restarts) = (each(Role.all), each(false, true))
  play(() => {
    person = invited("ann", role)
    for _ in 0..2 {
      wait(15m)
      if restarts {
        kill()
        start([])
      }

      wait(14m + 50s)
      expect person.send(Server.account.me()).name == "ann"
    }

    wait(30m + 1s)
    expect person.send(Server.account.me()) fails e and e.kind is :signed_out
  })
}

test "an idle session reads and changes nothing, and her board stays out with its ticks" {
  play(() => {
    (admin, ann) = (signed_in("admin"), invited("ann"))
    for number in 1..=2 { add_board(admin, number, [(3, :open_line)]) }
    loan_id = sign_out_board(ann).sheet.loan_id
    (hand_in, plant) = (handing_in(ann, [3, 8]), planting_call(admin, 2, []))
    register = admin.send(Server.boards.list())
    wait(30m + 1s)
    replies = [
      ann.post_call(Server.bench.current()),
      ann.post_call(Server.results.mine()),
      ann.post_call(Server.bench.tick(loan_id, 3, false)),
      ann.post_call(Server.bench.name_fault(loan_id, 3, :open_line)),
      ann.post_call(Server.bench.put_back(loan_id)),
      ann.post_call(hand_in),
      admin.post_call(Server.boards.list()),
      admin.post_call(Server.people.list()),
      admin.post_call(Server.boards.call_back(1, loan_id)),
      admin.post_call(plant),
    ]
    expect replies.all(reply => reply.status() == 401)
    expect signed_in("admin").send(Server.boards.list()) == register
    expect open_board(signed_in("ann")).sheet.ticks == not_sure([3, 8])
  })
}

test "a register that's only being updated asks for a sign-in, and saving keeps a session going" {
  set_time_limit(3m)
  play(() => {
    (admin, ivy) = (set_up_board_1(), invited("ivy", :instructor))
    tab = ivy.open_tab("/boards")
    for minutes in 5..=35 by 5 {
      wait(5m)
      work_on(invited("apprentice-{minutes}"), 1, [3])
      if minutes == 20 { admin.send(Server.boards.set_aside(1, false)) }
      if minutes == 25 {
        expect becomes_true(15s, () => tab.has_text(css(".board-card"), "5 attempts so far"))
        expect not asks_for_sign_in(tab)
      }
    }

    expect shows_only_the_sign_in(tab) and not tab.screen().contains("Board 1")
    expect tab.title() == "Sign in again"
    expect ivy.send(Server.boards.list()) fails e and e.kind is :signed_out

    tab.close()
    wait(5m)
    for _ in 40..120 by 20 {
      admin.send(Server.boards.set_aside(1, false))
      wait(20m)
    }

    expect admin.send(Server.boards.list()).size == 1
  })
}

test "opening a screen is use, even one that asks the server for nothing of its own" {
  set_time_limit(3m)
  play(() => {
    tab = invited("ann").open_tab("/bench")
    wait(20m)
    tab.click("Kinds of fault")
    wait(25m)
    expect not asks_for_sign_in(tab)
    wait(11m)
    expect asks_for_sign_in(tab)
  })
}

test "an idle tab stays open while she works in another, and doesn't keep her session going" {
  set_time_limit(3m)
  play(() => {
    admin = signed_in("admin")
    tab = admin.open_tab("/boards")
    wait(20m)
    add_board(admin, 1, [])
    wait(25m)
    expect becomes_true(15s, () => tab.is_visible("Board 1"))
    wait(11m)
    expect shows_only_the_sign_in(tab)
  })
}
