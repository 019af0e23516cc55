import calls { Edit }
import test_tabs { wait }
import server/access_test { Customer }
import server/scenarios { TestClient, anonymous, move_clock }
import server/two_worlds
import ../share/circuits { Place }
import ../share/faults { Fault, FaultKind, Faults }
import ./bench
import ./boards
import ./main { play }
import ./people
import ./planting
import ./helpers/accounts { id_of, invited, signed_in }
import ./helpers/school {
  add_board, dismissal_call, handing_in, is_turned_away, name_faults, plant_faults, planting_call,
  repair_call, set_up_board_1, set_up_flagged_board, sign_out_board, work_on,
}

// This fails if an apprentice can see or change what's another's, or use what's only for
// instructors. It finds each export by itself.
test "each route keeps users apart" with scenarios {
  set_time_limit(5m)
  access_test.run(play, set_up_users, [
    :shared("/_calls/account/join"),
    :shared("/_calls/reset/*"),
  ])
}

// ## Secrets
// Each of these plays a scene twice, changing only a secret, and fails if any route then sends an
// outsider something different.

// She is meant to learn her counts, so these are the same in both worlds. Ann finds one of the two
// faults, but not the same one, and Bo is about to.
test "an apprentice can't tell where faults are or what kind, even once she's been marked"
    with scenarios {
  set_time_limit(5m)
  two_worlds.run(play, worlds => {
    (admin, ann, bo, cy) = (signed_in("admin"), invited("ann"), invited("bo"), invited("cy"))
    add_board(admin, 1, [])
    _ = worlds.secretly_either(
      owner: admin,
      outsiders: [ann, bo, cy, anonymous()],
      () => admin.post_call(planting_call(admin, 1, [(3, :open_line), (5, :loose_joint)])),
      () => admin.post_call(planting_call(admin, 1, [(8, :earth_fault), (9, :failed_part)])),
    )

    work_on(ann, 1, [3, 8])
    _ = sign_out_board(bo)
    _ = handing_in(bo, [5, 9])
    try_instructors_calls(admin, [ann, bo, cy, anonymous()])
  })
}

// Here the secret is also how the fault was done, and it's taken out before anyone looks.
test "an apprentice can't tell what was planted, even after the board has been reset"
    with scenarios {
  set_time_limit(5m)
  two_worlds.run(play, worlds => {
    (admin, ann, bo) = (signed_in("admin"), invited("ann"), invited("bo"))
    add_board(admin, 1, [])
    _ = worlds.secretly_either(
      owner: admin,
      outsiders: [ann, bo, anonymous()],
      () => admin.post_call(first_planting([
        Fault { place: 3, kind: :open_line, detail: "Sleeved" },
      ])),
      () => admin.post_call(first_planting([
        Fault { place: 8, kind: :earth_fault, detail: "A wire to the box" },
      ])),
    )

    work_on(ann, 1, [3, 8])
    admin.send(repair_call(admin, 1, :reset))
    expect is_turned_away(bo)
    plant_faults(admin, 1, [(1, :failed_part)])
    _ = sign_out_board(bo)
    try_instructors_calls(admin, [ann, bo, anonymous()])
  })
}

test "an apprentice can't tell how the fault on her board was done" with scenarios {
  set_time_limit(5m)
  two_worlds.run(play, worlds => {
    (admin, ann, bo) = (signed_in("admin"), invited("ann"), invited("bo"))
    add_board(admin, 1, [])
    _ = worlds.secretly_either(
      owner: admin,
      outsiders: [ann, bo, anonymous()],
      () => admin.post_call(first_planting([
        Fault { place: 3, kind: :open_line, detail: "Sleeved" },
      ])),
      () => admin.post_call(first_planting([Fault { place: 3, kind: :open_line }])),
    )

    work_on(ann, 1, [3])
    _ = sign_out_board(bo)
    try_instructors_calls(admin, [ann, bo, anonymous()])
  })
}

// Handing in is meant to tell her.
test "an apprentice can't tell how many faults her board has until she hands it in" with scenarios {
  set_time_limit(5m)
  two_worlds.run(play, except: ["POST /_calls/bench/hand_in"], worlds => {
    (admin, ann) = (signed_in("admin"), invited("ann"))
    add_board(admin, 1, [])
    _ = worlds.secretly_either(
      owner: admin,
      outsiders: [ann, anonymous()],
      () => admin.post_call(planting_call(admin, 1, [(3, :open_line)])),
      () => admin.post_call(planting_call(admin, 1, [(3, :open_line), (5, :loose_joint)])),
    )

    _ = sign_out_board(ann)
    try_instructors_calls(admin, [ann, anonymous()])
  })
}

// Her first choice is right in one world, so handing in then would tell her. Her last is wrong in
// both.
test "an apprentice can't tell whether she has named a fault right, at any step" with scenarios {
  set_time_limit(5m)
  step_count = each(0..=6)
  except: List<Str> = if step_count < 5 { ["POST /_calls/bench/hand_in"] } else { [] }
  two_worlds.run(play, except: except, worlds => {
    (admin, ann) = (signed_in("admin"), invited("ann"))
    add_board(admin, 1, [])
    _ = worlds.secretly_either(
      owner: admin,
      outsiders: [ann],
      () => admin.post_call(planting_call(admin, 1, [(3, :open_line)])),
      () => admin.post_call(planting_call(admin, 1, [(3, :open_earth)])),
    )

    var loan_id = Text("none yet")
    for step in 0..step_count {
      match step {
        0 => loan_id = sign_out_board(ann).sheet.loan_id
        1 => ann.send(Server.bench.tick(loan_id, 3, true))
        2 => ann.send(Server.bench.name_fault(loan_id, 3, :open_line))
        3 => ann.send(Server.bench.name_fault(loan_id, 3, :short_circuit))
        4 => ann.send(handing_in(ann, []))
        else => expect is_turned_away(ann)
      }
    }

    try_instructors_calls(admin, [ann])
  })
}

// In one world it's never repaired, so Bo's findings are filed differently, and flag the board.
test "an apprentice can't tell whether a board was repaired" with scenarios {
  set_time_limit(5m)
  two_worlds.run(play, worlds => {
    (admin, ann, bo) = (set_up_board_1(), invited("ann"), invited("bo"))
    work_on(ann, 1, [8])
    _ = worlds.secretly(
      owner: admin,
      outsiders: [ann, bo, anonymous()],
      () => admin.post_call(repair_call(admin, 1, :fixed, "New pull switch")),
    )

    work_on(bo, 1, [8])
    add_board(admin, 2, [(1, :failed_part)])
    _ = sign_out_board(bo)
    try_instructors_calls(admin, [ann, bo, anonymous()])
  })
}

// If Bo then reports the same place, Cy is turned away in both worlds.
test "an apprentice can't tell whether a report was dismissed" with scenarios {
  set_time_limit(5m)
  is_confirmed = each(false, true)
  two_worlds.run(play, worlds => {
    (admin, ann, bo, cy) = (set_up_board_1(), invited("ann"), invited("bo"), invited("cy"))
    work_on(ann, 1, [8])
    _ = sign_out_board(bo)
    _ = worlds.secretly(
      owner: admin,
      outsiders: [ann, bo, cy, anonymous()],
      () => admin.post_call(dismissal_call(admin, 1, 8, "Tested, sound")),
    )

    if is_confirmed {
      bo.send(handing_in(bo, [8]))
      expect is_turned_away(cy)
      add_board(admin, 2, [(1, :failed_part)])
      _ = sign_out_board(bo)
    }

    try_instructors_calls(admin, [ann, bo, cy, anonymous()])
  })
}

// Ids never go backward, so while the clock is behind, her loan's id shows when the last was made.
test "her next loan's id doesn't tell when a report was dismissed" with scenarios, test_tabs {
  play(() => {
    (admin, ann, bo) = (set_up_board_1(), invited("ann"), invited("bo"))
    earlier = sign_out_board(ann).sheet.loan_id
    ann.send(handing_in(ann, [8]))
    wait(10m)
    admin.send(dismissal_call(admin, 1, 8))
    move_clock(0s - 15m)

    // An id's first eight characters give its time, to about a minute.
    expect sign_out_board(bo).sheet.loan_id[..8] == earlier[..8]
  })
}

// The board ends up with the same faults, after two more plantings in one world than in the other.
test "an apprentice can't tell a fix from a reset, or read a repair's note" with scenarios {
  set_time_limit(5m)
  two_worlds.run(play, worlds => {
    (admin, cy, di) = (set_up_flagged_board(), invited("cy"), invited("di"))
    ann = signed_in("ann")
    _ = worlds.secretly_either(
      owner: admin,
      outsiders: [ann, cy, di, anonymous()],
      () => admin.post_call(repair_call(admin, 1, :fixed, "New pull switch")),
      () => admin.post_call(repair_call(admin, 1, :reset, "Rewired")),
    )

    plant_faults(admin, 1, [(3, :open_line)])
    work_on(cy, 1, [3])
    _ = sign_out_board(di)
    try_instructors_calls(admin, [ann, cy, di, anonymous()])
  })
}

// Ann's tick would agree with Bo's report in one world, if it counted before she handed it in.
test "an apprentice can't tell what's ticked on a board that's still out" with scenarios {
  set_time_limit(5m)
  two_worlds.run(play, worlds => {
    (admin, ann, bo, cy) = (signed_in("admin"), invited("ann"), invited("bo"), invited("cy"))
    for number in 1..=2 { add_board(admin, number, [(3, :open_line)]) }
    work_on(bo, 1, [8])
    _ = sign_out_board(cy)
    loan_id = sign_out_board(ann).sheet.loan_id
    _ = worlds.secretly_either(
      owner: ann,
      outsiders: [bo, cy, anonymous()],
      () => ann.post_call(Server.bench.tick(loan_id, 8, true)),
      () => ann.post_call(Server.bench.tick(loan_id, 3, true)),
    )

    for outsider in [bo, cy] {
      for call in [
        Server.bench.tick(loan_id, 8, false),
        Server.bench.name_fault(loan_id, 8, :open_line),
      ] {
        expect outsider.send(call) fails e and e.kind is :not_found
      }
    }

    try_instructors_calls(admin, [bo, cy, anonymous()])
  })
}

// Bo agrees with Ann in one world, which flags the board, and not in the other.
test "an apprentice can't tell what anyone else found" with scenarios {
  set_time_limit(5m)
  two_worlds.run(play, worlds => {
    (admin, ann, bo, cy) = (set_up_board_1(), invited("ann"), invited("bo"), invited("cy"))
    _ = sign_out_board(ann)
    _ = worlds.secretly_either(
      owner: ann,
      outsiders: [bo, cy, anonymous()],
      () => ann.post_call(handing_in(ann, [3, 8], "Loose cord")),
      () => ann.post_call(handing_in(ann, [4, 9], "Cracked rocker")),
    )

    work_on(bo, 1, [8])
    add_board(admin, 2, [(1, :failed_part)])
    expect sign_out_board(cy).number == 2
    name_faults(cy, [(1, :failed_part)])
  })
}

test "an apprentice can't tell which kind anyone else chose" with scenarios {
  set_time_limit(5m)
  two_worlds.run(play, worlds => {
    (admin, ann, bo) = (set_up_board_1(), invited("ann"), invited("bo"))
    loan_id = sign_out_board(ann).sheet.loan_id
    _ = handing_in(ann, [3])
    _ = worlds.secretly_either(
      owner: ann,
      outsiders: [bo, anonymous()],
      () => ann.post_call(Server.bench.name_fault(loan_id, 3, :open_line)),
      () => ann.post_call(Server.bench.name_fault(loan_id, 3, :open_earth)),
    )

    ann.send(handing_in(ann, []))
    _ = sign_out_board(bo)
    name_faults(bo, [(3, :open_line)])
    try_instructors_calls(admin, [bo, anonymous()])
  })
}

// Board 1 is out to Bo in one world and to Cy in the other. Ann has board 2, and Di could take
// board 3.
test "an apprentice can't tell who has another board" with scenarios {
  set_time_limit(5m)
  two_worlds.run(play, worlds => {
    (admin, bo, cy) = (set_up_board_1(), invited("bo"), invited("cy"))
    (ann, di) = (invited("ann"), invited("di"))
    work_on(ann, 1, [3])
    _ = worlds.secretly_either(
      owner: admin,
      outsiders: [ann, di, anonymous()],
      () => bo.post_call(Server.bench.sign_out()),
      () => cy.post_call(Server.bench.sign_out()),
    )

    expect is_turned_away(ann) and is_turned_away(di)
    for number in 2..=3 { add_board(admin, number, [(5, :open_earth)]) }
    expect sign_out_board(ann).number == 2
    try_instructors_calls(admin, [ann, di, anonymous()])
  })
}

test "only instructors can tell what someone's email address is" with scenarios {
  set_time_limit(5m)
  two_worlds.run(play, worlds => {
    (admin, bo) = (signed_in("admin"), invited("bo"))
    _ = worlds.secretly_either(
      owner: admin,
      outsiders: [bo, anonymous()],
      () => admin.post_call(Server.people.invite("Ann", "ann@example.com", :apprentice)),
      () => admin.post_call(Server.people.invite("Ann", "amy@example.com", :apprentice)),
    )

    // This gives each route something to work on.
    add_board(admin, 1, [(3, :open_line)])
    _ = sign_out_board(bo)
    try_instructors_calls(admin, [bo, anonymous()])
  })
}

fn first_planting(faults: Faults) -> calls.ExportCall<Faults> {
  Server.planting.plant(1, Edit.of([], faults))
}

// The test can't make up arguments for these, so each outsider sends those that an instructor
// would.
fn try_instructors_calls(admin: TestClient, outsiders: [TestClient]) {
  (repair, dismissal) = (repair_call(admin, 1, :reset), dismissal_call(admin, 1, 8))
  holder = admin.send(Server.boards.list()).filter_map(board => board.holder).first()
  for outsider in outsiders {
    replies = [
      outsider.post_call(repair),
      outsider.post_call(dismissal),
      outsider.post_call(Server.boards.move(1, Edit.of("Bay 1", "Bay 2"))),
      outsider.post_call(Server.boards.remove(1)),
      outsider.post_call(
        Server.boards.call_back(holder?.number else 1, holder?.loan_id else "none")
      ),
    ]
    expect replies.all(reply => reply.status() is 401 | 403)
  }
}

// ## Live updates

test "nothing is sent to her open page when another board is reported, repaired or planted"
    with scenarios, test_tabs {
  play(() => {
    (admin, ann, bo, cy) = (signed_in("admin"), invited("ann"), invited("bo"), invited("cy"))
    for number in 1..=2 { add_board(admin, number, [(3, :open_line)]) }
    _ = sign_out_board(ann)
    tab = ann.open_tab("/bench")
    wait(2s)
    received = tab.received_text()
    for other in [bo, cy] { work_on(other, 2, [8]) }
    admin.send(repair_call(admin, 2, :reset))
    plant_faults(admin, 2, [(1, :open_earth)])
    wait(5s)
    expect tab.received_text() == received

    // This shows that the page was listening.
    _ = admin.send(Server.boards.move(1, Edit.of("Bay 1", "Bay 2")))
    wait(5s)
    expect tab.received_text().contains("Bay 2")
  })
}

test "nothing is sent to her open page when a report of hers is dismissed"
    with scenarios, test_tabs {
  play(() => {
    (admin, ann) = (set_up_board_1(), invited("ann"))
    work_on(ann, 1, [8])
    plant_faults(admin, 1, [(4, :open_line)])
    _ = sign_out_board(ann)
    tab = ann.open_tab("/bench")
    wait(2s)
    received = tab.received_text()
    admin.send(dismissal_call(admin, 1, 8))
    wait(5s)
    expect tab.received_text() == received
    _ = admin.send(Server.boards.move(1, Edit.of("Bay 1", "Bay 2")))
    wait(5s)
    expect tab.received_text().contains("Bay 2")
  })
}

// ## The set-up

// List what a lower role may use after `except`, so that a route that's added later is refused too.
const only_for_admins = """
  /_calls/people/* except /_calls/people/list /_calls/people/invite /_calls/people/withdraw
  /_calls/people/set_disabled /_calls/people/rename
  """

// An export can read who has a board with no key, so apprentices have to be refused by every route
// but these. Only list a new one once it has a proof in privacy.stet, as the first three lines'
// have. The rest are for signing in and passwords, or are Stet's own.
const not_for_apprentices = """
  /_calls/* except /_calls/account/me /_calls/results/mine /_calls/results/one /_calls/bench/current
  /_calls/bench/sign_out /_calls/bench/tick /_calls/bench/name_fault
  /_calls/bench/put_back /_calls/bench/hand_in
  /_calls/account/join /_calls/account/sign_in /_calls/account/change_password
  /_calls/reset/send_link /_calls/reset/set_password /_calls/session /_calls/sign_out
  """

// This is called for each of two users, on one server. If the test can't make an export work, it
// prints a line to add here, and a release waits for that.
fn set_up_users(name: Str) -> Customer {
  (user, signed_out, admin) = (invited(name), invited("old-{name}"), signed_in("admin"))
  expect signed_out.post("/_calls/sign_out", "").status() == 204
  (clerk, leaver) = (invited("clerk-{name}", :instructor), invited("left-{name}", :instructor))
  leaver_id = id_of(admin, "left-{name}")

  // She hands in one board, has one of its two reports dismissed, and has another board out.
  first = admin.send(Server.boards.list()).size + 1
  add_board(admin, first, [(3, :open_line)])
  work_on(user, first, [3, 5, 6], "A note from {name}")
  admin.send(dismissal_call(admin, first, 6, "Tested, sound"))
  admin.send(Server.boards.set_aside(first, true))
  add_board(admin, first + 1, [(4, :open_earth)])
  _ = sign_out_board(user)

  // This shows the test how to plant each kind.
  add_board(admin, first + 2, FaultKind.all.map(kind => (Place(Int(kind) + 1), kind)))
  admin.send(Server.boards.set_aside(first + 2, true))

  Customer {
    people: [user],
    staff: [copy admin, copy clerk],  // They may see every user's data.
    staff_only: [
      "/_calls/people/*", "/_calls/boards/*", "/_calls/history/*", "/_calls/planting/*",
      "/_calls/progress/*", "/_calls/repairs/*",
    ],
    refused: [
      (signed_out, "/_calls/account/me"),
      (user, not_for_apprentices),
      (clerk, only_for_admins),
    ],
    leavers: [(leaver, admin.new_call(Server.people.set_disabled(leaver_id, true)))],
  }
}
