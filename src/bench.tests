import tasks
import server/scenarios { kill, start }
import ../share/ticks { not_sure }
import ./boards
import ./main { play }
import ./people
import ./results
import ./helpers/accounts { id_of, invited, signed_in }
import ./helpers/school {
  add_board, handing_in, is_turned_away, name_faults, open_board, planting_call, set_up_board_1,
  sign_out_board, work_on,
}

with scenarios

test "she is given kinds that she hasn't met first, and then a second try at one that she missed" {
  play(() => {
    (admin, ann) = (signed_in("admin"), invited("ann"))
    expect is_turned_away(ann)
    add_board(admin, 1, [(3, :open_line)])
    add_board(admin, 2, [(8, :open_line)])
    add_board(admin, 3, [(1, :open_line), (2, :loose_joint)])
    work_on(ann, 1, [])
    work_on(ann, 3, [1, 2])
    work_on(ann, 2, [])
    expect is_turned_away(ann)
    work_on(invited("bo"), 1, [])
  })
}

test "a board that's set aside or has no faults isn't given out" {
  play(() => {
    (admin, ann) = (signed_in("admin"), invited("ann"))
    add_board(admin, 1, [])
    add_board(admin, 2, [(3, :open_line)])
    admin.send(Server.boards.set_aside(2, true))
    expect is_turned_away(ann)
    admin.send(Server.boards.set_aside(2, false))
    expect sign_out_board(ann).number == 2
  })
}

test "four apprentices each press twice at once for two boards, and two get one each" {
  play(() => {
    admin = signed_in("admin")
    for number in 1..=2 { add_board(admin, number, [(3, :open_line)]) }
    class = ["ann", "bo", "cy", "di"].map(name => invited(name))
    simulate(only: [], () => {
      replies = tasks.map_index(8, i => class[i % 4].post_call(Server.bench.sign_out()))
      expect replies.count(reply => reply.status() == 200) == 2
      expect class.filter_map(it => it.send(Server.bench.current())?.number).sorted() == [1, 2]
    })
  })
}

test "a board that's put back isn't met, and its old screen can't touch the next loan" {
  play(() => {
    _ = set_up_board_1()
    ann = invited("ann")
    first = sign_out_board(ann).sheet.loan_id
    late_hand_in = handing_in(ann, [4])
    ann.send(Server.bench.put_back(first))

    expect sign_out_board(ann).sheet.ticks.is_empty()
    for call in [
      late_hand_in,
      Server.bench.tick(first, 1, true),
      Server.bench.name_fault(first, 4, :open_line),
      Server.bench.put_back(first),
    ] {
      expect ann.send(call) fails e and e.message.starts_with("You no longer have that board.")
    }
  })
}

test "ticks that she hasn't seen aren't handed in" {
  play(() => {
    _ = set_up_board_1()
    ann = invited("ann")
    loan_id = sign_out_board(ann).sheet.loan_id
    from_laptop = handing_in(ann, [3])
    ann.send(Server.bench.tick(loan_id, 9, true))
    expect ann.send(from_laptop) fails e and e.message.starts_with("Your ticks have changed")
  })
}

test "a tick keeps its kind until she changes it or unticks it, and only a tick can have one" {
  play(() => {
    _ = set_up_board_1()
    ann = invited("ann")
    loan_id = sign_out_board(ann).sheet.loan_id
    name_faults(ann, [(9, :loose_joint), (3, :open_earth), (5, :failed_part), (3, :open_line)])
    for (place, is_ticked) in [(Place(3), true), (Place(5), false), (Place(5), true)] {
      ann.send(Server.bench.tick(loan_id, place, is_ticked))
    }

    ann.send(Server.bench.name_fault(loan_id, 9, none))
    expect ann.send(Server.bench.name_fault(loan_id, 4, :open_line)) fails e
      and e.message.starts_with("Place 4 isn't ticked.")
    kill()
    start([])
    expect open_board(ann).sheet.ticks == [Tick { place: 3, kind: :open_line }] + not_sure([5, 9])
  })
}

test "a kind that races an untick and a hand-in is only saved if she saw it" {
  play(() => {
    _ = set_up_board_1()
    ann = invited("ann")
    loan_id = sign_out_board(ann).sheet.loan_id
    racers = [
      handing_in(ann, [3]),
      Server.bench.name_fault(loan_id, 3, :open_line),
      Server.bench.tick(loan_id, 3, false),
    ]
    simulate(only: [], () => {
      is_done = tasks.map_index(3, i => ann.post_call(racers[i]).status() == 200)
      if is_done[0] {
        expect not is_done[1] and not is_done[2]
        expect ann.send(Server.results.mine())[0].ticks == not_sure([3])
      } else {
        expect open_board(ann).sheet.ticks.is_empty()
      }
    })
  })
}

test "nobody else can act on her loan, or change the board's faults under her" {
  play(() => {
    (admin, ann, bo) = (set_up_board_1(), invited("ann"), invited("bo"))
    loan_id = sign_out_board(ann).sheet.loan_id
    for call in [
      handing_in(ann, [3]),
      Server.bench.tick(loan_id, 1, true),
      Server.bench.name_fault(loan_id, 3, :open_line),
      Server.bench.put_back(loan_id),
    ] {
      expect bo.send(call) fails e and e.kind is :not_found
      expect admin.send(call) fails e and e.kind is :forbidden
    }

    expect admin.send(Server.bench.sign_out()) fails e and e.kind is :forbidden
    expect admin.send(planting_call(admin, 1, [])) fails e and e.message.contains("is out")
  })
}

test "her board and her ticks outlast a restart" {
  play(() => {
    _ = set_up_board_1()
    ann = invited("ann")
    _ = sign_out_board(ann)
    _ = handing_in(ann, [9, 3])
    kill()
    start([])
    expect open_board(ann).sheet.ticks == not_sure([3, 9]) and is_turned_away(invited("bo"))
  })
}

test "an apprentice who becomes an instructor can't hand in, and her board can be called back" {
  play(() => {
    (admin, ann) = (set_up_board_1(), invited("ann"))
    _ = sign_out_board(ann)
    call = handing_in(ann, [3])
    admin.send(Server.people.set_role(id_of(admin, "ann"), :instructor))
    expect ann.send(call) fails e and e.kind is :forbidden
    holder = admin.send(Server.boards.details(1)).holder else panic("Ann has it")
    admin.send(Server.boards.call_back(holder.number, holder.loan_id))
    expect sign_out_board(invited("bo")).number == 1
  })
}

test "a hand-in that races a call-back is either marked or refused" {
  play(() => {
    (admin, ann) = (set_up_board_1(), invited("ann"))
    _ = sign_out_board(ann)
    holder = admin.send(Server.boards.details(1)).holder else panic("Ann has it")
    racers = [
      (copy ann, handing_in(ann, [3])),
      (copy admin, Server.boards.call_back(holder.number, holder.loan_id)),
    ]
    simulate(only: [], () => {
      is_done = tasks.map_index(2, i => racers[i].0.post_call(racers[i].1).status() == 200)
      expect is_done[0] != is_done[1]
      expect admin.send(Server.boards.details(1)).uses == if is_done[0] { 1 } else { 0 }
      expect ann.send(Server.bench.current()) is none
    })
  })
}
