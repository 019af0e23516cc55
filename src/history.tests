import test_tabs { css, wait }
import server/scenarios
import ./main { play }
import ./results
import ./helpers/accounts { id_of, invited, signed_in }
import ./helpers/school {
  add_board, dismissal_call, plant_faults, repair_call, set_up_board_1, work_on,
}

with scenarios, test_tabs

test "a board's history compares each hand-in with what was planted then" {
  play(() => {
    (admin, ivy) = (signed_in("admin"), invited("ivy", :instructor))
    add_board(admin, 1, [(3, :open_line), (5, :open_earth)])
    work_on(invited("ann"), 1, [3, 8], "Feels loose")
    plant_faults(ivy, 1, [(12, :failed_part)])
    work_on(invited("bo"), 1, [8], named: [(3, :open_line), (12, :loose_joint)])
    wait(1h)
    ivy_again = signed_in("ivy")
    ivy_again.send(repair_call(ivy_again, 1, :reset, "New cord"))

    tab = signed_in("admin").open_tab("/boards/1")
    expect tab.texts(css(".history .what")) == [
      "ivy took out the planted faults",
      "ivy reset the board Real wear: 8 · Pull switch New cord",
      "bo found 1 of 1 Found: 12 · Extractor fan (Failed part; chose Loose joint) Not planted: 3 · Junction box (chose Open line) Not planted: 8 · Pull switch (chose Not sure)",
      "ivy recorded 1 planted fault Planted: 12 · Extractor fan (Failed part)",
      "ann found 1 of 2 Found: 3 · Junction box (Open line; chose Not sure) Missed: 5 · Earth bar (Open earth) Not planted: 8 · Pull switch (chose Not sure) Feels loose",
      "Admin recorded 2 planted faults Planted: 3 · Junction box (Open line) Planted: 5 · Earth bar (Open earth)",
    ]
    expect tab.texts(css(".history .when"))[1].starts_with("Mar 1, 2027, 10:0")
  })
}

test "a board's history says who dismissed which place, when and why, even after a repair" {
  play(() => {
    (admin, ann, ivy) = (set_up_board_1(), invited("ann"), invited("ivy", :instructor))
    work_on(ann, 1, [8, 9])
    plant_faults(admin, 1, [(4, :open_line)])
    work_on(ann, 1, [8])
    add_board(admin, 2, [(3, :open_line)])
    wait(20m)
    ivy.send(dismissal_call(ivy, 1, 8, "Tested, sound"))
    wait(5m)
    admin.send(dismissal_call(admin, 1, 9))
    admin.send(repair_call(admin, 1, :fixed))

    tab = admin.open_tab("/boards/1")
    expect tab.texts(css(".history .what"))[..3] == [
      "Admin fixed the board",
      "Admin dismissed 1 report of place 9 · Upstairs switch",
      "ivy dismissed 2 reports of place 8 · Pull switch Tested, sound",
    ]
    expect tab.texts(css(".history .when"))[2].starts_with("Mar 1, 2027, 9:20")
    expect admin.open_tab("/boards/2").count(css(".history > li")) == 1
  })
}

// Bo is at the limit, and has the right kinds at each other's places.
test "marked findings say what was named right, and why a hand-in passed nothing" {
  play(() => {
    (admin, ann, bo) = (signed_in("admin"), invited("ann"), invited("bo"))
    add_board(admin, 1, [(3, :open_line), (7, :loose_joint)])
    work_on(ann, 1, [1, 2, 4], named: [(3, :open_line), (7, :failed_part)])
    ann_id = id_of(admin, "ann")
    for (address, part) in [("/apprentices/{ann_id}", ".marked-board"), ("/boards/1", ".history")] {
      tab = admin.open_tab(address)
      expect tab.texts(css("{part} .marked-lines li"))[..2] == [
        "Named right: 3 · Junction box (Open line; chose Open line)",
        "Found: 7 · Ceiling rose (Loose joint; chose Failed part)",
      ]
      expect tab.texts(css("{part} .alert"))
        == ["This hand-in passed nothing, since 3 ticks weren't planted. The limit is 2."]
    }

    own = ann.open_tab("/results/{ann.send(Server.results.mine())[0].id}")
    expect own.texts(css(".stats dd")) == ["2", "0", "3", "2", "1", "0"]
    expect own.texts(css(".findings li"))[2] == "3 · Junction box Open line"
    expect own.texts(css("main .alert"))
      == ["A hand-in with more than 2 ticks that weren't planted passes nothing. This one had 3."]

    work_on(bo, 1, [5, 6], named: [(3, :loose_joint), (7, :open_line)])
    tab = admin.open_tab("/apprentices/{id_of(admin, "bo")}")
    expect tab.count(css(".marked-lines li", showing: "Found: ")) == 2
    expect not tab.has_text(css("main"), "passed nothing")
  })
}

test "a long history starts with its newest entries" {
  play(() => {
    admin = set_up_board_1()
    for _ in 0..15 { admin.send(repair_call(admin, 1, :fixed)) }
    tab = admin.open_tab("/boards/1")
    expect tab.count(css(".history > li")) == 15 and tab.count(css(".history .pin")) == 0
    tab.click("Show older entries")
    expect tab.count(css(".history > li")) == 16 and not tab.is_visible("Show older entries")
  })
}
