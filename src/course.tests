// An apprentice's way through the course: naming faults, passing their kinds, and trying again.
import calls { Edit }
import test_tabs { BrowserTab, css }
import server/scenarios
import ../share/circuits { Circuit, Place }
import ../share/faults { Fault, FaultKind }
import ./main { play }
import ./planting
import ./helpers/accounts { invited, signed_in }
import ./helpers/pages { class_rows, hides_a_figure, over_the_limit }
import ./helpers/school {
  add_board, all_ten, is_turned_away, plant_faults, repair_call, sign_out_board, work_on,
}

with scenarios, test_tabs

// She signs out a board, which has to be this one, fills in her sheet, and is asked to confirm.
fn fill_in_sheet(tab: BrowserTab, number: Int, named: [(Place, FaultKind)], unnamed: [Place]) {
  for target in ["Bench", "Sign out a board"] { tab.click(target) }
  expect tab.is_visible("You have board {number}")
  for place in named.map(it => it.0) + unnamed {
    tab.click("{place} {Circuit.lighting.part_at(place).name}")
  }

  for (place, kind) in named { tab.type("Kind of fault at place {place}", kind.name) }
  tab.click("Hand in")
}

// Found, missed, not planted, new kinds, named right and newly passed.
fn hand_in_for_counts(tab: BrowserTab) -> Text {
  tab.click("Hand it in")
  tab.texts(css(".stats dd")).join(" ")
}

fn bench_says(tab: BrowserTab, passed: Int, met: Int) -> Bool {
  tab.click("Bench")
  tab.is_visible("You've passed {passed} and met {met} of the 10 kinds of fault.")
    and tab.count(css(".lit")) == passed
}

test "she passes by naming, within the limit, and only a fault that has moved is fresh again" {
  set_time_limit(3m)
  play(() => {
    (admin, ann) = (signed_in("admin"), invited("ann"))
    add_board(admin, 1, [(3, :open_line), (7, :loose_joint)])
    add_board(admin, 2, [(5, :loose_joint)])
    add_board(admin, 3, [(9, :open_earth)])
    tab = ann.open_tab("/")
    fill_in_sheet(tab, 1, [(3, :open_line), (7, :failed_part)], [8])
    expect tab.has_text(css("dialog"), "1 tick is “Not sure”")
    expect hand_in_for_counts(tab) == "2 0 1 2 1 1" and bench_says(tab, 1, 2)

    office = admin.open_tab("/apprentices")
    office.click("ann")
    expect office.texts(css(".kinds li:not(:has(.unmet))"))
      == ["OL Open line Passed", "LJ Loose joint Found"]
    expect office.texts(css(".marked-lines li")) == [
      "Named right: 3 · Junction box (Open line; chose Open line)",
      "Found: 7 · Ceiling rose (Loose joint; chose Failed part)",
      "Not planted: 8 · Pull switch (chose Not sure)",
    ]

    fill_in_sheet(tab, 3, [(9, :open_earth)], [1, 2, 4])
    expect hand_in_for_counts(tab) == "1 0 3 1 1 0" and tab.has_text(css("main"), over_the_limit)
    fill_in_sheet(tab, 2, [(5, :loose_joint)], [1, 2])
    expect hand_in_for_counts(tab) == "1 0 2 0 1 1"
      and not tab.has_text(css("main"), over_the_limit)
    expect bench_says(tab, 2, 3) and is_turned_away(ann)

    office.click("Apprentices")
    expect office.is_visible("No board suits")
    expect office.texts(css(".supply li", showing: "Open earth"))
      == ["OE Open earth 1 yet to pass it · 1 waiting On 1 board"]
    reworded = Fault { place: 9, kind: :open_earth, detail: "Sleeved" }
    _ = admin.send(
      Server.planting.plant(3, Edit.of([Fault { ..reworded, detail: "" }], [reworded]))
    )
    expect is_turned_away(ann)
    admin.send(repair_call(admin, 3, :reset))
    plant_faults(admin, 3, [(9, :open_earth)])
    expect is_turned_away(ann)

    plant_faults(admin, 3, [(10, :open_earth)])
    for is_out in [false, true] {
      if is_out { expect sign_out_board(ann).number == 3 }
      office.reload()
      expect office.texts(css(".supply li", showing: "Open earth"))
        == ["OE Open earth 1 yet to pass it · 0 waiting On 1 board"]
    }
  })
}

test "she finishes with her tenth pass, and still has after the boards are reset" {
  set_time_limit(3m)
  play(() => {
    (admin, ann) = (signed_in("admin"), invited("ann"))
    add_board(admin, 1, all_ten)
    work_on(ann, 1, [10], named: all_ten[..9])
    (tab, office) = (ann.open_tab("/"), admin.open_tab("/apprentices"))
    expect bench_says(tab, 9, 10) and tab.is_visible("Ready for a board?")
    expect is_turned_away(ann) and office.is_visible("No board suits")

    add_board(admin, 2, [(12, :failed_part)])
    work_on(ann, 2, named: [(12, :failed_part)])
    for is_reset in [false, true] {
      for number in 1..=2 {
        if is_reset { admin.send(repair_call(admin, number, :reset)) }
      }

      tab.reload()
      office.reload()
      expect bench_says(tab, 10, 10) and tab.is_visible("You've passed every kind of fault")
      expect class_rows(office) == [["ann", "Passed every kind", "10", "10", "2", "11 of 11", "0"]]
    }

    expect not hides_a_figure(office, 800) and not hides_a_figure(office, 390)
    add_board(admin, 3, all_ten)
    expect is_turned_away(ann)
  })
}
