import ../share/ticks { not_sure }

const planted: List<Fault> = [
  Fault { place: 2, kind: :open_line },
  Fault { place: 5, kind: :open_line },
  Fault { place: 12, kind: :loose_joint },
]

expect compare(not_sure([9, 5, 1]), planted)
  == Comparison { found: [5], missed: [2, 12], unplanted: [1, 9] }

expect compare([], planted) == Comparison { found: [], missed: [2, 5, 12], unplanted: [] }

test "a place that's ticked twice counts once, and so does a kind that's planted twice" {
  expect score(not_sure([5, 5, 1, 1]), planted, [], [])
    == Score { found: 1, missed: 2, unplanted: 1, new_kinds: 2 }
  expect score([], planted, [:loose_joint, :failed_part], []).new_kinds == 1
}

test "ticking every place finds everything, and shows as guessing" {
  expect score(not_sure(places), planted, [], [])
    == Score { found: 3, missed: 0, unplanted: 9, new_kinds: 2 }
}

fn named(place: Place, kind: FaultKind) -> Tick { Tick { place, kind } }

fn naming_counts(ticks: [Tick], passed: [FaultKind] = []) -> (Int, Int) {
  given = score(ticks, planted, [], passed)
  (given.named_right, given.newly_passed)
}

test "a fault is only named right by its own kind at its own place" {
  expect naming_counts([named(2, :loose_joint), named(12, :open_line), named(1, :open_line)])
    == (0, 0)
  expect naming_counts([named(2, :loose_joint), named(5, :open_line)]) == (1, 1)
}

test "a kind is newly passed once, however often it's named right" {
  ticks = [named(2, :open_line), named(5, :open_line), named(12, :loose_joint)]
  expect naming_counts(ticks) == (3, 2)
  expect naming_counts(ticks, passed: [:open_line, :failed_part]) == (3, 1)
}

test "two ticks that weren't planted are allowed, and a third passes nothing" {
  right = [named(12, :loose_joint), named(2, :failed_part)]
  expect naming_counts(right + not_sure([1, 3])) == (1, 1)
  expect naming_counts(right + not_sure([1, 3, 4])) == (1, 0)
}
