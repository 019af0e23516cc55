import ../share/ticks { not_sure }

const planted: List<Fault> = [
  Fault { place: 2, kind: :open_line },
  Fault { place: 5, kind: :open_line },
  Fault { place: 12, kind: :loose_joint },
]

expect compare(not_sure([9, 5, 1]), planted)
  == Comparison { found: [5], missed: [2, 12], unplanted: [1, 9] }

expect compare([], planted) == Comparison { found: [], missed: [2, 5, 12], unplanted: [] }

test "a place that's ticked twice counts once, and so does a kind that's planted twice" {
  expect score(not_sure([5, 5, 1, 1]), planted, [])
    == Score { found: 1, missed: 2, unplanted: 1, new_kinds: 2 }
  expect score([], planted, [:loose_joint, :failed_part]).new_kinds == 1
}

test "ticking every place finds everything, and shows as guessing" {
  expect score(not_sure(places), planted, [])
    == Score { found: 3, missed: 0, unplanted: 9, new_kinds: 2 }
}
