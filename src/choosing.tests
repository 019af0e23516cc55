fn board(number: Int, kinds: [FaultKind], uses: Int = 0, status: Status = :ready) -> Standing {
  Standing { number, status, faults: kinds.map(kind => Fault { place: 1, kind }), uses }
}

test "one new kind is enough, and a board with none is passed over" {
  shelf = [board(1, [:open_line]), board(2, [:open_line, :earth_fault], uses: 9)]
  expect choose(shelf, [:open_line]) == 2
  expect choose(shelf, [:open_line, :earth_fault]) is none
}

test "the least used board goes first, and then the lowest number" {
  shelf = [board(1, [:open_line], uses: 3), board(2, [:open_line]), board(3, [:open_line])]
  expect choose(shelf, []) == 2
}

test "only a board that's ready is chosen" {
  status = each(Status.all)
  expect (choose([board(1, [:open_line], status: status)], []) == 1) == (status is :ready)
  expect choose([], []) is none
}
