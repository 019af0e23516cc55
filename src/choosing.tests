fn board(number: Int, kinds: [FaultKind], uses: Int = 0, status: Status = :ready) -> Standing {
  Standing { number, status, faults: kinds.map(kind => Fault { place: 1, kind }), worn: [], uses }
}

test "one new kind is enough, and comes before a second try that's less used" {
  shelf = [board(1, [:open_line]), board(2, [:open_line, :earth_fault], uses: 9)]
  expect choose(shelf, Experience { met: [:open_line] }) == 2
  both: List<FaultKind> = [:open_line, :earth_fault]
  expect choose(shelf, Experience { met: both }) == 1
  expect choose(shelf, Experience { met: both, passed: [:open_line] }) == 2
  expect choose(shelf, Experience { met: both, passed: both }) is none
}

test "a second try needs one fault that's both fresh and of a kind that she hasn't passed" {
  shelf = [board(1, [:open_line, :earth_fault])]
  var so_far = Experience { met: [:open_line, :earth_fault], passed: [:earth_fault] }
  so_far.faced.add((2, 1, :open_line))
  so_far.faced.add((1, 2, :open_line))
  so_far.faced.add((1, 1, :loose_joint))
  expect choose(shelf, so_far) == 1
  so_far.faced.add((1, 1, :open_line))
  expect choose(shelf, so_far) is none
}

test "the least used board goes first, and then the lowest number" {
  shelf = [board(1, [:open_line], uses: 3), board(2, [:open_line]), board(3, [:open_line])]
  expect choose(shelf, Experience { met: each([], [FaultKind.open_line]) }) == 2
}

test "only a board that's ready is chosen" {
  status = each(Status.all)
  expect (choose([board(1, [:open_line], status: status)], Experience {}) == 1)
    == (status is :ready)
  expect choose([], Experience {}) is none
}
