// Chooses the board that an apprentice is given.
import ../share/faults { Fault, FaultKind }

pub type Status = ready | out | flagged | set_aside | unplanted

// A board as it stands now. `uses` is how many times it has been handed in.
pub data Standing { number: Int, status: Status, faults: List<Fault>, uses: Int }

// Gives the least used of the boards that suit her, to spread the wear. Ties go to the first.
pub fn choose(boards: [Standing], met: [FaultKind]) -> Int? {
  // She is given a board that's ready and has a kind that she hasn't met.
  claim if result is some(number) {
    any board in boards {
      board.number == number
        and board.status is :ready
        and any fault in board.faults { not met.has(fault.kind) }
    }
  }

  // She is never turned away while there's such a board.
  claim every board in boards {
    every fault in board.faults {
      if board.status is :ready and not met.has(fault.kind) { result is not none }
    }
  }

  // No board that suits her has been used less, and none before it has been used as little.
  claim if result is some(number) {
    any i, board in boards {
      board.number == number and suits(board, met) and every j, other in boards {
        if suits(other, met) {
          board.uses < other.uses or (board.uses == other.uses and i <= j)
        }
      }
    }
  }

  boards.filter(board => suits(board, met)).min_by(board => board.uses)?.number
}

pub fn suits(board: Standing, met: [FaultKind]) -> Bool {
  board.status is :ready and board.faults.any(fault => not met.has(fault.kind))
}
