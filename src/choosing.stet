// Chooses the board that an apprentice is given.
import ../share/circuits { Place }
import ../share/faults { Fault, FaultKind }

pub type Status = ready | out | flagged | set_aside | unplanted

// A board as it stands now. `worn` is the places that it's flagged for, and `uses` is how many
// times it has been handed in.
pub data Standing { number: Int, status: Status, faults: List<Fault>, worn: List<Place>, uses: Int }

// What an apprentice's hand-ins add up to. `faced` has the board, place and kind of each fault that
// was in them.
pub data Experience {
  met: List<FaultKind> = [],
  passed: List<FaultKind> = [],
  faced: Set<(Int, Place, FaultKind)> = Set(),
}

pub fn Experience.is_fresh(self, number: Int, fault: Fault) -> Bool {
  not @faced.has((number, fault.place, fault.kind))
}

// Of the boards that suit her, those with a new kind come first. It gives the least used of them,
// to spread the wear, and ties go to the first.
pub fn choose(boards: [Standing], so_far: Experience) -> Int? {
  // She is given a board that's ready and has a fresh fault of a kind that she hasn't passed.
  claim if result is some(number) {
    any board in boards {
      board.number == number and board.status is :ready and any fault in board.faults {
        so_far.is_fresh(number, fault) and not so_far.passed.has(fault.kind)
      }
    }
  }

  // She is never turned away while there's such a board.
  claim every board in boards {
    every fault in board.faults {
      if board.status is :ready
          and so_far.is_fresh(board.number, fault)
          and not so_far.passed.has(fault.kind) {
        result is not none
      }
    }
  }

  // It's only a second try if they all are. No board of its sort has been used less, and none
  // before it has been used as little.
  claim if result is some(number) {
    any i, board in boards {
      board.number == number and suits(board, so_far) and every j, other in boards {
        if suits(other, so_far) {
          if has_new_kind(board, so_far) == has_new_kind(other, so_far) {
            board.uses < other.uses or (board.uses == other.uses and i <= j)
          } else {
            has_new_kind(board, so_far)
          }
        }
      }
    }
  }

  suitable = boards.filter(board => suits(board, so_far))
  suitable.min_by(board => (not has_new_kind(board, so_far), board.uses))?.number
}

pub fn suits(board: Standing, so_far: Experience) -> Bool {
  board.status is :ready
    and board.faults.any(
      fault => not so_far.passed.has(fault.kind) and so_far.is_fresh(board.number, fault)
    )
}

pub fn has_new_kind(board: Standing, so_far: Experience) -> Bool {
  board.faults.any(fault => not so_far.met.has(fault.kind))
}
