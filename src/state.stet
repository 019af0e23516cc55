// What the server saves, and the rules that it follows. Rows are held in memory, and each change is
// synced to a log on disk before the reply is sent.
import server/members
import server/private_rows { Private }
import server/saved_state { Tx }
import server/store
import ../share/circuits { Circuit }
import ../share/faults { Faults }
import ./roles { Role }

// A form shows the message that follows each `where`.
pub type UserName = Text
  where not it.is_blank() and it.char_count() <= 100, "Enter a name of up to 100 characters."

// The number that's painted on a board.
pub type BoardNumber = Int where 1 <= it <= 9_999, "Enter a number from 1 to 9,999."

pub type Location = Text where it.char_count() <= 60, "Keep it to 60 characters."

// A board that's set aside isn't given out, as while an instructor is working on it.
pub data Board { circuit: Circuit, location: Location, is_set_aside: Bool = false }

// All of the faults that were in a board from one change to the next.
pub data Planting { faults: Faults, instructor_id: Text, at: Moment }

// The owner of rows that no apprentice may read. No account has this id.
const instructors = "instructors"

pub type State {
  // By user id. Show these to others, and not email addresses.
  pub names: store.Table<Text, UserName> = store.Table(),
  pub boards: store.Table<Int, Board> = store.Table(),  // by number

  // By board, and then counting from 1. A board's last planting is what's in it now.
  pub plantings: store.Table<(Int, Int), Private<Planting>> = store.Table(),
}

pub State is store.Tables

pub const database = saved_state.Database<State>.new()

// Users sign in with an email address that they've shown is theirs. Their session is in a cookie.
pub const store_options: saved_state.Options = saved_state.Options {
  members: members.Options {
    token_transport: :cookie,
    names: :confirmed_emails,
    // This lets an admin who leaves be removed by another.
    top_role: Role.admin.rank(),
  },
}

pub State is saved_state.Stored {
  keeps_members = true
  keeps_jobs = true
  staff_role = Role.instructor.rank()  // The lowest rank for an export that takes `Staff`.

  // This runs after every change, whichever mutation, job or sign-up made it. If a rule is broken,
  // nothing is saved. Each `proved require` shows that no mutation can break its rule.
  fn rules(before: State, after: State, edit tx: Tx) {
    State { names, boards, plantings } = after
    is_instructor = tx.role >= Role.instructor.rank()

    only_own_name = names.all_changes(before.names, (member_id, _, _) => member_id == tx.user_id)
    tx.guard_rule("only an instructor can set someone else's name", only_own_name or is_instructor)

    boards_by_instructors = boards.all_changes(before.boards, (_, _, _) => is_instructor)
      and plantings.all_changes(before.plantings, (_, _, _) => is_instructor)
    kept_boards = tx.keeps_rule("only an instructor changes a board", boards_by_instructors)
    proved require kept_boards

    history_stays = plantings.all_old_rows(before.plantings, _ => false)
    kept_history = tx.keeps_rule("the history is never changed", history_stays)
    proved require kept_history
  }
}

pub fn State.planting_count(self, number: Int) -> Int { @plantings.count_under(number) }

pub fn State.add_planting(edit self, tx: Tx, number: Int, faults: Faults) {
  planting = Planting { faults, instructor_id: tx.user_id, at: tx.now }
  @plantings.insert((number, @planting_count(number) + 1), Private(instructors, planting))
}
