// What the server saves, and the rules that it follows. Rows are held in memory, and each change is
// synced to a log on disk before the reply is sent.
import server/members
import server/saved_state
import server/store
import ../share/circuits { Circuit }
import ./roles { Role }

// A form shows the message that follows each `where`.
pub type UserName = Text
  where not it.is_blank() and it.char_count() <= 100, "Enter a name of up to 100 characters."

// The number that's painted on a board.
pub type BoardNumber = Int where 1 <= it <= 9_999, "Enter a number from 1 to 9,999."

pub type Location = Text where it.char_count() <= 60, "Keep it to 60 characters."

// A board that's set aside isn't given out, as while an instructor is working on it.
pub data Board { circuit: Circuit, location: Location, is_set_aside: Bool = false }

pub type State {
  // By user id. Show these to others, and not email addresses.
  pub names: store.Table<Text, UserName> = store.Table(),
  pub boards: store.Table<Int, Board> = store.Table(),  // by number
}

pub State is store.Tables

pub const database = saved_state.Database<State>.new()

// Users sign in with an email address that they've shown is theirs. Their session is in a cookie.
pub const store_options: saved_state.Options = saved_state.Options {
  members: members.Options {
    token_transport: :cookie,
    names: :confirmed_emails,
    // This lets an admin who leaves be removed by another.
    top_role: Role.admin.rank(),
  },
}

pub State is saved_state.Stored {
  keeps_members = true
  keeps_jobs = true
  staff_role = Role.instructor.rank()  // The lowest rank for an export that takes `Staff`.

  // This runs after every change, whichever mutation, job or sign-up made it. If a rule is broken,
  // nothing is saved. Each `proved require` shows that no mutation can break its rule.
  fn rules(before: State, after: State, edit tx: saved_state.Tx) {
    State { names, boards } = after
    is_instructor = tx.role >= Role.instructor.rank()

    only_own_name = names.all_changes(before.names, (member_id, _, _) => member_id == tx.user_id)
    tx.guard_rule("only an instructor can set someone else's name", only_own_name or is_instructor)

    boards_by_instructors = boards.all_changes(before.boards, (_, _, _) => is_instructor)
    kept_boards = tx.keeps_rule("only an instructor changes a board", boards_by_instructors)
    proved require kept_boards
  }
}
