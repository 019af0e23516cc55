// What the server saves, and the rules that it follows. Rows are held in memory, and each change is
// synced to a log on disk before the reply is sent.
import server/members
import server/private_rows { Private }
import server/saved_state { Tx }
import server/store
import ../share/circuits { Circuit, Place }
import ../share/faults { Faults, Note }
import ../share/sessions { idle_limit }
import ../share/ticks { Tick, not_sure }
import ./marking { Score }
import ./meaning
import ./roles { Role }
import ./rules

// A form shows the message that follows each `where`.
pub type UserName = Text
  where not it.is_blank() and it.char_count() <= 100, "Enter a name of up to 100 characters."

// The number that's painted on a board.
pub type BoardNumber = Int where 1 <= it <= 9_999, "Enter a number from 1 to 9,999."

pub type Location = Text where it.char_count() <= 60, "Keep it to 60 characters."

// A board that's set aside isn't given out, as while an instructor is working on it.
pub data Board { circuit: Circuit, location: Location, is_set_aside: Bool = false }

// All of the faults that were in a board from one change to the next.
pub data Planting { faults: Faults, instructor_id: Text, at: Moment }

// A board that's out, and what its apprentice has ticked so far.
pub data Loan { id: Text, since: Moment, ticks: List<Tick> = [] }

pub Loan is store.Row {
  version = 2
  fn upgrade(take old: LoanV1) -> Loan {
    Loan { id: old.id, since: old.since, ticks: not_sure(old.ticks) }
  }
}

// In the first version of a loan and of an attempt, a tick was just a place.
data LoanV1 { id: Text, since: Moment, ticks: List<Place> = [] }
pub LoanV1 is store.Row

pub data LoanIndexes { holder: store.Index<Text> }

pub LoanIndexes is store.Indexes<Int, Private<Loan>> {
  fn add_keys(edit self, _number: Int, loan: Private<Loan>) { @holder.add(loan.owner) }
}

// Findings that were handed in. Its apprentice may read all of this, so it refers to the planting
// and has no copy of it.
pub data Attempt {
  planting: Int,
  signed_out: Moment,
  handed_in: Moment,
  ticks: List<Tick>,
  note: Note,
  score: Score,
}

pub Attempt is store.Row {
  version = 2
  fn upgrade(take old: AttemptV1) -> Attempt {
    Attempt {
      planting: old.planting,
      signed_out: old.signed_out,
      handed_in: old.handed_in,
      ticks: not_sure(old.ticks),
      note: old.note,
      score: old.score,
    }
  }
}

data AttemptV1 {
  planting: Int,
  signed_out: Moment,
  handed_in: Moment,
  ticks: List<Place>,
  note: Note,
  score: Score,
}

pub AttemptV1 is store.Row

// The board's number, how many repairs it had had, and the loan's id. So the attempts since a
// board's last repair are next to each other, and finding them doesn't depend on any clock.
pub type AttemptKey = (Int, Int, Text)

// Orders one apprentice's hand-ins by the ids of their loans. Unlike their times, those never go
// backward if the clock is set back. She has one board at a time, so they're in the order that she
// handed them in.
pub fn newest_first<T>(take hand_ins: List<T>, loan_id: fn(T) -> Str) -> List<T> {
  hand_ins.sort_by(loan_id)
  hand_ins.reverse()
  hand_ins
}

pub data AttemptIndexes { apprentice: store.Index<Text> }

pub AttemptIndexes is store.Indexes<AttemptKey, Private<Attempt>> {
  fn add_keys(edit self, _key: AttemptKey, attempt: Private<Attempt>) {
    @apprentice.add(attempt.owner)
  }
}

// Fixing a board leaves its planted faults in, and resetting it takes them out.
pub type Remedy = fixed | reset

// `worn` is the places that it was flagged for, if any.
pub data Repair { remedy: Remedy, worn: List<Place>, note: Note, instructor_id: Text, at: Moment }

// Reports of one place that turned out to be nothing. They go by the ids of their findings, so no
// clock decides whether a report came before its dismissal or after.
pub data Dismissal {
  place: Place,
  report_ids: List<Text>,
  note: Note,
  instructor_id: Text,
  at: Moment,
}

// The board's number, how many repairs it had had, and then counting from 1. A new id won't do
// here, since the id of an apprentice's next loan could show when that was made.
pub type DismissalKey = (Int, Int, Int)

// The owner of rows that no apprentice may read. No account has this id.
const instructors = "instructors"

pub type State {
  // By user id. Show these to others, and not email addresses.
  pub names: store.Table<Text, UserName> = store.Table(),
  pub boards: store.Table<Int, Board> = store.Table(),  // by number

  // By board, and then counting from 1. A board's last planting is what's in it now.
  pub plantings: store.Table<(Int, Int), Private<Planting>> = store.Table(),
  pub repairs: store.Table<(Int, Int), Private<Repair>> = store.Table(),

  // These only shorten the instructors' lists. A report that's dismissed still counts toward a
  // flag.
  pub dismissals: store.Table<DismissalKey, Private<Dismissal>> = store.Table(),

  // Each of these belongs to its apprentice. Loans go by board, so a board has room for only one.
  pub loans: store.Table<Int, Private<Loan>, store.InMemory, LoanIndexes> = store.Table(),
  pub attempts: store.Table<AttemptKey, Private<Attempt>, store.InMemory, AttemptIndexes> =
    store.Table(),
}

pub State is store.Tables

pub const database = saved_state.Database<State>.new()

// Users sign in with an email address that they've shown is theirs. Their session is in a cookie.
pub const store_options: saved_state.Options = saved_state.Options {
  members: members.Options {
    token_transport: :cookie,
    names: :confirmed_emails,
    idle_timeout: idle_limit,
    // This lets an admin who leaves be removed by another.
    top_role: Role.admin.rank(),
  },
}

pub State is saved_state.Stored {
  keeps_members = true
  keeps_jobs = true
  staff_role = Role.instructor.rank()  // The lowest rank for an export that takes `Staff`.

  // This runs after every change, whichever mutation, job or sign-up made it. If a rule is broken,
  // nothing is saved. Each `proved require` shows that no mutation can break its rule.
  fn rules(before: State, after: State, edit tx: Tx) {
    // A new table won't compile until it's listed here, as a reminder to give it a rule.
    State { attempts: _, names: _, boards: _, plantings: _, repairs: _, dismissals: _, loans: _ } =
      after

    kept_names = tx.keeps_rule(
      "only an instructor can set someone else's name",
      rules.names_are_own(before, after, tx),
    )
    proved require kept_names

    kept_boards = tx.keeps_rule(
      "only an instructor changes a board",
      rules.boards_are_by_instructors(before, after, tx),
    )
    proved require kept_boards

    kept_dismissals = tx.keeps_rule(
      "only an instructor dismisses a report, and in her own name",
      rules.dismissals_are_by_instructors(before, after, tx),
    )
    proved require kept_dismissals

    kept_history = tx.keeps_rule("the history is never changed", rules.history_stays(before, after))
    proved require kept_history

    kept_left_alone = tx.keeps_rule(
      "nobody works on a board while it's out",
      rules.boards_out_are_left_alone(before, after),
    )
    proved require kept_left_alone

    kept_numbers = tx.keeps_rule(
      "a planting or a repair takes its board's next number",
      rules.history_is_numbered(before, after),
    )
    proved require kept_numbers

    kept_remedy = tx.keeps_rule(
      "a fix leaves the planted faults in, and a reset takes them out",
      rules.remedies_take_effect(before, after),
    )
    proved require kept_remedy

    kept_holder = tx.keeps_rule(
      "a board is out to one person at a time",
      rules.loans_keep_their_holders(before, after),
    )
    proved require kept_holder

    kept_one_board =
      tx.keeps_rule("a person has one board at a time", rules.holders_have_one_board(before, after))
    proved require kept_one_board

    kept_own_loan = tx.keeps_rule(
      "an apprentice signs out and ticks only her own board",
      rules.loans_are_own(before, after, tx),
    )
    proved require kept_own_loan

    kept_suitable = tx.keeps_rule(
      "she is only given a board that's ready and has a fresh fault for her to pass",
      rules.new_loans_suit(before, after),
    )
    proved require kept_suitable

    kept_from_holder = tx.keeps_rule(
      "findings come from the apprentice who hands the board in",
      rules.findings_are_from_holders(before, after, tx),
    )
    proved require kept_from_holder

    kept_filing = tx.keeps_rule(
      "findings are filed against the board as it is now",
      rules.findings_are_filed_right(before, after),
    )
    proved require kept_filing

    kept_ticks = tx.keeps_rule(
      "her findings are what she ticked",
      rules.findings_match_their_loans(before, after, tx),
    )
    proved require kept_ticks

    kept_score = tx.keeps_rule(
      "her score is her ticks against what was planted",
      rules.scores_are_right(before, after),
    )
    proved require kept_score
  }

  // A release tests the rows that it starts with, for which `before` is empty. From then on, each
  // change is proved to keep them in order, so it needn't walk them.
  fn invariants(before: State, after: State, edit checks: saved_state.Checks) {
    is_in_order = before.plantings.size() > 0 or rules.history_is_in_order(after)
    checks.guard_rule("the history is in order", is_in_order)

    // `have_passed` implies `is_in_order`, but the prover has to be told.
    proved require if meaning.is_in_order(before) and checks.have_passed() and is_in_order {
      meaning.is_in_order(after)
    }
  }
}

pub fn State.name_of(self, user_id: Str) -> Text { @names.get(user_id) else "" }

// The board that a loan or an attempt refers to.
pub fn State.used_board(self, number: Int) -> Board {
  @boards.get(number) else panic("a board that has been planted is never removed")
}

pub fn State.planting_count(self, number: Int) -> Int { @plantings.count_under(number) }

pub fn State.repair_count(self, number: Int) -> Int { @repairs.count_under(number) }

pub fn State.has_history(self, number: Int) -> Bool {
  // Removing a board and the rule against it both ask this, so no other proof would see a slip.
  claim if not result {
    every nth: Int {
      @plantings.row((number, nth)) is none and @repairs.row((number, nth)) is none
    }
  }

  @planting_count(number) > 0 or @repair_count(number) > 0
}

pub fn State.add_planting(edit self, tx: Tx, number: Int, faults: Faults) {
  claim meaning.faults_now(self, number) == faults

  planting = Planting { faults, instructor_id: tx.user_id, at: tx.now }
  @plantings.insert((number, @planting_count(number) + 1), Private(instructors, planting))
}

pub fn State.add_repair(edit self, tx: Tx, number: Int, remedy: Remedy, worn: [Place], note: Note) {
  repair = Repair { remedy, worn, note, instructor_id: tx.user_id, at: tx.now }
  @repairs.insert((number, @repair_count(number) + 1), Private(instructors, repair))
}

pub fn State.add_dismissal(
  edit self,
  tx: Tx,
  number: Int,
  place: Place,
  report_ids: [Text],
  note: Note,
) {
  claim every board: Int {
    every id: Text {
      every other: Place {
        meaning.is_dismissed(self, board, id, other)
          == (meaning.is_dismissed(old self, board, id, other)
            or (board == number and other == place and report_ids.has(id)))
      }
    }
  }

  dismissal = Dismissal { place, report_ids, note, instructor_id: tx.user_id, at: tx.now }
  repair = @repair_count(number)
  nth = @dismissals.count_under((number, repair)) + 1
  @dismissals.insert((number, repair, nth), Private(instructors, dismissal))
}
