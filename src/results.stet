// An apprentice's own results. They come from her own rows, so they can't hold a planted fault or
// anyone else's findings.
import calls
import time
import server/backend { User }
import ../share/circuits { Circuit }
import ../share/ticks { Tick }
import ./access { Apprentice }
import ./marking { Score }
import ./state { State, newest_first }

pub data OwnResult {
  key id: Text,
  number: Int,
  circuit: Circuit,
  handed_in: Moment,
  time_taken: time.Milliseconds,
  ticks: List<Tick>,
  note: Text,
  score: Score,
}

// The newest is first.
export query mine(user: User, db: State) -> List<OwnResult> {
  claim never uses access.MasterKey.open

  newest_first(in_saved_order(access.apprentice(user), db), it => it.id[..])
}

export query one(user: User, db: State, id: Text) -> OwnResult {
  claim never uses access.MasterKey.open

  mine(user, db).first_where(it => it.id == id)
    else fail calls.not_found("You have no such result.")
}

pub fn in_saved_order(apprentice: Apprentice, db: State) -> List<OwnResult> {
  apprentice.attempts(db).map((((number, _, id), attempt)) => OwnResult {
    id,
    number,
    circuit: db.used_board(number).circuit,
    handed_in: attempt.handed_in,
    time_taken: attempt.handed_in - attempt.signed_out,
    ticks: attempt.ticks,
    note: attempt.note,
    score: attempt.score,
  })
}
