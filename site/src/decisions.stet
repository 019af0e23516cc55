// `calls.deciding_on` takes whatever comes with the answer to a save for her own change, and a
// sign-in is a save. This one also stops her once for what changed while her session was over.
import calls { CallError, Seen }
import ../../src/account

pub helper deciding_on<T: Owned + Copy + Equal>(shown: T) {
  // What was shown when her session ended. The server refuses that if it's out of date.
  var held: T? = none
  live decision = calls.deciding_on(@held else shown)
  pub live seen: Seen<T> = @decision.seen

  task hold_through_the_sign_in {
    restart on Server.session_ended

    if Server.session_ended {
      if @held is none { @held = shown }
    } else {
      // The screen is up to date once the sign-in has been answered.
      await until Server.account.sign_in.pending.is_empty() and @held == shown
      @held = none
    }
  }

  // Pass this each failure of a call that was given `seen`, so that she's only stopped once.
  pub fn note_failure(error: CallError) {
    if error.code == "changed_elsewhere" { @held = none }
  }
}
