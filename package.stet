stet 56 sha384:658c0ceddce032c2ec93ad0d6c2df790ca35b82e3f3ce2910de0543e517042ed50e513aa28f6096ac7d51be6bb79e9c1

// All that this program may access. If its code needs more, stet check says what to add.
limits src/main.stet
  may listen on ($HOST or 127.0.0.1):($PORT or 8080)
  may connect to $SMTP
  may read $BACKUP_SENT
  // `including` lets an operator link a subfolder to another disk, which they name in MORE_DATA.
  may edit ($DATA or data) including $MORE_DATA
  // No change may opt out of the proofs of the rules in src/state.stet.
  nobody may use saved_state.Tx.skip_proof
  // A row's key and owner aren't private, so never list a module that apprentices may call.
  only src/state, src/rules, src/access, src/records, src/boards, src/people, src/progress, src/repairs may use server/store except store.Table.insert, store.Table.put, store.Table.remove

// The sites that the page may load from or send to. It checks each address against this as it runs (stet doc NEEDS, Pages).
limits site
  may connect to self
  // That widget says "now" of what has just happened, so the screens use TimeAgo.
  only site/src/time_ago may use relative_time.RelativeTime
  // That helper misses what changes behind the sign-in, so the screens use decisions.deciding_on.
  only site/src/decisions may use calls.deciding_on
  // That would warn the next person about her form, so the screens use LeavingQuestion.
  only site/src/hidden_page may use router.ask_before_leaving

ui site/
shared share/  // Both the server and the page may import these files, so anyone can read them.
