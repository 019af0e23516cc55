# Notes

## Open questions about the spec
None.

## Rules that always hold

**Who sees what**
- An apprentice sees the board that she has out, her own findings and her own scores.
- An apprentice never sees where a fault was planted or what kind it was, even after a reset. Nor does she see anyone else's findings, or which boards are listed for repair.
- An apprentice is never told of a dismissal, or who has another board, and nothing that she is told depends on either.
- Instructors see every board, every planted fault and everyone's findings.
- Someone who isn't signed in sees nothing, and a session that has been idle for over 30 minutes reads and changes nothing. Its ending loses no loan, tick or chosen kind.
- A hidden page shows nothing but its sign-in, or its notice that it was left idle, and only the account that left it gets its entries back.
- Waiting behind the sign-in never lets a save through that would otherwise be refused as out of date.

**Who does what**
- Only an admin changes a role.
- Only an instructor adds or changes a board, plants faults, records a repair or dismisses a report.
- Only an apprentice signs out a board, and only for herself. Only she then ticks its places, names its faults or hands it in.

**Boards**
- A board is out to one person at a time, and a person has one board at a time.
- An apprentice is only given a board that isn't flagged or set aside, and has a fresh fault of a kind that she hasn't passed. If there's one on the shelf she is given one, and those with a kind that she hasn't met come first.
- A fault is fresh to her unless she has handed in that board with that kind at that place. So moving a fault makes it fresh, and rewording it or planting it again doesn't.
- Nobody changes a board's faults or repairs it while it's out, so findings are compared with what was really in it.
- Her findings are the places that she ticked and the kinds that she chose, and her score compares them with what was planted.
- She has passed a kind exactly when some hand-in of hers named it right, with at most two ticks that weren't planted. A fault is named right if she ticked its place and chose its kind. A pass is never lost.
- A report is a tick that was handed in at a place where nothing was planted while she had the board. A board is flagged exactly when two different apprentices have reported the same place since its last repair, whatever kinds they chose and whatever has been planted since.
- A repair clears all of a board's reports. A fix leaves its planted faults in, and a reset takes them out.
- A dismissal only takes reports off the instructors' lists. They still count toward a flag and as ticks that weren't planted, and no findings, score, pass or planted fault changes.
- Findings that were handed in, plantings, repairs and dismissals are never changed or removed.

## Other rules that a user would notice

**Idle pages**
- Opening a screen or saving something, in any tab, keeps a session going. Updates that reach a page by themselves don't, and nor does typing that hasn't been saved.
- A page hides within about a minute of its session's end, without being touched. A tick that she makes or a kind that she chooses in that minute is saved when she signs in.
- A page whose calls don't reach the real server hides once nobody has clicked on it for 30 minutes, whatever else answers. It stays hidden until the server answers. If her session is then still going, "Carry on" shows the page with no password.
- A hidden page ignores Escape, and its only message is why a sign-in or "Carry on" failed.
- If she signs in there again, her entries are back, with any messages about what wasn't saved. Anyone else starts at their own first screen. If they sign in from another tab instead, the hidden one may warn that a change by the previous account may not have been saved.

**People**
- Instructors can correct anyone's name. Apprentices can't change their own.
- Every change of role asks first, naming the person and the new role, and so does inviting someone again with another role. Promoting an apprentice warns that she'll see every planted fault and everyone's findings. Making someone an apprentice warns that she may know the faults that are planted now.
- A former instructor may work as an apprentice, on any board, since that's how a slip is undone.
- An apprentice who is made an instructor while she has a board can't hand it in, unless she is made an apprentice again. An instructor calls it back.
- Withdrawing an invitation ends its link and frees its address.
- Someone who has been disabled can't sign in, and is left off the class list. Her findings stay, and still count toward a flag.

**At the bench**
- Among the boards that suit her equally, she is given the one that has been handed in least often, and then the lowest number. She isn't told whether it has a new kind or is a second try.
- A board that she is given again may still have faults that she has worked out. Naming one of those right passes its kind too.
- She is turned away in the same words whether the boards that would suit her are out, flagged, set aside or not yet planted, or she has finished.
- Ticks aren't limited, and are saved with their kinds as she goes. A tick starts as "Not sure", and can go back to that. Unticking drops its kind, and ticking it again from a second tab doesn't. Only a ticked place can be given a kind.
- She may hand in with no ticks, or with "Not sure" after being told how many there are. A sheet whose ticks or kinds have changed since she looked is refused.
- She may put a board back, and an instructor may call it back. Her ticks are then dropped, and it doesn't count as handed in.
- Ticks that were saved before kinds could be chosen are "Not sure". Those findings keep their scores and pass nothing.

**Scores**
- An apprentice is told counts only, and none until she has handed in: faults found, missed and named right, ticks that weren't planted, and kinds that were new to her or newly passed.
- She has met a kind once she has handed in a board that had it, whether or not she found it. Her bench says how many she has passed and met, and its lamps count passes.
- A hand-in with more than two ticks that weren't planted still counts its faults as found and named right. Her sheet gives that limit. Her result and the instructors' marked findings say when she went over it, and by how many ticks.
- Those ticks are called "Not planted" and never wrong, since some are real wear.
- The time that she took is "under a minute", then whole minutes up to 119, and then hours and minutes.

**What instructors see**
- Marked findings and reports have the kind that she chose. A planted fault that she ticked is "Named right" if she chose its kind, and otherwise "Found".
- Each of her kinds is the best of: not met, missed, found, passed. Each of those has its own mark as well as its color.
- The class list and her page count her ticks that weren't planted, over all of her hand-ins. On the list, someone who has handed nothing in gets a dash.
- Every figure on the class list can be read without scrolling sideways, at 800 pixels wide and on a phone.
- Someone is waiting for a kind if she hasn't passed it, and no board that's ready or out has a fault of that kind that's fresh to her. A board that she has out herself counts.
- "What to plant next" has the most waiting first, and then the most yet to pass per board. There, a kind that someone has yet to pass and that's on no board comes before any that's on one.
- A board's history goes by the server's clock, so if that's set back, its entries can be listed out of order.

**Dismissing**
- Each place under "Waiting for a second opinion" can be dismissed, there or on its board's page, even while the board is out or set aside. No place on a flagged board can be.
- It asks first, naming the board and place, and takes an optional note of up to 300 characters. The board's history says who dismissed which place, when, and with what note. There's no undo.
- All of that place's reports leave both lists, and its mark leaves the drawing. A board with no places left isn't listed.
- If the same apprentice reports the place again, it's listed with just the new report. If a different one does, it's listed with every report since the last repair, and those that were dismissed say so.
- She is refused, and told to look again, if that place's reports have changed since she pressed "Dismiss", if they've been dismissed or repaired, or if the board has been flagged. The question stays open meanwhile. Other changes, such as a report of another place or a corrected name, don't stop her.

**Boards and repairs**
- A place has at most one planted fault.
- A board's circuit and number can't be changed. Where it's kept can, and apprentices see that.
- A board can be removed until it has been planted or repaired. After that it can only be set aside.
- An instructor can repair a board that isn't flagged.
- A repair is refused once if someone else has changed the board's faults, reports, repairs or location since her page began to offer "Record a repair" for it. That's so whether the change came before she opened the form, while it was open or while the page was hidden. A dismissal is such a change, and so is a corrected name on a report. Her choice and note stay, and her next press saves it. On Repairs, a change that has been showing for ten minutes no longer stops her once she has repaired another board.
- Someone who leaves unsaved faults, a repair, a dismissal's note, a new board or an invitation by a link, Back or a reload is asked first, since the page can't put those back. Faults, repairs and dismissals are never kept on the device.
