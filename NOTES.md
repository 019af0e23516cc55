# Notes

## Open questions about the spec
None.

## Rules that always hold
There are apprentices, instructors and admins. An admin is an instructor who also gives out roles.

**Who sees what**
- An apprentice sees the board that she has out, her own findings and her own scores.
- An apprentice never sees where a fault was planted or what kind it was, even after the board has been reset.
- An apprentice never sees anyone else's findings, or which boards are listed for repair.
- An apprentice is never told of a dismissal, and nothing that she is told depends on one.
- An apprentice is never told who has another board, and nothing that she is told depends on it.
- Instructors see every board, every planted fault and everyone's findings.
- Someone who isn't signed in sees nothing.
- A hidden page shows nothing but its sign-in, or its notice that it was left idle.
- Only the account that left a page gets its entries back after it was hidden.
- A session that has been idle for over 30 minutes reads and changes nothing, and its ending loses no loan, tick or chosen kind.
- Waiting behind the sign-in never lets a save through that would otherwise be refused as out of date.

**Who does what**
- Only an admin changes a role.
- Only an instructor adds or changes a board, plants faults, records a repair or dismisses a report.
- Only an apprentice signs out a board, and only for herself.
- Only the apprentice who has a board ticks its places, names its faults or hands in findings for it.

**Boards**
- A board is out to one person at a time, and a person has one board at a time.
- An apprentice is only given a board that has a fresh fault of a kind that she hasn't passed. If there's such a board on the shelf, she is given one. A fault is fresh to her unless she has handed in that board with that kind at that place.
- If a board on the shelf has a kind that she hasn't met, she is given such a board.
- A board that's listed for repair, or set aside, isn't given out.
- Nobody changes a board's faults or repairs it while it's out, so findings are compared with what was really in it.
- A board is flagged exactly when two different apprentices have reported the same unplanted fault since its last repair, whatever kinds they chose, and whether or not a report was dismissed.
- Her findings are the places that she ticked and the kinds that she chose, and her score compares them with what was planted.
- She has passed a kind exactly when some hand-in of hers named it right, with at most two ticks that weren't planted. A fault is named right if she ticked its place and chose its kind. A pass is never lost.
- A fix leaves a board's planted faults in, and a reset takes them out.
- Dismissing changes nobody's findings, scores or passes. It isn't a repair, and leaves the planted faults in.
- Findings that were handed in, plantings, repairs and dismissals are never changed or removed.

## Other rules that a user would notice

**Sessions**
- Everyone's session ends after 30 minutes without use. Opening a screen or saving something is use. Updates that reach an open page by themselves aren't, and nor is typing that hasn't been saved.
- An open page then hides what it showed within about a minute, without being touched, and asks for a sign-in. A tick that she makes or a kind that she chooses in that minute is saved when she signs in.
- A page whose calls don't reach the server hides itself once nobody has clicked on it for 30 minutes, even if the site's address answers, or something else answers in its place. It stays hidden until the real server answers. If her session is then still going, as when she has used another tab, "Carry on" shows the page with no password.
- An idle tab stays open while she works in another, so long as its calls get through.
- A hidden page says why a sign-in or "Carry on" failed, and shows no other message.
- Escape does nothing on a hidden page, however often it's pressed.
- If the same person signs in on that page, whatever she had entered is still there, and so are the messages about what wasn't saved. Anyone else starts at their own first screen, and gets nothing of hers. If they sign in from another tab instead, this one may say that a change by the previous account may not have been saved.

**Roles**
- Every change of role asks first, naming the person and the new role. Cancelling changes nothing. Inviting someone again with another role is a change of role.
- Promoting an apprentice warns that she'll see every planted fault and everyone's findings.
- A former instructor may work as an apprentice, on any board, since that's how a slip is undone. Making someone an apprentice warns that she may know the faults that are planted now.

**Naming**
- A tick starts as "Not sure", and unticking drops its kind. Kinds are saved as she goes, and she can go back to "Not sure".
- Ticking a place that's already ticked, as from a second tab, keeps its kind. Choosing a kind for a place that's no longer ticked is refused.
- She may hand in with "Not sure", after being told how many there are. A sheet whose ticks or kinds have changed since she looked is refused.
- Ticks that were saved before kinds could be chosen are "Not sure". Those findings keep their scores and pass nothing, and their faults aren't fresh.

**Scores**
- An apprentice is told counts only: how many faults she found, how many she missed, how many of her ticks weren't planted, how many kinds were new to her, how many faults she named right, and how many kinds she newly passed. She isn't told which, and is given no count until she has handed in.
- She has met a kind of fault once she has handed in a board that had it, whether or not she found it.
- A hand-in with more than two ticks that weren't planted still counts its faults as found and named right. She is told the limit on her sheet, and on a result that went over it.
- She has finished when she has passed all ten kinds. Her bench says how many she has passed and met, and its lamps count passes.
- Ticks aren't limited, and all of them count toward a flag.
- Beside the faults that she found, the class list and her page for instructors show how many of her ticks weren't planted, over all the boards that she has handed in. Each tick is judged by what was planted while she had the board. On the list, someone who has handed nothing in gets a dash.
- Those ticks are called "Not planted" and never wrong, since some are real wear.

**Second tries**
- Boards with a kind that she hasn't met come first. Among those, or else among the rest that suit her, she is given the one that has been handed in least often, and then the lowest number. She isn't told which sort she got.
- Rewording a fault, or taking it out and planting it again, doesn't make it fresh. Moving it does.
- She is never given the same planting again. She can be given the same board once it has a fresh fault of a kind that she hasn't passed, with the faults that she has worked out still in. Naming one of those right passes its kind too.
- She is turned away in the same words whether the boards that would suit her are out, flagged, set aside or not yet planted, or she has finished.

**What instructors see**
- Her marked findings have the kind that she chose beside the planted one, and each report of an unplanted fault has its chosen kind.
- In marked findings, a fault that she ticked is "Named right" if she chose its kind, and otherwise "Found". A hand-in with more than two ticks that weren't planted says that it passed nothing, and how many there were. Ticks whose reports were dismissed count too.
- Each of her kinds is the best of: not met, missed, found, passed. Each of those has its own mark as well as its color.
- Every figure on the class list can be read without scrolling sideways, at 800 pixels wide and on a phone.
- Someone is waiting for a kind if she hasn't passed it, and no board that's ready or out has a fault of that kind that's fresh to her. A board that she has out herself counts.
- "What to plant next" has the most waiting first, and then the most yet to pass per board. There, a kind that someone has yet to pass and that's on no board comes before any that's on one.

**Dismissing**
- Each place under "Waiting for a second opinion" can be dismissed, there or on its board's page, even while the board is out or set aside. It asks first, naming the board and place, and takes an optional note of up to 300 characters. There's no undo.
- A flagged board isn't waiting for a second opinion, so none of its places can be dismissed, even one that only one apprentice has reported. Its repair clears them.
- A dismissal takes all of that place's reports off both lists, and its mark off the board's drawing. A board with no places left isn't listed. If the same apprentice reports the place again, it's listed with just the new report.
- If a different apprentice reports it, the board is flagged, and the place is listed with every report since the last repair. Those that were dismissed say so.
- The board's history says who dismissed which place, when, and with what note.
- She is refused, and told to look again, if that place's reports have changed since she pressed "Dismiss", if they've been dismissed or repaired, or if the board has been flagged. The question stays open meanwhile. Other changes, such as a report of another place or a corrected name, don't stop her.

**The rest**
- Nobody joins by themselves. An instructor invites each apprentice, since one person with two accounts could flag a board alone.
- Instructors can correct anyone's name. Apprentices can't change their own.
- Every board has twelve numbered places, and a place has at most one planted fault.
- Apprentices tick places, so "the same fault" means the same place on the same board.
- A report is of an unplanted fault if nothing was planted at that place while she had the board. Planting there later, or changing any other fault, doesn't clear a report or a flag.
- Fixing a board mends its real wear, and resetting it rewires it. Both are repairs.
- A repair clears all of the board's reports, including those that only one apprentice has made. An instructor can repair a board that isn't flagged.
- An apprentice may put a board back, and an instructor may call it back. Her ticks are then dropped, she gets no score, she hasn't met or passed its kinds, and its faults stay fresh.
- Findings with no ticks can be handed in. They say that she found nothing wrong.
- An apprentice who is made an instructor while she has a board can't hand it in, unless she is made an apprentice again. An instructor calls it back.
- A board can be removed until it has been planted or repaired. After that it can only be set aside.
- A board's history goes by the server's clock, so if that's set back, entries can be listed out of order. The flag doesn't depend on it.
- A repair is refused once if the board's faults, reports, repairs or location change while she's recording it, even while the page is hidden. Her choice and note stay. A corrected name on a report is such a change, and so is a dismissal.
- A board's circuit and number can't be changed. Where it's kept can, and apprentices see that.
- Someone who has been disabled is left off the class list. Her findings stay, and still count toward a flag.
- Someone who leaves unsaved faults, a repair, a dismissal's note, a new board or an invitation by a link, Back or a reload is asked first, since the page can't put those back. Faults, repairs and dismissals are never kept on the device.
