# Notes

## Open questions about the spec
1. **How much may an apprentice learn from the comparison?** The spec says that she never sees planted faults, and also that her findings are compared with them. She is given counts only: how many she found, how many she missed, how many of her ticks weren't planted, and how many kinds were new to her. She isn't told which. A count can still imply something, as full marks do, so she is given no count until she has handed in, and is never given the same planting again. She can be given the same board once a new kind has been added to it, with the faults that she has worked out still in. The alternative is to tell her no counts.
2. **Is resetting a board a repair?** We take it to be. Fixing mends the real wear and leaves the planted faults in. Resetting rewires the board, which takes the planted faults out too. Either one starts the count of reports again.
3. **When has an apprentice met a kind of fault?** We say when she has handed in a board that had it, whether or not she found it. Instructors can see which kinds she has met and missed.
4. **What if no board has a kind that's new to her?** She is given none, and is told so. So someone who has met every kind has finished.
5. **May someone who has been an instructor work as an apprentice?** Today she may, on any board, though she could have seen every planted fault and every report. So she can get full marks, and flag a board by copying someone's report. Only an admin can bring that about, but "Make an instructor" takes one click and doesn't ask. The alternative is to refuse to make her an apprentice again, and then a slip couldn't be undone.
6. **Should ticking every place count?** Today it does. The class list shows her as having found every fault, with no count of her wrong ticks, and two apprentices who both do it get the board flagged at every unplanted place. The alternatives are to show wrong ticks there, or to limit the ticks.
7. **Do people share computers?** We assume that they log out. A session lasts 30 days, however long it's idle, so an instructor who walks away leaves every answer open to the next person. An apprentice's unsent note also stays in the browser until she logs out or someone else signs in. The alternative is to end a session that has been idle for a while.

## Rules that always hold
There are apprentices, instructors and admins. An admin is an instructor who also gives out roles.

**Who sees what**
- An apprentice sees the board that she has out, her own findings and her own scores.
- An apprentice never sees where a fault was planted or what kind it was, even after the board has been reset.
- An apprentice never sees anyone else's findings, or which boards are listed for repair.
- Instructors see every board, every planted fault and everyone's findings.
- Someone who isn't signed in sees nothing.

**Who does what**
- Only an instructor adds or changes a board, plants faults or records a repair.
- Only an apprentice signs out a board, and only for herself.
- Only the apprentice who has a board ticks its places or hands in findings for it.

**Boards**
- A board is out to one person at a time, and a person has one board at a time.
- An apprentice is only given a board that has a kind of fault she hasn't met. If there's such a board on the shelf, she is given one.
- A board that's listed for repair, or set aside, isn't given out.
- Nobody changes a board's faults or repairs it while it's out, so findings are compared with what was really in it.
- A board is flagged exactly when two different apprentices have reported the same unplanted fault since its last repair.
- Her findings are the places that she ticked, and her score compares them with what was planted.
- A fix leaves a board's planted faults in, and a reset takes them out.
- Findings that were handed in, plantings and repairs are never changed or removed.

## Other rules that a user would notice
- Nobody joins by themselves. An instructor invites each apprentice, since one person with two accounts could flag a board alone.
- Instructors can correct anyone's name. Apprentices can't change their own.
- Every board has twelve numbered places, and a place has at most one planted fault.
- Apprentices tick places, so "the same fault" means the same place on the same board.
- A report is of an unplanted fault if nothing was planted at that place while she had the board. Planting there later, or changing any other fault, doesn't clear a report or a flag.
- A repair clears all of the board's reports, including those that only one apprentice has made. An instructor can repair a board that isn't flagged.
- Of the boards that suit her, an apprentice is given the one that has been handed in least often, and then the lowest number.
- She is turned away in the same words whether the boards that would suit her are out, flagged, set aside or not yet planted.
- An apprentice may put a board back, and an instructor may call it back. Her ticks are then dropped, she gets no score, and she hasn't met its faults.
- Findings with no ticks can be handed in. They say that she found nothing wrong.
- An apprentice who is made an instructor while she has a board can't hand it in, unless she is made an apprentice again. An instructor calls it back.
- A board can be removed until it has been planted or repaired. After that it can only be set aside.
- A board's history goes by the server's clock, so if that's set back, entries can be listed out of order. The flag doesn't depend on it.
- A board's circuit and number can't be changed. Where it's kept can, and apprentices see that.
- Someone who has been disabled is left off the class list. Her findings stay, and still count toward a flag.
- Someone who leaves unsaved faults, a repair, a new board or an invitation by a link, Back or a reload is asked first, since the page can't put those back. Faults and repairs are never kept on the device.
