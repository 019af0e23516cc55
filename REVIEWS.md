# Reviews

## 2027-01-09, at 30b05cf

**Tried.** On the built server: 30 apprentices at once, each pressing twice, for 370 hand-ins that were checked against a separate count of passes and flags; a kill and a restart; 9,999 boards (77 ms for the register); strangers, apprentices on instructors' calls, and numbers out of range. In scenes: ticks on a bad network, two instructors planting or repairing together, odd text in notes, changes of role, the clock set back, and a shared computer with several tabs, outages, Back and another person signing in. I found no wrong flag, score, pass or dismissal, and no lost saved data.

### Bugs

**1. The sign-in that covers an idle page shows planted places, and other people's ticks, to whoever walks up.**
- Input: an instructor opens "Plant faults" for board 1, ticks 5, 8 and 11, and presses "Save the faults" before choosing their kinds. She walks away for 40 minutes.
- Right: only the sign-in shows. SPEC.md says that apprentices never see planted faults or anyone else's findings. NOTES.md says that an idle page hides what it showed, and that someone who isn't signed in sees nothing.
- Seen: under the sign-in form are "Kind of fault at place 5: This is required." and the same for 8 and 11, and the address is /boards/1/faults. They were still there three hours later. It's the same in Chromium on the built server, where I ended her session by disabling her.

These also show on the sign-in after 40 minutes:

| Before she walks away | What anyone can read |
|-|-|
| Ann ticks 3 and 8 during a minute with no network, which then comes back | "3 Junction box: The server can't be reached…" and "8 Pull switch: …" |
| An instructor has the question about dismissing 8 open, Bo's report flags the board, and she confirms | "Board 1 has been listed for repair since you looked." |
| Likewise, but another instructor dismisses 8 first | "The reports of place 8 have changed or been dismissed since you looked." |

To see it, run this and look at tmp/screenshots/idle.png:

    stet eval src/main.stet <<'EOF'
    import ./account { signed_in }
    import ./planting { add_board }
    admin = signed_in("admin"); add_board(admin, 1, []); tab = admin.open_tab("/boards/1/faults"); tab.click("5 Earth bar"); tab.click("Save the faults"); wait(40m); tab.screenshot("idle")
    EOF

**2. A page that hides itself in an outage still quotes what was typed.**
- Input: Ann has board 1, and types "Open line at the junction box" under "What you measured". An instructor calls the board back. Her computer then loses the network, and is left for 40 minutes.
- Right: her note is hidden with the rest, for the same reasons. It is hidden if the network stays up.
- Seen: the page says that "it has been hidden", and below that, "You had typed: “Open line at the junction box”". An instructor's repair note, "Left the open line at 3 in", shows in the same way if the board was signed out while she was typing it.

### For the owner to decide
I saw each of these. They may be what you want.
- **An idle page is only covered.** After an instructor's session ended on a board's page, the browser's developer tools could still read its faults, with their places, kinds and details. That's so until someone signs in or reloads.
- **Closing the browser doesn't log anyone out.** The session's cookie is set to last 30 days, so only the 30 idle minutes keep the next person at that computer out of an instructor's account.
- **A repair that's being recorded closes by itself** if the board is signed out, or on Repairs if someone else records one first. She's only warned if she had typed a note. Ivy had chosen "Reset it" when another instructor recorded a fix. Her form closed, the page said "No board needs repair", and the board went back into use with its faults still on record.
- **A dismissed report still counts toward a flag,** as NOTES.md asks about. Ann's short circuit at 8 was dismissed, Bo reported an open earth there, and the board was flagged.
- **The flag goes by place alone.** So once one apprentice has ticked all twelve places, anyone else's stray tick takes the board out of use. And wear at a planted place is never listed: two apprentices both named a short circuit where an open line was planted, and Repairs stayed empty.
- **A disabled apprentice keeps her board,** and the class list doesn't show her. The only other apprentice was then "No board suits", while "What to plant next" counted that board and had 0 waiting for its kind.
- **With the server's clock set back,** a new loan's id shows when anyone last signed out a board, though not who or which. A reset is also listed in the history below the planting that it took out.
