# Reviews

## 2027-01-09, at 30b05cf

**Tried.** On the built server: 30 apprentices at once, each pressing twice, for 370 hand-ins that were checked against a separate count of passes and flags; a kill and a restart; 9,999 boards (77 ms for the register); strangers, apprentices on instructors' calls, and numbers out of range. In scenes: ticks on a bad network, two instructors planting or repairing together, odd text in notes, changes of role, the clock set back, and a shared computer with several tabs, outages, Back and another person signing in. I found no wrong flag, score, pass or dismissal, and no lost saved data.

### Bugs

**1. The sign-in that covers an idle page shows planted places, and other people's ticks, to whoever walks up.**
- Input: an instructor opens "Plant faults" for board 1, ticks 5, 8 and 11, and presses "Save the faults" before choosing their kinds. She walks away for 40 minutes.
- Right: only the sign-in shows. SPEC.md says that apprentices never see planted faults or anyone else's findings. NOTES.md says that an idle page hides what it showed, and that someone who isn't signed in sees nothing.
- Seen: under the sign-in form are "Kind of fault at place 5: This is required." and the same for 8 and 11, and the address is /boards/1/faults. They were still there three hours later. It's the same in Chromium on the built server, where I ended her session by disabling her.

These also show on the sign-in after 40 minutes:

| Before she walks away | What anyone can read |
|-|-|
| Ann ticks 3 and 8 during a minute with no network, which then comes back | "3 Junction box: The server can't be reached…" and "8 Pull switch: …" |
| An instructor has the question about dismissing 8 open, Bo's report flags the board, and she confirms | "Board 1 has been listed for repair since you looked." |
| Likewise, but another instructor dismisses 8 first | "The reports of place 8 have changed or been dismissed since you looked." |

To see it, run this and look at tmp/screenshots/idle.png:

    stet eval src/main.stet <<'EOF'
    import ./account { signed_in }
    import ./planting { add_board }
    admin = signed_in("admin"); add_board(admin, 1, []); tab = admin.open_tab("/boards/1/faults"); tab.click("5 Earth bar"); tab.click("Save the faults"); wait(40m); tab.screenshot("idle")
    EOF

**2. A page that hides itself in an outage still quotes what was typed.**
- Input: Ann has board 1, and types "Open line at the junction box" under "What you measured". An instructor calls the board back. Her computer then loses the network, and is left for 40 minutes.
- Right: her note is hidden with the rest, for the same reasons. It is hidden if the network stays up.
- Seen: the page says that "it has been hidden", and below that, "You had typed: “Open line at the junction box”". An instructor's repair note, "Left the open line at 3 in", shows in the same way if the board was signed out while she was typing it.

### For the owner to decide
I saw each of these. They may be what you want.
- **An idle page is only covered.** After an instructor's session ended on a board's page, the browser's developer tools could still read its faults, with their places, kinds and details. That's so until someone signs in or reloads.
- **Closing the browser doesn't log anyone out.** The session's cookie is set to last 30 days, so only the 30 idle minutes keep the next person at that computer out of an instructor's account.
- **A repair that's being recorded closes by itself** if the board is signed out, or on Repairs if someone else records one first. She's only warned if she had typed a note. Ivy had chosen "Reset it" when another instructor recorded a fix. Her form closed, the page said "No board needs repair", and the board went back into use with its faults still on record.
- **A dismissed report still counts toward a flag,** as NOTES.md asks about. Ann's short circuit at 8 was dismissed, Bo reported an open earth there, and the board was flagged.
- **The flag goes by place alone.** So once one apprentice has ticked all twelve places, anyone else's stray tick takes the board out of use. And wear at a planted place is never listed: two apprentices both named a short circuit where an open line was planted, and Repairs stayed empty.
- **A disabled apprentice keeps her board,** and the class list doesn't show her. The only other apprentice was then "No board suits", while "What to plant next" counted that board and had 0 waiting for its kind.
- **With the server's clock set back,** a new loan's id shows when anyone last signed out a board, though not who or which. A reset is also listed in the history below the planting that it took out.

## 2027-01-09, at 0338f12

This one looked where the review above didn't, and doesn't repeat its findings. The code is the same.

**Tried.** On the built server: README.md's ways to start it and put it online; a mail relay that refuses, stalls or is down; two admins demoting each other at once; an upgrade and going back; a data folder that's cut short, linked, missing or in use; and 400 apprentices with 9,418 hand-ins, whose class list and "What to plant next" matched a separate count (43 ms). In Chromium: 19 pages left idle for a real 41 minutes, some behind a failing proxy or across an upgrade; Back after someone else signs in; logging out offline; random edits of a board's faults; and sorting, searching, dark mode and 320 pixels. In scenes: invitations that are repeated, withdrawn or expired, hand-ins on a bad network, and other people's changes while a form waits behind the sign-in. I found no wrong score or pass. I couldn't try `stet deploy docker` or out/backup, since this toolchain lacks the tool that writes them.

### Bugs

**1. A repair form that has waited behind the sign-in is saved without its check, and can wipe faults that she has never seen.**
- Input: board 1 is flagged. Ivy presses "Record a repair" on Repairs, chooses "Reset it", and is away for 35 minutes. After her session has ended, another instructor changes its faults to an open earth at 5. Ivy signs in on that page, and presses "Record the repair".
- Right: she's stopped once, and told that the board has changed. That's what happens if she's away for 10 minutes. README.md says that a repair from an out-of-date screen is refused, and NOTES.md says that even a corrected name stops one.
- Seen: it's saved at the first press, with no warning. Neither the form nor Repairs shows the new fault. The register then says that nothing is planted, while the open earth is still in the board.

On the board's page, these also went through at the first press after she signed in again:

| While her session was over | What her press did |
|-|-|
| Another instructor recorded the reset, and then planted a new fault | Recorded a second reset, which took that fault off the record. I saw this in Chromium too, after a real 32 minutes |
| Bo's report flagged the board. It had only Ann's when Ivy chose "Fixed it" | Cleared the flag, and put the board back in use |
| A name on its reports was corrected | Saved the repair, which NOTES.md says is refused once |

This prints the open earth for 10m, and no faults for 35m:

    stet eval src/main.stet <<'EOF'
    import ./account { joined, sign_in_by_form, signed_in }
    import ./bench { work_on }
    import ./people { invited }
    import ./planting { add_board, plant_faults }
    add_board(signed_in("admin"), 1, [(3, :open_line)]); work_on(joined("ann"), 1, [8]); work_on(joined("bo"), 1, [8])
      tab = invited("ivy", :instructor).0.open_tab("/repairs"); tab.click("Record a repair of board 1"); tab.click("Reset it"); away = each(10m, 35m); wait(away); admin = signed_in("admin"); plant_faults(admin, 1, [(5, :open_earth)]); if away > 30m { sign_in_by_form(tab, "ivy", "a-password") }; wait(5s); tab.click("Record the repair"); admin.send(Server.boards.details(1)).faults
    EOF

**2. A school with no mail relay that follows README.md can't add anyone.**
- Input: start the release with SMTP=log, HOSTS=nas.lan, STET_BEHIND_PROXY=none, SITE_URL, MAIL_FROM and an admin. The admin invites Ann.
- Right: her link is logged. "Putting it online" says "with no relay set SMTP=log, and hand out the links that it logs".
- Seen: the form says "This site can't send email yet.", and no link is logged. A password reset is refused too. The log says that SMTP=log "is only for development on this machine". It's the same with STET_BEHIND_PROXY=https. Nobody can join by themselves, so the school has just its admin. It only worked with HOSTS unset.

**3. An idle page stays open if something else answers in the server's place.**
- Input: an instructor leaves board 1's page open. From then on, a proxy answers every request with status 200 and a page of its own, as a Wi-Fi sign-in or a maintenance page can. Nobody clicks.
- Right: it's hidden after 30 minutes. NOTES.md says so of "a page that can't reach the server". It was hidden when the proxy gave 502 or never answered.
- Seen: in Chromium, 41 minutes later, it still showed both planted faults and Ann's findings, above "This page couldn't be brought up to date. It will keep trying."

A scene does the same if only the calls are lost: open /boards/1, and then `tab.set_network(:lost_request(100000), only: "/_calls/"); wait(45m)`.

**4. Pressing Escape three times at the sign-in throws away the form behind it.**
- Input: in Chromium, Ivy chooses "Fixed it" and types "Loose cord at 8" in a repair, and her session ends. Someone presses Escape three times, which seems to do nothing. Ivy signs in on that page.
- Right: NOTES.md says that whatever she had entered is still there. It is after two presses.
- Seen: the form and its note are gone, and nothing says so. A dismissal's note goes in the same way.

### For the owner to decide
I saw each of these. They may be what you want.
- **Disabling an admin leaves her invitations working.** One had invited a spare address as an admin. Four days after she was disabled, its link still worked, and that account enabled her again.
- **An invitation that's never accepted counts as an apprentice.** A mistyped address was still on the class list as "Can take a board" after its link had expired, and was counted as waiting in "What to plant next". People shows "Invited" whether the link is good or has expired, and only the server's log says that the relay refused a mail.
- **An apprentice can't get past a board that she can't use,** as when it's missing from its shelf. Ann put board 1 back three times and was given it each time, though board 2 suited her too.
- **"How it was done" can't be read once a fault is taken out.** The history gives just its place and kind, so after a mistaken reset nothing says how to undo the fault.
- **A question about a role can be out of date.** While "Make ann an admin?" was open, another admin made her an apprentice. Confirming then promoted an apprentice with no warning about the answers.
