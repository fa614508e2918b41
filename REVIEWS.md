# Reviews

## 2027-01-09, at 4efe05a

Two bugs were found, and the program wasn't changed. A later ticket fixed both, along with cases 1 to 3, and settled the questions in cases 5 and 6 as they stood.

I read the server and the page, played scenes, and used the built server from Chromium 156. These held up: a stranger, a teammate or a manager going after someone's log, two assignments at once, an assignment that a page overtakes, two managers editing one shift, a lost reply, a killed server, a cancelled edit, double and offline taps, inviting someone again, and odd titles in mail. I also compared the server's clocks with the browser's in all 598 zones, on a day in February and one in July. I didn't time large inputs.

The cases use the ticket's team unless they say otherwise. It's Monday 1 March 2027 at 09:00 UTC, and Ann has Support desk from 10:00 to 14:00.

### Bugs

**1. In some time zones the page calls a resting engineer back an hour early.**
- Input: on the built server, on 9 January 2027, set the zone to America/Havana and leave the rest of the rule alone. Give Ann a shift that day from 06:00 to 14:00. She logs 00:10 to 00:30.
- Right answer: "Rest until 8:30 AM", which is 8 hours after the end that she typed, and each time shown as it was typed. NOTES.md says that times are typed and shown in the team's zone.
- What it did: her card said "Rest until 7:30 AM", her log "11:10 PM – 11:30 PM", and the shift "5:00 AM – 1:00 PM", with no warning. The picker opened on 05:00 to 07:30, and said "Those times don't fit in the shift." When Bo was given 06:00 to 07:30, his mail gave those times, and his page 5:00 to 6:30.
- Who can meet it: in this Chromium, only Havana (or Cuba) differs from the server. With the zone data of early 2026 (2026a), so do Vancouver, Edmonton, Winnipeg, Casablanca and a few more. For those I only compared the clocks, and had no browser that old to try.

**2. A covered shift can't be edited without losing its cover, once its engineer has left.**
- Input: Bo covers 10:00 to 14:00, and Ann is disabled. Open Edit on the shift, and change only its end, to 15:00 or to 13:00, or only its name.
- Right answer: it's saved, and Bo has 10:00 to 15:00, 10:00 to 13:00, or his part as it was. NOTES.md says that a leaver's shifts need cover, and it and the ticket keep cover through new times, with no exception for these shifts. Even if a leaver should get no more minutes, none of these edits leaves Ann any to work.
- What it did: Engineer is blank, and all three edits stop at "Choose one of the options." Sent to the server directly, both new ends are refused with "Choose an engineer who is on the team." Choosing Cy saves the edit, and removes all of Bo's cover.

### For the owner to decide

Each of these was seen. They follow the rules as written, or could be meant, but could hurt someone.

1. **Correcting a start across midnight moves it back by a day.** On Tuesday at 08:00, Bo logs 23:55 to 03:00, and is resting until 11:00. He edits the start to 00:05. The day that the form had guessed stays Monday, so the entry moves to the night before, his rest goes with no warning, and he's accepted as cover from 09:00. Likewise a covered shift from 23:00 to 08:00, edited to start at 00:00, moves to the night before and loses its cover. Should the form move the day, or ask?
2. **A new engineer takes over the hours that were already worked.** Cy works 22:00 to 08:00, and at 07:30 Bo is made the engineer. The picker then offers Cy first, with "Undisturbed night", and says that Bo was up for 10 h. That's the harm that the ticket began with. And if Bo had covered 22:00 to 07:00, making him the engineer and then undoing it leaves him first, with no time up.
3. **A colleague who is made the engineer is told only that they're off.** Bo covers 10:00 to 14:00, and is made the shift's engineer. His one mail says "You're no longer covering Support desk for Ann on Mon, Mar 1, 10:00 to 14:00", though he now has to work all of it.
4. **A late run can't be entered after the old end.** At 14:00 the shift's menu has only Delete. A form that was opened at 13:58 and saved at 14:01 moves the end to 15:00, but Bo's part stops at 14:00.
5. **When a part can't run on, nobody is told afterward** (NOTES.md's first open question). Bo covers 10:00 to 14:00, and is booked from 14:59. An end of 15:00 gives Ann the whole extra hour. The shift reads as staffed, and nobody is mailed.
6. **A part that runs on for a leaver can mail them** (the second open question). Bo covers 10:00 to 14:00, and is made a manager. An end of 15:00 mails him that he's covering until then, while the board shows all of it as a gap.
7. **A shift reads as staffed while its cover's rest isn't known.** Bo covers Tuesday 19:00 to 21:00. At 18:00 that day, he has an interruption that has gone unended for 33 hours.
8. **Work that stops as the night begins counts for nothing.** Bo logs 06:00 to 22:00. At 22:00 he's offered for a shift from 22:00 to 06:00, with no time up, level with those who logged nothing.
9. **The return time tells teammates about a private log.** It's the end of the last interruption plus the hours of rest. While Ann is on an incident during her rest, Bo sees it move on each minute.
10. **An end that's typed in a repeated hour can cost an hour of rest,** as README.md says. In Europe/London, 00:30 to 01:30 on 25 October 2026 gives rest until 08:30. Someone who meant the second 01:30 is owed it until 09:30, and isn't asked which they meant.

## 2027-01-09, at a8b774a

No new bug was found, and the program wasn't changed. The two bugs above were still open.

I read the server and the page again, and tried what the first review didn't, in scenes and on the built server with Chromium. These held up:
- **Size.** With 200 engineers, 18,200 shifts and 40,000 interruptions, the picker and the trends took about 2 s, and the other queries under 0.1 s. Today and the week were each drawn within 3 s.
- **Saved data.** Builds of cecd218 and 90ed73e were upgraded with their logs, cover and unsent mail. A linked data folder works. A store that's cut short, is missing under DATA_THERE, or is in use by another server stops the start.
- **Mail and accounts.** A relay that refuses or defers one person's mail holds up nobody else's. I also tried odd addresses and zone names, a manager inviting an invited admin again, and changing ADMIN_EMAIL.
- **The page.** I tried a phone's width, half-typed times, a form left open over midnight, a picker whose chosen colleague stops being free, two edits of the rest rule, far dates in the address, and browsers with other languages and zones. A tab that was open for seven simulated hours still followed changes.

I couldn't try a backup, since this toolchain lacks the tool that writes out/backup.

### For the owner to decide

Each of these was seen, with the ticket's team on Monday at 09:00 unless it says otherwise. They follow the rules as written, or could be meant, but could hurt someone.

1. **Cover that's chosen the day before ignores the coming night.** Bo has a shift from 22:00 to 08:00. At 17:00, the picker for Tuesday 08:00 to 14:00 offers him first, with "Undisturbed night" and no word of that shift. He's accepted, and is then on for 16 hours.
2. **An engineer isn't told when their cover is taken away.** Bo covers 10:00 to 14:00, and Ann reads "Bo is covering it for you." The manager removes that, and gives him only 10:00 to 11:10. The shift reads as staffed and only Bo is mailed, so Ann learns that she's due at 11:10 only if she looks again.
3. **An engineer's card says that a shift is covered when it isn't.** Bo covers 10:00 to 14:00, and then logs 05:00 to 07:00, or is disabled. Ann's card still says "Bo is covering it for you", though the whole shift needs cover.
4. **Someone who is enabled again isn't told what changed.** Bo covers 10:00 to 14:00, and is disabled. The end is moved to 16:00, and he's enabled. The shift reads as staffed by him until 16:00, and his only mail says 14:00.
5. **Deleting a shift erases the hours that were worked in it.** Bo covers Cy's 22:00 to 08:00, and at 07:30 the manager wants it to stop. An end of 07:30 is refused as "already over". Delete gives no warning about the cover, and Bo then goes from last in the picker, with 600 minutes up, to first, with none.
6. **Undoing a mistyped end can lengthen a part.** Bo covers 10:00 to 11:10. The end is changed to 11:00, and then back to 14:00. He now has all four hours, and is mailed so.
7. **A manager can't read a long note on a phone.** At 390 px, a note is cut off after about 45 of the 200 characters that are allowed, and has no tooltip. Its engineer can open Edit, but a manager needs a wider screen.
8. **Two people with one name can't be told apart.** With two engineers called Alex, the picker has two rows that read the same. A name can't be changed once its invitation has been accepted.
9. **Withdrawing an invitation and sending another strands that person's shifts.** It's the only way to correct an address. The board then lists Ed as invited, and says of his shift "Ed is no longer on the rota".
10. **The trends count cover that hasn't happened.** Bo is given tomorrow's shift, and "Shifts covered" is 1 at once, on a screen about the last 28 nights.
