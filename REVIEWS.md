# Reviews

## 2027-01-09, at 4efe05a

Two bugs were found, and the program wasn't changed.

I read the server and the page, played scenes, and used the built server from Chromium 156. These held up: a stranger, a teammate or a manager going after someone's log, two assignments at once, an assignment that a page overtakes, two managers editing one shift, a lost reply, a killed server, a cancelled edit, double and offline taps, inviting someone again, and odd titles in mail. I also compared the server's clocks with the browser's in all 598 zones, on a day in February and one in July. I didn't time large inputs.

The cases use the ticket's team unless they say otherwise. It's Monday 1 March 2027 at 09:00 UTC, and Ann has Support desk from 10:00 to 14:00.

### Bugs

**1. In some time zones the page calls a resting engineer back an hour early.**
- Input: on the built server, on 9 January 2027, set the zone to America/Havana and leave the rest of the rule alone. Give Ann a shift that day from 06:00 to 14:00. She logs 00:10 to 00:30.
- Right answer: "Rest until 8:30 AM", which is 8 hours after the end that she typed, and each time shown as it was typed. NOTES.md says that times are typed and shown in the team's zone.
- What it did: her card said "Rest until 7:30 AM", her log "11:10 PM – 11:30 PM", and the shift "5:00 AM – 1:00 PM", with no warning. The picker opened on 05:00 to 07:30, and said "Those times don't fit in the shift." When Bo was given 06:00 to 07:30, his mail gave those times, and his page 5:00 to 6:30.
- Who can meet it: in this Chromium, only Havana (or Cuba) differs from the server. With the zone data of early 2026 (2026a), so do Vancouver, Edmonton, Winnipeg, Casablanca and a few more. For those I only compared the clocks, and had no browser that old to try.

**2. A covered shift can't be edited without losing its cover, once its engineer has left.**
- Input: Bo covers 10:00 to 14:00, and Ann is disabled. Open Edit on the shift, and change only its end, to 15:00 or to 13:00, or only its name.
- Right answer: it's saved, and Bo has 10:00 to 15:00, 10:00 to 13:00, or his part as it was. NOTES.md says that a leaver's shifts need cover, and it and the ticket keep cover through new times, with no exception for these shifts. Even if a leaver should get no more minutes, none of these edits leaves Ann any to work.
- What it did: Engineer is blank, and all three edits stop at "Choose one of the options." Sent to the server directly, both new ends are refused with "Choose an engineer who is on the team." Choosing Cy saves the edit, and removes all of Bo's cover.

### For the owner to decide

Each of these was seen. They follow the rules as written, or could be meant, but could hurt someone.

1. **Correcting a start across midnight moves it back by a day.** On Tuesday at 08:00, Bo logs 23:55 to 03:00, and is resting until 11:00. He edits the start to 00:05. The day that the form had guessed stays Monday, so the entry moves to the night before, his rest goes with no warning, and he's accepted as cover from 09:00. Likewise a covered shift from 23:00 to 08:00, edited to start at 00:00, moves to the night before and loses its cover. Should the form move the day, or ask?
2. **A new engineer takes over the hours that were already worked.** Cy works 22:00 to 08:00, and at 07:30 Bo is made the engineer. The picker then offers Cy first, with "Undisturbed night", and says that Bo was up for 10 h. That's the harm that the ticket began with. And if Bo had covered 22:00 to 07:00, making him the engineer and then undoing it leaves him first, with no time up.
3. **A colleague who is made the engineer is told only that they're off.** Bo covers 10:00 to 14:00, and is made the shift's engineer. His one mail says "You're no longer covering Support desk for Ann on Mon, Mar 1, 10:00 to 14:00", though he now has to work all of it.
4. **A late run can't be entered after the old end.** At 14:00 the shift's menu has only Delete. A form that was opened at 13:58 and saved at 14:01 moves the end to 15:00, but Bo's part stops at 14:00.
5. **When a part can't run on, nobody is told afterward** (NOTES.md's first open question). Bo covers 10:00 to 14:00, and is booked from 14:59. An end of 15:00 gives Ann the whole extra hour. The shift reads as staffed, and nobody is mailed.
6. **A part that runs on for a leaver can mail them** (the second open question). Bo covers 10:00 to 14:00, and is made a manager. An end of 15:00 mails him that he's covering until then, while the board shows all of it as a gap.
7. **A shift reads as staffed while its cover's rest isn't known.** Bo covers Tuesday 19:00 to 21:00. At 18:00 that day, he has an interruption that has gone unended for 33 hours.
8. **Work that stops as the night begins counts for nothing.** Bo logs 06:00 to 22:00. At 22:00 he's offered for a shift from 22:00 to 06:00, with no time up, level with those who logged nothing.
9. **The return time tells teammates about a private log.** It's the end of the last interruption plus the hours of rest. While Ann is on an incident during her rest, Bo sees it move on each minute.
10. **An end that's typed in a repeated hour can cost an hour of rest,** as README.md says. In Europe/London, 00:30 to 01:30 on 25 October 2026 gives rest until 08:30. Someone who meant the second 01:30 is owed it until 09:30, and isn't asked which they meant.
