# Notes

README.md explains the words that are used here, such as part, stint and gap, and has the limits.

## Rules that must always hold
Who may see and do what:
- Only people who were invited can sign in, and a visitor sees nothing.
- An engineer keeps their own log. Nobody else can add to it, change it or delete from it, not even a manager.
- An engineer's log is seen by them and by managers. Teammates see the shifts, and until when someone is resting.
- Only a manager can enter shifts, assign cover or change the rest rule. An admin is a manager who also gives out roles.

Rest:
- A minute that several incidents share is counted once.
- Everyone gets the required hours of rest in one unbroken stretch. Someone whose night had no such stretch may return when they've had one, and no sooner.
- Work during protected rest starts that rest over.
- Nothing that a manager does to the rest rule brings forward the return time of someone who is resting, however old the screen is.
- Nobody can log work that hasn't happened yet.
- The return time that an engineer reads is the one that's enforced, on the clock by which they type their times.

Cover:
- Every minute of a shift has exactly one person to work it: the colleague whose part it's in, or else the earlier engineer who worked it, or else the shift's engineer.
- Nobody gains a minute of cover while they're resting or their rest isn't known, however old the manager's screen is, even for a part that starts after their rest.
- An edit never hands a shift to another engineer who is resting during it, or whose rest isn't known.
- Nobody covers their own shift, or is booked twice in any minute.
- The gaps shown are exactly the remaining minutes whose worker is resting then, or has left. A shift needs cover just when it has a gap.
- No change alters who worked a minute that has passed and is still in the shift.
- Changing only a shift's times never takes from a colleague a minute that's still in the shift.
- An edit that leaves a colleague's parts as they were sends them no mail.

## Other rules
The rest rule:
- Until a manager changes it, the night is 22:00 to 08:00 UTC, and everyone needs 8 hours. The rest has to fit in the night. If the clocks go forward and leave too little room, that night begins earlier by what's missing.
- A change that would end or shorten someone's rest is refused even if they've left the rota, since they can be brought back. The refusal names the last of them to return, and their return time. Any other change applies at once.
- Shifts keep their instants when the time zone is changed. If any that aren't over would then have another day, start or end, the manager is first told how many, is shown the earliest one's old and new start, and has to confirm. Cancelling saves nothing, and nor does confirming if that count or that shift has changed since.
- Protected rest begins when the last interruption ends. So someone who is paged until 23:30 is resting until 07:30, even though that night will have been long enough.
- A shift may be only standby, so it doesn't count as work, bars nobody, and isn't in the board's figures or the trends. Work in the daytime matters only if it falls in protected rest.

Times and logs:
- Times are whole minutes, and are typed, shown and mailed in the team's time zone, by the server's rules for it and not the browser's. An interruption, a shift or a part with seconds is refused.
- A typed start or end that the clocks showed twice is the first that fits, and one that they skipped is read as if they hadn't changed yet. An edit doesn't move a start or an end that wasn't retyped.
- Only engineers keep a log and work shifts. An interruption can be logged up to a year late.
- An interruption with no end is still going. It counts until now, for a day at most, and an engineer has one at a time. A typed end is the next time that the clocks show it, so work of a day or more is logged in parts.
- Until its day is chosen, an interruption's typed start is taken to be the latest that's no more than an hour ahead.
- If the server's clock is set back to before a logged interruption, that can't be ended or given a note until the clock catches up.

Shifts:
- A shift belongs to the day that it starts on. If its end is no later on the clock than its start, it ends on the next day.
- A shift that's already over can't be entered or covered. If one of its repeats would clash, none is saved.
- A resting engineer can be given a shift of their own, which then needs cover. It can be entered for them, or be theirs already and be moved into their rest.
- Someone who hasn't accepted their invitation can be given shifts, but can't be cover.
- An engineer who is disabled or made a manager has left. Their shifts can be edited and stay theirs, and the form marks them as having left. They can't be cover, or be chosen for a new shift or for anyone else's, even one that they've handed on.
- A colleague is booked only for their parts. An engineer is booked for their whole shift, even where it's covered, so they can't cover another at that time.

Choosing cover:
- Any shift that isn't over can be given cover. The picker opens on its first gap or, with none, on all that's left of it.
- From is the first time in the shift that the clocks show it, and Until is the next after that. A part that doesn't fit in the shift is refused, as is a time that the clocks skip. A From in the shift that has passed is taken as now, and an Until that's no later than now is refused.
- In the picker's time up, each minute of the night's shifts counts for whoever works it, even if it's still to come. For someone with such minutes, the picker gives the times that they work, and never says "Undisturbed night" or "Rested".
- Someone who has had their rest can be cover while they're on an incident, but is offered last of those who can. If their rest isn't known, the picker and the refusal say so, unless they're resting, which is said first.
- Someone whose only obstacle is a booking that begins after From can't be chosen, and reads "Free until" the first such booking.
- In the count of recent covers, a shift counts once for each colleague with any part of it.
- A new part takes just its own minutes from earlier cover. One colleague's parts that touch become one. If the shift or its parts have changed since the screen showed them, nothing is saved.
- Removing a part gives its minutes back to the engineer. One that's under way ends now, and one that's over can't be removed.

Editing a shift:
- When its day, start or end changes, each part and each stint keeps those of its minutes that are still in the shift, and one that's left with none goes.
- If the end moves later, a part that ran to the old end runs on to the new one, unless it's over or has gone. Nor does it if its colleague is resting, their rest isn't known, or they're booked for any of the extra minutes, and then all of those are the engineer's. It does run on for someone who has left, and shows as a gap. Any other minutes that the shift gains are its engineer's.
- Changing its engineer removes the cover that's to come, whether or not the times change too. The minute that's under way is the new engineer's.
- Minutes that the new engineer had covered or worked become their own. They no longer count as a recent cover, even if the shift is then handed on or back.
- A stint isn't cover. It stays that person's even if they're resting or have left, and is time up. But it sends no mail, counts as no recent cover and doesn't book them.

What people are told:
- The board and the week list a shift's parts, stints and gaps together, earliest first. A part comes before a gap that starts with it. A gap is one person's, so two people's gaps that touch are shown apart.
- "Next shift" gives the start of the engineer's first turn that isn't over. It only says that the shift needs cover if they have a gap in it. An earlier shift of theirs that colleagues cover to its end is mentioned on a line of its own.
- Each colleague whose cover changes gets one mail, unless they're disabled or it's from deleting a shift that's over. It gives their parts of that shift that aren't over when it's sent, or says that they no longer cover it.
- If that colleague is the shift's engineer by then, and it isn't over, the mail says that the shift is now theirs, with the times that they work, and which cover it replaces if it has moved clear of that. They aren't mailed if it's then handed on.
