# Notes

## Open questions
- **While a night is under way, should the picker count the part of a shift that's still to come?** Today it does, so someone who is about to work until morning isn't offered as undisturbed.
- **Should an edit be able to hand a shift to someone whose interruption was never ended?** Today it can, as it can to someone who hasn't accepted their invitation. They're then its engineer and not its cover, and it shows as staffed.

## Rules that must always hold
Who may see and do what:
- Only people who were invited can sign in, and a visitor sees nothing.
- An engineer keeps their own log. Nobody else can add to it, change it or delete from it, not even a manager.
- An engineer's log is seen by them and by managers. Teammates see the shifts, and until when someone is resting.
- Only a manager can enter shifts, assign cover or change the rest rule. An admin is a manager who also gives out roles.

Rest:
- A minute that several incidents share is counted once.
- Everyone gets the required hours of rest in one unbroken stretch. Someone whose night had no such stretch may return when they've had one, and no sooner.
- Work during protected rest starts that rest over.
- Nothing that a manager does to the rest rule brings forward the return time of someone who is resting, however old the screen is.
- Nobody can log work that hasn't happened yet.

Cover:
- A resting engineer is never assigned as cover, however old the manager's screen is, even for a shift that starts after their rest.
- Nobody is made cover while they have an unended interruption that's more than a day old.
- An edit never hands a shift to another engineer who is resting during it.
- Nobody covers their own shift, or is booked for two shifts at once.
- A shift needs cover whenever the person who is to work it is resting during what's left of it, even if that person is the cover.

## Other rules
- Until a manager changes it, the night is 22:00 to 08:00 UTC, and everyone needs 8 hours. The rest has to fit in the night.
- A change to the rest rule that would end or shorten someone's rest is refused, even if they've left the rota, since they can be brought back. The refusal names the last of them to return, and their return time. Any other change applies at once.
- Shifts keep their instants when the time zone is changed. If any that aren't over would then have another day, start or end, the manager is first told how many, is shown the earliest one's old and new start, and has to confirm. Cancelling saves nothing, and nor does confirming if that count or that shift has changed since.
- If the clocks go forward and leave a night too short for the rest, that night begins earlier by what's missing.
- Times are whole minutes, and are typed and shown in the team's time zone. An interruption or a shift with seconds is refused.
- If the server's clock is set back to before a logged interruption, that can't be ended or given a note until the clock catches up.
- An interruption with no end is still going. It counts until now, for a day at most, and an engineer has one at a time. A typed end is the next time that the clocks show it, so work of a day or more is logged in parts.
- Until its day is chosen, a typed start is taken to be the latest that's no more than an hour ahead. One that's still to come is refused.
- An interruption can be logged up to a year late. A typed start or end that the clocks showed twice is the first that fits, and one that they skipped is read as if they hadn't changed yet. An edit doesn't move a start or an end that wasn't retyped.
- Protected rest begins when the last interruption ends. So someone who is paged until 23:30 is resting until 07:30, even though that night will have been long enough.
- Only logged interruptions count as work. A shift may be only standby, so it earns no rest, bars nobody, and isn't in the board's figures or the trends. Work in the daytime matters only if it falls in protected rest.
- A resting engineer can be given a shift of their own, which then needs cover. It can be entered for them, or be theirs already and be moved into their rest.
- Someone who hasn't accepted their invitation can be given shifts, which count as staffed. They can't be cover, since their rest isn't known.
- Someone who has had their rest can be cover while they're on an incident, but is offered last. Once it's more than a day old their rest isn't known, so they can't be until they end or delete it. The picker and the refusal say so, unless they're resting, which is said first. The shifts and cover that they already have are left as they are.
- The picker orders colleagues by their time up in the last night that has begun, which is each minute of it that's in an interruption or a shift, once. A shift counts for its cover if it has one, and otherwise for its engineer. For someone with such a shift, the picker gives its times, and never says "Undisturbed night" or "Rested".
- The board lists the shifts that need cover in the next seven days.
- A shift belongs to the day that it starts on. If its end is no later on the clock than its start, it ends on the next day.
- Cover takes the whole shift, even if its engineer may return before it ends.
- An engineer stays booked for their shift while it's covered, so they can't cover another at that time.
- Changing a shift's engineer or time removes its cover. An engineer is mailed when they're made cover, and when they no longer are.
- A shift that's already over can't be entered or covered. If one of its repeats would clash, none is saved.
- Only engineers keep a log and work shifts. The shifts of one who is disabled or made a manager need cover.
