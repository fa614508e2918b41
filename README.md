# Rest After Night Pages

An on-call log that turns overnight interruptions into protected rest. Engineers log each page, with two taps or afterward. The app finds their longest quiet stretch, and if that was too short, says when they may return. Their manager sees which shifts need cover, and when, and assigns rested colleagues to all or part of each. [NOTES.md](NOTES.md) has the rules and the open questions.

## Starting it

    ADMIN_EMAIL=you@example.com ADMIN_PASSWORD=… stet run --watch

Open http://127.0.0.1:8081 and sign in. Set the rest rule and your time zone, invite your engineers, and enter their shifts. `stet run` prints each invitation's link instead of mailing it, and so does the built server if SMTP is `log`. It needs Node 22.15 or later.

    stet prove --thorough
    stet test --thorough --scripts    # the scripts need Chromium and Python 3

The server is in src/. Start reading at state.stet, which has the data and its rules, then quiet.stet and rest.stet, which work out rest, runs.stet and workers.stet, which divide a shift's minutes, and access.stet, which says who may read a log. log_facts.stet has the terms in which the claims speak of a log. The page is in site/src/.

## What's proved, and what's only tested

A *part* is a run of a shift's minutes that a colleague covers. A *stint* is one that an earlier engineer worked before a handover. A *gap* is one that still needs cover.

| Proved | Only tested |
|-|-|
| Each minute of a night is counted once, however the logged incidents overlap | Counting the interruptions, adding up the team's and the month's totals, and that "Rest started over" is shown for the right nights |
| Going by an engineer's whole log, their return time is the first minute at which they've had a full unbroken rest for the last night that has begun and the one before. Work before then starts the rest over | Turning the night's hours and a typed time into instants, with time zones and clock changes. Nights and return times are compared with a minute-by-minute model |
| That rest makes up for older nights too, provided that nights begin at least a rest's length apart. The rest fits in every night | That they do begin that far apart, at each clock change in every zone until 2040 |
| On the board, a night's verdict, longest quiet stretch and rest are what the whole log says. Once the night is over, it's called too short just when that stretch is. The board's return time is the one that's enforced | That the log screen and the trends put these beside the right person and night, and that an engineer's own "Rest until" card gives the same return time |
| Nobody gains a minute of cover while they're resting, or have an unended interruption that's more than a day old, by their log as it is at that moment. No edit hands a shift to someone who is resting during it, or has such an interruption | That a colleague who is rested and free does get assigned, and that one who is only invited or has left is refused |
| Adding or removing cover changes just the chosen minutes, and never who worked a minute that has passed | Reading From and Until as those minutes, that the chosen part is the one removed, and refusing an old screen |
| Changing only a shift's times never takes from a colleague a minute that's still in the shift. The only cover that it adds is the last part running on to a later end, for a colleague who is rested and free | That the edit is still accepted when the part may not run on, and that renaming a shift keeps its cover |
| With a new engineer, the cover that's kept is just the minutes that have passed, are still in the shift, and were covered by someone else | That a shift whose engineer has left can be edited, and that they can't be chosen for any other |
| No change alters who worked a minute that has passed and is still in the shift, through any number of handovers | That stints book nobody, send no mail and count as no recent cover |
| No mail about cover is queued for a colleague whose times are found to be the same before and after a change | Finding those times, and that each colleague whose cover changes gets one mail, which gives the times that they work, says if the shift is now theirs, and is true even after an outage |
| The picker's time up for each colleague is every minute of the latest night that's in their log or is theirs to work in a shift, counted once. Nobody comes before a colleague who is marked as free and was up for less, unless that colleague is marked as on an incident | That it lists every colleague and marks them rightly, the rest of its order, the count of recent covers, and its words |
| The board lists every shift of the next seven days that has a gap, and no other. A shift's gaps are exactly its remaining minutes whose worker is resting then or has left, each with that person and reason. A shift that has none, and isn't over, is marked as staffed | That who has left is kept in step with the accounts, that the board has a row for every engineer, that gaps are in order and each is a whole run, an engineer's next shift, and putting shifts under their days, on the board and in the week |
| No change to the rest rule ends or shortens the rest of anyone who is resting at that moment | That any other change is saved, that a refusal names the right person and time, and that a zone which changes shifts' clock times has to be confirmed |
| Nobody is ever booked twice in a minute, where an engineer is booked for their whole shift and a colleague for their parts | That a shift which clashes with none is accepted |
| No change adds to, edits or deletes from another person's log, or logs work that hasn't happened | That an engineer's own valid entry is accepted |
| Only a manager's or an admin's change can alter a shift or the rest rule | Who may sign in, invite people, withdraw an invitation, disable people and give out roles |
| A log's entries are given only to its engineer and the managers. On the board, a teammate isn't given the night's figures or "On an incident" | That no reply or refusal tells a teammate more of a log than the return time, as it might by a count or an order |

Rest is proved by the rest rule as it's set at that moment, and an interruption with no end counts for a day at most. Where the table gives the exact cover after adding, removing or editing, the proof is of the cover that's worked out. That this is what's saved is only tested.

The proofs take the store's own code on trust, and say nothing of a call that panics. Apart from double booking, which a new release also checks in the rows that it starts with, the rules for changes say nothing of rows that an earlier release saved.

These are checked as each change is saved, and not proved: a shift's parts are inside it and don't overlap, nobody covers their own shift, both of those hold of its stints too, the rest rule can be met, only a manager sets someone else's name, and whoever is saved as active, invited or gone has an account that agrees. Given the first three, it's proved that every minute of a shift has exactly one person to work it.

The proved rules still allow these:
- New times can take a past minute out of a shift, and so can deleting it. Who worked that minute is then forgotten, and any past minute that a shift gains is its engineer's.
- A stint books nobody, so its engineer can be given another shift that has the same past minutes. Their time up counts those once.
- A shift is marked as staffed even if its worker is only invited, or their rest isn't known.
- A teammate can tell from a return time when the last interruption ended, or that it's still going.

Nothing about the page is proved, so the table speaks of what the server sends it. The server sends its own rules for the team's time zone with each screen, and the page writes every time by those, which is tested in every zone. Those rules are built in, so a country's change to its clocks takes a new build.

The page's tests play out old screens, two people acting at once, lost replies and restarts. Two tests send the server random requests. One looks for a broken rule or a crash, and reaches every write but withdrawing an invitation and deleting a shift, which scenes test. It can't read mail, so its set-up leaves it a mailed link's code in a note. The other plays days of pages, parts of cover, edits, handovers and people leaving, and compares each answer with the model.

The app can only protect what's logged, and a shift earns no rest, though the picker counts a night's shifts as time up. If someone logs a page after they were made cover, the shift is shown as needing cover again. Admins can demote or disable each other.

A change to the rest rule is refused while it would cut someone's rest short, so a mistaken increase may have to wait to be undone. Past nights are judged by today's rule, on the board, in the logs and in the trends.

Cover that an earlier release saved is read as one part, as long as its shift, which is tested. A shift that was handed over before stints were saved has none, since nothing recorded who had it. Going back to either release takes a backup.

In both edit forms, if a new start is within six hours of the saved one on the clock, but across midnight, the day moves with it, and the form says so before anything is saved. Any other start is on the saved day, since the form can't know which is meant. So for Tuesday 23:00, a start of 05:00 is on Wednesday, but 05:01 is on Tuesday, and a larger correction needs its day set too. A day that's chosen by hand always stands.

An end that's typed in the hour that the clocks repeat is read as the first that fits. So someone who meant the second may be called back an hour early. Tapping "I'm done" is always exact.

From and Until are also the first times that fit, so they can't name the second pass of an hour that the clocks repeat, even if the picker opened on such a time or it's the shift's end. The picker says how long the part is, and a longer part can take those minutes.

The page uses Stet's look, icons, data tables, dialogs, menus, toasts, tooltips and combobox. The timelines are drawn by hand, since there's no part for charts. The week of shifts is a calendar of cards and not a data table, since it has no rows to sort.

## Putting it online
Stet's pages are experimental, and `stet doc KNOWN.pages` lists their known bugs.

For a hosting service, run `stet release --verify --target x86_64-linux-gnu` and then `stet deploy docker`, which adds a Dockerfile and out/backup. Ship everything in out/, and give it these settings. `stet doc DEPLOY BACKUPS` has the rest.
- HOST=0.0.0.0 serves other machines, and PORT is 8080 by default. HOSTS lists the names that people call it by, separated by commas, such as notes.example.com or a router's nas.lan or nas.fritz.box. The server refuses any other, apart from an address or a local name such as localhost.
- STET_BEHIND_PROXY=https says that a proxy in front of it handles TLS. With no proxy, as on a local network, set it to `none`. Passwords and cookies then travel unencrypted.
- DATA is the folder that it saves in, which has to be on a disk that lasts. After the first start, set DATA_THERE=1, so that it won't start empty if that disk is missing. Back it up with `out/backup --from FOLDER --to NEW_FOLDER`, and never with cp.
- ADMIN_EMAIL and ADMIN_PASSWORD add an admin. Use an address that's yours, since its mail can reset the password. If no admin can sign in, a new address adds another.
- SMTP is the mail relay's HOST:PORT, and SMTP_LOGIN is user:password@HOST if it needs a login. MAIL_FROM is the sender's address, and SITE_URL is where a mail's links lead.
