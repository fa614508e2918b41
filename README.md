# Rest After Night Pages

This is a web app for a team that's on call. It turns overnight interruptions into protected rest, and shows which shifts then need cover.

Engineers log each time that they're paged, with two taps or afterward. The app finds their longest quiet stretch of the night, and if that was too short, it says when they may return. Their manager sees which shifts that leaves empty, and gives all or part of each to a rested colleague, who is told by mail.

## Trying it

You need Stet, and Node 22.15 or later. This example follows a morning after Ann was woken at 03:00.

1. Start the server from this folder. It saves in data/, and prints each mail instead of sending it.

       ADMIN_EMAIL=you@example.com ADMIN_PASSWORD=a-long-password stet run

2. Open http://127.0.0.1:8080, and sign in with that address and password. You're an admin, and so a manager too.
3. The example has to start before 10:00. So that you needn't wait for the morning, run this in another terminal. It prints a time zone in which it's now between 08:00 and 09:00.

       echo Etc/GMT$(printf %+d $(( ($(date +%s) / 3600 + 4) % 24 - 12 )))

   Open **Rest rule**, choose that zone, and press **Save the rule**. Leave the night at 22:00 to 08:00, and the rest at 8 hours.
4. Open **People**, and use **Invite someone** to invite Ann at ann@example.com, and then Bo at bo@example.com. The server prints a link for each of them.
5. Open **Shifts**, and use **Add a shift** to give Ann a shift called Support desk, today from 10:00 to 14:00.
6. In a private window, open Bo's link, set the password `a-long-password`, and press **Sign in with it**. Do the same with Ann's link, and then sign in as ann@example.com.
7. As Ann, press **Log an earlier interruption**, enter 03:00 to 03:10, and press **Log it**. Her longest quiet stretch was only 5 hours, so her card says "Rest until 11:10 AM".
8. In your own window, open **Today**. Support desk needs cover from 10:00 to 11:10. Press **Assign cover**, choose Bo, and press **Assign**.

The shift now says "Bo covering 10:00 AM – 11:10 AM", and the server prints the mail that tells him. To start again, stop the server and delete data/.

## The words that it uses

The *board* is the Today screen, the *week* is the Shifts screen, and the *picker* is the dialog in which cover is assigned.

Each shift has one *engineer*, and is divided into *turns*. A turn is an unbroken run of minutes that one person works for one reason, and there are three kinds:
- A *part* is a turn that a colleague covers.
- A *stint* is a turn that an earlier engineer worked, before a *handover* gave the shift to someone else.
- Any other turn is the engineer's own.

A *gap* is what's still to come of a turn while its worker is resting or has left, so it needs cover. Someone's *rest isn't known* while they have an interruption that has no end and is more than a day old.

## Finding your way in the code

[SPEC.md](SPEC.md) is the brief, [NOTES.md](NOTES.md) has the rules, and [AGENTS.md](AGENTS.md) has what to keep in mind when you change something. The page is in site/src/, and what it shares with the server is in share/. The server is in src/, and is best read in this order:
1. state.stet has what's saved and lists the rules for changing it, and rules.stet says what each rule asks.
2. quiet.stet and rest.stet work out rest, and log_facts.stet has the terms in which their claims speak of a log. access.stet says who may read one.
3. runs.stet and workers.stet divide a shift into turns, and rota.stet finds their gaps.
4. shifts.stet enters and edits shifts, and shift_edits.stet says what an edit does to parts and stints.
5. cover.stet assigns and removes cover. obstacles.stet says who may be given it, picker.stet who is offered first, and cover_mail.stet what they're told.

Most tests are *scenes*, which play the real page against the real server. Their team and helpers are in src/scenes.tests. These two commands check everything:

    stet prove --thorough
    stet test --thorough --scripts    # this needs Chromium and Python 3

To see the page change as you edit it, use `stet run --watch`. That serves it on port 8081, so change the port in any link that's mailed.

The page uses Stet's look, icons, data tables, dialogs, menus, toasts, tooltips and combobox. The timelines are drawn by hand, since Stet has nothing for charts. The week is a calendar of cards and not a data table, since it has no rows to sort.

## What's proved, and what's only tested

A proof covers every input, and a test only those that it tries. Each item here first says what's proved, and then what's only tested.

Rest:
- Each minute of a night is counted once, however the logged incidents overlap. Counting the interruptions, adding up the team's and the month's totals, and showing "Rest started over" for the right nights are only tested.
- Going by an engineer's whole log, their return time is the first minute at which they've had a full unbroken rest for the last night that has begun and the one before. Work before then starts the rest over. Turning the night's hours and a typed time into instants, with time zones and clock changes, is only tested. Nights and return times are compared with a minute-by-minute model.
- That rest makes up for older nights too, provided that nights begin at least a rest's length apart, and the rest fits in every night. It's only tested that they do begin that far apart, at each clock change in every zone until 2040.
- On the board, a night's verdict, longest quiet stretch and rest are what the whole log says. Once the night is over, it's called too short just when that stretch is. The board's return time is the one that's enforced. It's only tested that the log screen and the trends put these beside the right person and night, and that an engineer's own card gives the same return time.
- No change to the rest rule ends or shortens the rest of anyone who is resting at that moment. It's only tested that any other change is saved, that a refusal names the right person and time, and that a zone which changes shifts' clock times has to be confirmed.

Shifts and cover:
- Nobody gains a minute of cover while they're resting or their rest isn't known, by their log as it is at that moment. No edit hands a shift to someone who is resting during it, or whose rest isn't known. It's only tested that a colleague who is rested and free does get assigned, and that one who is only invited or has left is refused.
- Nobody is ever booked twice in a minute, where an engineer is booked for their whole shift and a colleague for their parts. It's only tested that a shift which clashes with none is accepted.
- A shift's turns have each of its minutes once, in order, with the right worker and kind. It's only tested that each turn is as long as it can be.
- Adding or removing cover changes just the chosen minutes. Reading From and Until as those minutes, removing the part that was chosen, and refusing an old screen are only tested.
- Changing only a shift's times never takes from a colleague a minute that's still in the shift. The only cover that it adds is the last part running on to a later end, for a colleague who is rested and free. It's only tested that the edit is still accepted when the part may not run on, and that renaming a shift keeps its cover.
- With a new engineer, the cover that's kept is just the minutes that have passed, are still in the shift, and were covered by someone else. It's only tested that a shift whose engineer has left can be edited, and that they can't be chosen for any other.
- No change alters who worked a minute that has passed and is still in the shift, through any number of handovers. It's only tested that stints book nobody, send no mail and count as no recent cover.

What people are shown and told:
- The board lists every shift of the next seven days that has a gap, and no other, as needing cover. A shift's gaps are exactly its remaining minutes whose worker is resting then or has left, each with that person and reason. A shift that has none, and isn't over, is marked as staffed. It's only tested that who has left is kept in step with the accounts, and that the board has a row for every engineer. Finding an engineer's next shift and putting shifts under their days are only tested too.
- The picker's time up for each colleague is every minute of the latest night that's in their log or is theirs to work in a shift, counted once. Nobody comes before a colleague who is marked as free and was up for less, unless that colleague is marked as on an incident. It's only tested that it lists every colleague and marks them rightly, and so are the rest of its order, its count of recent covers and its words.
- No mail about cover is queued for a colleague whose times are found to be the same before and after a change. Finding those times is only tested. It's also only tested that each colleague whose cover changes gets one mail, which gives the times that they work, says if the shift is now theirs, and is true even after an outage.

Who may do what:
- No change adds to, edits or deletes from another person's log, or logs work that hasn't happened. It's only tested that an engineer's own valid entry is accepted.
- Only a manager's or an admin's change can alter a shift or the rest rule. Who may sign in, invite people, withdraw an invitation, disable people and give out roles is only tested.
- A log's entries are given only to its engineer and the managers. On the board, a teammate isn't given the night's figures or "On an incident". It's only tested that no reply or refusal tells a teammate more of a log than the return time, as it might by a count or an order.

Some rules are checked as each change is saved, and aren't proved. A shift's parts are inside it and don't overlap, nobody covers their own shift, and both of those hold of its stints too. The proof about turns rests on those three. The rest rule can be met, only a manager sets someone else's name, and whoever is saved as active, invited or gone has an account that agrees.

The proofs stop short in these ways:
- Rest is proved by the rest rule as it's set at that moment, and an interruption with no end counts for a day at most.
- Where an item gives the exact cover after adding, removing or editing, the proof is of the cover that's worked out. It's only tested that this is what's saved.
- They take the store's own code on trust, and say nothing of a call that panics. The rules for changes say nothing of rows that an earlier release saved, apart from double booking, which a new release checks in the rows that it starts with.
- Nothing that the page shows is proved, so the items speak of what the server sends it. The page writes every time by the server's rules for the team's time zone, which is tested in every zone.

Scenes play out old screens, two people acting at once, lost replies, restarts and the example above. Two tests send the server random requests. One looks for a broken rule or a crash, and reaches every write but withdrawing an invitation and deleting a shift, which scenes test. The other plays days of pages, parts of cover, edits, handovers and people leaving, and compares each answer with the model.

## Limits

Rest:
- The app can only protect what's logged. A shift earns no rest, though the picker counts a night's shifts as time up.
- A change to the rest rule is refused while it would cut someone's rest short, so a mistaken increase may have to wait to be undone.
- Past nights are judged by today's rule, on the board, in the logs and in the trends.
- A teammate can tell from a return time when the last interruption ended, or that it's still going.

Cover:
- The picker goes by the last night that has begun, so it ignores the coming night and daytime work.
- The trends count cover that's still to come.
- A shift is marked as staffed even if its worker is only invited, or their rest isn't known.
- If someone logs a page after they were made cover, they keep their part, and the shift is shown as needing cover again.
- An engineer's card says that a colleague is covering even if that colleague is resting or has left. The board shows the gap.
- Only changes to a colleague's cover are mailed. An engineer isn't told when their shift is handed on or loses cover, nor is someone who is enabled again. Managers have to open the app to see gaps.

Editing:
- A shift that's over has no Edit.
- Undoing a mistyped end can lengthen a part, since one that was cut to the new end runs on when that's put back.
- New times can take a past minute out of a shift, and so can deleting it. Who worked that minute is then forgotten, and any past minute that a shift gains is its engineer's.
- A stint books nobody, so its engineer can be given another shift that has the same past minutes. Their time up counts those once.
- The forms that edit a shift or an interruption can't know which day a new start is meant for. If it's within six hours of the saved start on the clock, but across midnight, the day moves with it, and the form says so before anything is saved. Any other start is on the saved day. So for Tuesday 23:00, a start of 05:00 is on Wednesday, but 05:01 is on Tuesday. A day that's chosen by hand always stands.

Clocks:
- An end that's typed in the hour that the clocks repeat is read as the first that fits. So someone who meant the second may be called back an hour early. Tapping "I'm done" is always exact.
- From and Until can't name the second pass of such an hour either, even if the picker opened on it or it's the shift's end. The picker says how long the part is, and a longer part can take those minutes.
- The rules for time zones are built in, so a country's change to its clocks takes a new build.

People and screens:
- Withdrawing an invitation leaves that person's shifts needing cover, even if they're invited again.
- Two people with one name read the same.
- Admins can demote or disable each other.
- A phone cuts off a long note.

Older data:
- Cover that was saved before there were parts is read as one part, as long as its shift, which is tested. A shift that was handed over before stints were saved has none. Going back to a release from before either change takes a backup.

## Putting it online
Stet's pages are experimental, and `stet doc KNOWN.pages` lists their known bugs.

For a hosting service, run `stet release --verify --target x86_64-linux-gnu` and then `stet deploy docker`, which adds a Dockerfile and out/backup. Ship everything in out/, and give it these settings. `stet doc DEPLOY BACKUPS` has the rest.
- HOST=0.0.0.0 serves other machines, and PORT is 8080 by default. HOSTS lists the names that people call it by, separated by commas, such as notes.example.com or a router's nas.lan or nas.fritz.box. The server refuses any other, apart from an address or a local name such as localhost.
- STET_BEHIND_PROXY=https says that a proxy in front of it handles TLS. With no proxy, as on a local network, set it to `none`. Passwords and cookies then travel unencrypted.
- DATA is the folder that it saves in, which has to be on a disk that lasts. After the first start, set DATA_THERE=1, so that it won't start empty if that disk is missing. Back it up with `out/backup --from FOLDER --to NEW_FOLDER`, and never with cp.
- ADMIN_EMAIL and ADMIN_PASSWORD add an admin. Use an address that's yours, since its mail can reset the password. If no admin can sign in, a new address adds another.
- SMTP is the mail relay's HOST:PORT, and SMTP_LOGIN is user:password@HOST if it needs a login. MAIL_FROM is the sender's address, and SITE_URL is where a mail's links lead.
