# Rest After Night Pages

An on-call log that turns overnight interruptions into protected rest. Engineers log each page, with two taps or afterward. The app finds their longest quiet stretch, and if that was too short, says when they may return. Their manager sees which shifts need cover, and assigns a rested colleague. [NOTES.md](NOTES.md) has the rules and the open questions.

## Starting it

    ADMIN_EMAIL=you@example.com ADMIN_PASSWORD=… stet run --watch

Open http://127.0.0.1:8081 and sign in. Set the rest rule and your time zone, invite your engineers, and enter their shifts. `stet run` prints each invitation's link instead of mailing it, and so does the built server if SMTP is `log`. It needs Node 22.15 or later.

    stet prove --thorough
    stet test --thorough --scripts    # the scripts need Chromium and Python 3

The server is in src/. Start reading at state.stet, which has the data and its rules, then quiet.stet and rest.stet, which work out rest, and access.stet, which says who may read a log. The page is in site/src/.

## What's proved, and what's only tested

| Proved | Only tested |
|-|-|
| For any incidents, in any order, each minute is counted once, and the quiet stretch that's found is the longest | Finding a person's incidents and the night's hours, with time zones and clock changes, and showing the figures |
| For those incidents and nights, the return time is the first minute at which a full unbroken rest has been had. Work before then starts the rest over | That looking back two nights is enough, which is compared with a minute-by-minute model |
| No change assigns as cover someone who has a return time still to come, by their log as it is at that moment | That a colleague who is rested and free does get assigned, and is mailed |
| Given its worker's return time, a shift isn't marked as staffed while they're resting during what's left of it | Finding that worker, and listing the shift on the board |
| No change adds to, edits or deletes from another person's log | That no screen or reply tells a teammate more of a log than the return time |
| Only a manager's or an admin's change can alter a shift or the rest rule | Who may invite people, disable them and give out roles |

Every change is also checked as it's saved, so that nobody is booked for two shifts at once, covers their own shift, or logs work in the future. Nothing about the page is proved. Its tests play out old screens, two people acting at once, lost replies and restarts.

The app can only protect what's logged. If someone logs a page after they were made cover, the shift is shown as needing cover again. Admins can demote or disable each other.

The page uses Stet's look, icons, data tables, dialogs, menus, toasts, tooltips and combobox. The timelines are drawn by hand, since there's no part for charts. The week of shifts is a calendar of cards and not a data table, since it has no rows to sort.

## Putting it online
Stet's pages are experimental, and `stet doc KNOWN.pages` lists their known bugs.

For a hosting service, run `stet release --verify --target x86_64-linux-gnu` and then `stet deploy docker`, which adds a Dockerfile and out/backup. Ship everything in out/, and give it these settings. `stet doc DEPLOY BACKUPS` has the rest.
- HOST=0.0.0.0 serves other machines, and PORT is 8080 by default. HOSTS lists the names that people call it by, separated by commas, such as notes.example.com or a router's nas.lan or nas.fritz.box. The server refuses any other, apart from an address or a local name such as localhost.
- STET_BEHIND_PROXY=https says that a proxy in front of it handles TLS. With no proxy, as on a local network, set it to `none`. Passwords and cookies then travel unencrypted.
- DATA is the folder that it saves in, which has to be on a disk that lasts. After the first start, set DATA_THERE=1, so that it won't start empty if that disk is missing. Back it up with `out/backup --from FOLDER --to NEW_FOLDER`, and never with cp.
- ADMIN_EMAIL and ADMIN_PASSWORD add an admin. Use an address that's yours, since its mail can reset the password. If no admin can sign in, a new address adds another.
- SMTP is the mail relay's HOST:PORT, and SMTP_LOGIN is user:password@HOST if it needs a login. MAIL_FROM is the sender's address, and SITE_URL is where a mail's links lead.
