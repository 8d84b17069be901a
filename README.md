# Shallowest Point Today

This web app tells a barge's skipper how deep the barge could sit on a river today. Skippers report the depths that they measure at the river's shallow spots, and a navigation officer enters the daily level at one gauge. The app moves each depth by the river's rise or fall since it was measured. For a trip and a safety margin, it then gives the deepest draft and the spot that sets it.

A skipper who adds a pace gets the draft for a voyage of several days, which goes by the officer's forecasts. Skippers can correct or withdraw their own reports, and an officer can discard anyone else's, as after dredging. NOTES.md has the rules.

## Working out a first draft
The app is written in Stet, and needs Node 22.15 or later to develop. Start it from this folder:

    ADMIN_EMAIL=you@example.com ADMIN_PASSWORD=a-long-password stet run --watch

1. Open http://127.0.0.1:8081, and sign in with that address and password. You're the first officer.
2. Press **River**. Under Shallow spots, enter the name `Alder Bar` and the river kilometer `10`, and press **Add spot**.
3. Press **Today**. Enter `1.20` as today's level, and press **Save level**. The draft is "Not known", since the spot has no report yet.
4. Press **Report a depth**. Choose Alder Bar, enter a depth of `2.00` and a level at the time of `1.40`, and press **Send report**. The river has fallen by 0.20 m since then, so the spot's depth today is 1.80 m.
5. Press **Today** again, in the menu. It now says:

       Deepest draft today
       1.50 m
       Set by Alder Bar (km 10.0)
       1.80 m of water, less your margin of 0.30 m.

For a real river, set its time zone under River before you enter a level. For voyages, enter forecasts under Gauge, and correct or confirm each at least every three days.

Nobody can create their own account, so invite each skipper under People. They're mailed a link, which `stet run` prints, and have a week to choose a password by it. Inviting them again sends a new one.

## The limits of the estimate
The estimate takes the whole river to rise and fall with one gauge, and knows nothing of the bed between the spots. Renaming the gauge converts no readings, so if you move to another, discard the old reports. A voyage's draft is only as good as the forecast.

Today's depths always go by the officer's level. If a report from today gives a level that's 0.10 m or more below that, the Today screen warns that every spot may have that much less water. The app doesn't know which of two readings on one day came later, so it also warns when the river has risen since the report.

Nor can it know whose reading is right, so a report is always adjusted by the level that its skipper gave. If that was copied from the officer's, which is later corrected upward, the report shows too much water until it's corrected, withdrawn or discarded. If the difference is 0.10 m or more, the officer is told and the logs point it out. But after that day the Today screen gives no warning.

A measurement that's typed in again is a new report. It counts beside the first, or even if the first was discarded.

## What's proved and what's tested
A report *counts* unless it's withdrawn, discarded, replaced by a correction or over 30 days old.

**These are proved of the answers,** for any saved data:
- A listed spot's depth today is the least of the reports that count there, each moved by the gauge's rise or fall. It has none just when no report counts or today's level is missing.
- A trip's draft is its least depth less the margin. So a barge that's loaded to it keeps its whole margin at every listed spot on the trip, by every report that counts, if the river is at the officer's level (src/safety.stet).
- On a voyage it keeps that margin on every day that it may pass each spot, if the river is as entered and forecast. No forecast that has lapsed is used (src/voyage_safety.stet).
- The draft between two listed spots is only "Not known" for want of a level, a report or a forecast, and all that's lacking is named.
- The server tells of a fall just when a report that counts, at a listed spot, was measured today at a level 0.10 m or more below the officer's.
- The logs are sent every report that counts, with its true status and depth, and at any one moment they agree with Today's depths.

**These are proved of every change to the data,** whichever call makes it (`State.rules` in src/state.stet):
- Only an officer changes the river's details, a spot, a level or a forecast. No level or report is entered for a day to come.
- A report is saved under its sender's account, and is never altered or erased.
- Only its author withdraws or corrects a report. Only an officer discards another person's, or undoes a discard, and a skipper can't shed one by correcting the report.
- Only its owner changes a saved trip.

**These are proved of the calls that exist now:**
- A report or a correction is accepted just when the rules allow it, and is saved as it was sent. A spot, a level or a forecast that's accepted is saved as it was sent too.
- A call to create one's own account is always refused, and the query for the logs' email addresses gives a skipper none.
- A person's list of saved trips has only their own, and saved trips make no difference to the queries in src/privacy.stet, which read the river.

The proofs trust Stet's store, and say nothing of timing, or of a call that panics or runs out of memory. Two more rules aren't proved, but are checked on every change: only an officer sets someone else's name, and no two listed spots share a kilometer.

**These are only tested:**
- Everything that the page does: which trip it asks about, what it shows, which buttons it offers, and its warnings and questions. The tests compare its figures with answers that were worked out by hand.
- Which day it is on the river, and that no screen shows a depth after that day's midnight, or before its scripts have come.
- Signing in, invitations and roles, and that no other reply gives away an email address or a saved trip.
- Counting a skipper's reports toward the limit of 100 for a day.
- People acting at once, old screens, lost replies, restarts, and reports that an earlier release saved.

src/model.tests also plays generated weeks on the real server, and compares its answers with a plain model's.

## How much it can bear
The server can bear 10,000 reports a month, month after month, counting each correction as one more. That's if every note, name and reason is as long as it can be, and every report is both withdrawn and discarded. With notes of a few words, it's about 80,000.

The limit is one request's memory, and a spot's screen, which reads 90 days, reaches it first. It fails at a little over three times those numbers in that time. The Reports screen fails with that many in one month, and Today with as many or more. Discarding or correcting reports makes no room, so they stay down until the reports are old enough. A skipper can send 3,100 a month, and nothing limits the total.

## Putting it online
Stet's pages are experimental.

For a hosting service, run `stet release --verify --target x86_64-linux-gnu` and then `stet deploy docker`, which adds a Dockerfile and out/backup. Ship everything in out/, and give it these settings. `stet doc DEPLOY BACKUPS` has the rest.
- HOST=0.0.0.0 serves other machines, and PORT is 8080 by default. HOSTS lists the names that people call it by, separated by commas, such as notes.example.com or a router's nas.lan or nas.fritz.box. The server refuses any other, apart from an address or a local name such as localhost.
- STET_BEHIND_PROXY=https says that a proxy in front of it handles TLS. With no proxy, as on a local network, set it to `none`. Passwords and cookies then travel unencrypted.
- DATA is the folder that it saves in, which has to be on a disk that lasts. After the first start, set DATA_THERE=1, so that it won't start empty if that disk is missing. Back it up with `out/backup --from FOLDER --to NEW_FOLDER`, and never with cp. Back it up before an upgrade too, since an earlier release may refuse the data afterward.
- ADMIN_EMAIL and ADMIN_PASSWORD add an officer. Use an address that's yours, since its mail can reset the password. If no officer can sign in, a new address adds another.
- Nobody can be invited until mail works. SMTP is the mail relay's HOST:PORT, and SMTP_LOGIN is user:password@HOST if it needs a login. MAIL_FROM is the sender's address, and SITE_URL is where a mail's links lead.

## Working on it
src/ is the server, site/ is the page, and share/ has what both use. AGENTS.md says where things are.

    stet test             # runs the tests, some of them in Chromium
    stet test --scripts   # also tries the built server, which needs Python 3
    stet prove            # proves the claims
    stet accept           # records the saved types, after they change

The page uses Stet's look, data tables, dialogs, toasts, tooltips and combobox. Stet has no chart, so the two here are drawn by hand. We left extra/sortable, since spots take their order from their kilometers, and a slip of a finger shouldn't change which ones a trip passes. We left extra/zoomable, since the profile scrolls, and on a phone turns to run down the screen, which keeps its labels readable. The forecasts are entered in a plain form, and not in the data table's grid, so that all ten days are saved together.
