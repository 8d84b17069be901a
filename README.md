# Shallowest Point Today

How deep could a barge sit on this river today? Skippers report the depths that they measure at its shallow spots, and the app moves each one by the river's rise or fall since. It draws today's profile, and for a trip and a safety margin gives the deepest draft and the spot that sets it. With a pace, the trip becomes a voyage of several days, and each spot goes by the forecast for the days on which the barge may pass it. A skipper can correct a slip in their own report, and its old figures stay in the logs, marked as replaced. A navigation officer lists the spots, enters the daily level and the forecasts, and discards reports after dredging. NOTES.md has the rules.

The answer is an estimate. It takes the whole river to rise and fall with one gauge, and knows nothing of the bed between the spots. Today's depths always go by the officer's level, and a voyage's are only as good as the forecast. If a report from today gives a level that's 0.10 m or more below that, the Today screen warns that every spot may have that much less water. The app doesn't know which of two readings on one day came later, so it also warns when the river has risen since the report.

Nor can it know whose reading is right, so a report is always adjusted by the level that its skipper gave. If that was copied from the officer's, which is later corrected upward, the report goes on showing too much water until its author corrects it or it's taken out. If the difference is 0.10 m or more, the officer is told and the logs point it out. But no depth changes, and after that day the Today screen gives no warning.

## Starting it
It's written in Stet, and needs Node 22.15 or later to develop.

    ADMIN_EMAIL=you@example.com ADMIN_PASSWORD=a-long-password stet run --watch

Open http://127.0.0.1:8081 and sign in with those, as the first officer. Under River, set the time zone and list the spots, and then enter today's level. For voyages, enter forecasts under Gauge, and correct or confirm each at least every three days.

Nobody can create their own account. To invite a skipper, open People, enter their name and email address, and press Invite. They're mailed a link, which `stet run` prints, and have a week to choose a password by it. Inviting them again sends a new one. Officers can appoint, demote and disable each other there too.

    stet test       # runs the tests, some of them in Chromium
    stet prove      # proves the claims
    stet accept     # records the saved types, after they change
    stet release    # writes the server, with the page in it, to out/

## What's proved
Here a report *counts* unless it's withdrawn, discarded, replaced by a correction or over 30 days old. The *estimate* is what the server sends to the Today screen.

About depths and drafts, for any saved data and any day:
- The estimate has today's level and just the listed spots, in order. A spot's depth is the least of the reports that count there, each moved by the gauge's rise or fall. It has no depth just if none counts, or today's level is missing (src/today.stet, src/survey.stet).
- A spot's "Measured" day is that of its shallowest report, or of the newest if several tie. Its number of reports is of those that count. That none is counted twice in that number is only tested.
- A trip's draft is its least depth less the margin, and is above zero. The limiting spots are just those with that depth. A trip gets no draft only if a depth is missing, or the margin takes all the water (share/limits.stet).
- So a barge that's loaded to that draft keeps its whole margin at every listed spot on its trip, by every report that counts, if the river is at the officer's level. If the draft isn't known, each reason that's given is true, and none is left out (src/safety.stet).
- The estimate tells of a fall just if a report that counts, at a listed spot, was measured today at a level 0.10 m or more below the officer's. It gives the lowest such level and the difference (src/survey.stet). So if a spot shows 0.10 m or more above what a report that counts measured there today, the estimate tells of a fall at least that large (src/safety.stet).
- A report's level is doubtful just if it's 0.10 m or more below the officer's, or over 0.30 m above. So one that isn't shows less than 0.10 m more water than it would by the officer's level (share/measures.stet). That the forms and the logs point out the doubtful ones, by the level for their day, is only tested.
- The estimate has a forecast for one of the next ten days just if that was entered or confirmed today or in the two days before (src/forecasts.stet).
- A voyage has just the spots on its trip, nearest first. Each has the right day that it's due, and its depth at the lowest level of the days on which it may be passed, with the earliest such day. The draft and the limiting spots follow from those depths, as for a trip (share/voyages.stet).
- So a barge that's loaded to a voyage's draft keeps its whole margin at every listed spot, on every day that it may pass there, by every report that counts today, if the river is as entered and forecast (src/voyage_safety.stet).
- A voyage is "Not known" just if it lacks today's level, a report at one of its spots, or a current forecast for a later day on which it may pass one. All that it lacks is named, and nothing else.
- The log and a spot's screen get every report that counts. Each entry has its true status and depth today, and just one governs each spot at which any counts (src/logbook.stet).
- At any one moment, the entry that governs has the depth and the day that the estimate gives its spot, and no entry there shows less water (src/safety.stet).

About every change to the data, whichever call makes it (`State.rules` and `State.invariants` in src/state.stet):
- Only an officer changes the river's details, the spots or a level. A level is saved under its officer's account, and a spot is never deleted.
- Only an officer discards another person's report, which takes a reason, or undoes a discard. Only its author withdraws a report, or undoes that. A second discard or withdrawal never overwrites the first.
- A report is saved under its sender's account, belongs to a spot, and is never altered or erased. No report or level is entered for a day after today. The name that's shown for an account is whatever its owner chooses.
- Only its author corrects a report. The new figures are saved and the old ones marked as replaced in one step, with the day on which that was done. The old ones can't be brought back or corrected a second time. A skipper can't get rid of an officer's discard by correcting the report.
- Only an officer changes a forecast. One is entered only for tomorrow up to ten days ahead, with who entered it and on which day.
- A change of time zone leaves no forecast, and no level for the new zone's today or a later day.
- A skipper can't go over 100 reports and corrections for one day measured. Counting them is only tested.
- Only its owner changes a saved trip.

About the calls that exist today, so not about one that's added later:
- A signed-in person's report is accepted just if its spot is listed, it was measured today or in the 30 days before, and they're an officer or have fewer than 100 for that day. It's saved as it was sent.
- An author's correction is accepted just if the report hasn't been replaced, is at most 30 days old, and the new figures would be accepted as a new report. Saving it with nothing changed does nothing, at any age.
- A correction is saved as it was sent, and counts unless the report was discarded. The old figures never count again, and no other report is touched.
- A skipper can withdraw any of their own reports, and an officer who gives a reason can discard anyone else's, unless a correction has replaced it. It's then on record as withdrawn or discarded, even if it was already the other, and no other report is touched.
- Restoring a discarded report undoes the discard, and leaves any withdrawal.
- A call to create one's own account is always refused, before it can mail a code or accept one.
- The query that gives the logs their email addresses gives a skipper none.
- Saving a spot or a level saves what was sent, and changes no other. Editing a spot leaves it on the list or off it, and none is listed at another's kilometer.
- The level that the page is given to compare a new one with is the latest on or before its day, however old. It gets none just if there's no such level.
- For a level and a day, the page is given just the spots that have a report which counts, was measured that day and is 0.10 m or more below that level. Their number of reports is 0 just if there's none, and is otherwise only tested.
- A form of forecasts that's accepted is saved as it was sent, and touches no other day's. It renews just those that were changed or confirmed.
- Changing the river's details takes back no level or forecast but those that a new time zone has to.
- A person's list of saved trips has only their own, and the one function that can look inside a trip shows it only to its owner. Which trips are saved makes no difference to any reply or refusal about the estimate, the levels and forecasts, the logs, the listed spots or the river's details (src/privacy.stet).

What all of those leave out:
- **Which trip the draft is for.** It's proved for the trip that the page asks about, and choosing that is only tested.
- **The same measurement, entered again.** That's a new report. It counts beside the first, or even if the first was discarded, and has to be corrected or withdrawn by itself.
- **What the screens show, and which day is today.** Both are only tested, as below.
- **Failures.** The proofs trust Stet's store, and say nothing of timing, or of a call that panics or runs out of memory.

## What's checked at run time
The server refuses any change that would break one of these:
- Only an officer sets someone else's name.
- No two listed spots share a kilometer, whichever call makes the change.

## What's only tested
- Which day it is in the river's time zone, and when that day ends.
- That each screen with today's depths drops them at midnight with no signal, and that neither Back nor a lost reply brings them back. A new screen has to be added to those tests.
- That no screen has a depth or a draft before its scripts have come. test/half_loaded.py reads each screen as the built server sends it.
- That the Today screen shows the warning whenever the estimate tells of a fall.
- That the page asks before it saves a level that's over 0.50 m from the latest. The server itself doesn't refuse a jump.
- That an officer who saves a level is told of the reports that it leaves 0.10 m or more below, and how long that notice stays.
- That the form for a report never fills in a day other than the one on which its depth was typed.
- That the page gives the proved functions the trip, margin, pace and days that were chosen, and shows the replies as they came. That includes the depth that a dialog says a discard would leave. Page tests compare the figures, tables and drawings with answers that were worked out by hand.
- What a voyage's answer says: which spots and days it lists as limiting, and whether it uses the forecast or relies on a rise. That an invalid voyage gets no draft, and that the address and a saved trip keep a voyage.
- That a voyage's ends change only when its skipper changes them. src/planning.tests tries that on generated runs of her moves, reloads and changes to the list of spots.
- Which reports the logs and the dialog for dredging offer to correct, discard or restore.
- That the form for a correction starts with the report's figures, sends what was typed, and keeps that after a refusal or at midnight. The day on which the logs say that a report was corrected.
- That the form for forecasts can still be saved when midnight or a new time zone takes a day off it, and says which figure it dropped.
- That a report which an earlier release saved keeps its withdrawal or its discard.
- The logs' order, their names, addresses and notes, how far back they list reports that no longer count, and which of two that tie on the same day governs. The Gauge screen's figures, and which forecasts it shows as lapsed.
- That an officer's valid spot, level or forecast is accepted, that those who may restore a report can, and that trips are saved and listed, up to 12.
- That a visitor is refused by every route but those for signing in and out and choosing a password. Invitations, accounts and roles, and that no other reply gives a skipper or a demoted officer someone else's email address.
- That no other reply gives away someone's saved trips, or that they have any. That includes the replies to writes, and another person's own list.
- That the count behind the limit of 100 is of one skipper's reports and corrections for one day. test/flood.py, which needs Python 3, has one skipper send the built server all that it will take, and checks that the estimate and the logs still come. It checks that again at 30,000 of the largest reports.
- People acting at once, old screens, lost replies and restarts.

src/model.tests also plays generated runs of reports, corrections, discards, levels, forecasts, passing days and crashes on the real server, and compares the estimate, the fall, the limit, voyages, the reports below a level and the logs with a plain model.

## Finding your way
- src/ is the server. state.stet has the data and its rules, and access.stet says who may do what.
- share/ has the measures, the trip's limit and the voyage's plan, which both sides use.
- site/ is the page, which starts in site/src/app.stet.

The page uses Stet's look, data tables, dialogs, toasts, tooltips and combobox. Stet has no chart, so the two here are drawn by hand. We left extra/sortable, since spots take their order from their kilometers, and a slip of a finger shouldn't change which ones a trip passes. We left extra/zoomable, since the profile scrolls, and on a phone turns to run down the screen, which keeps its labels readable. The forecasts are entered in a plain form, and not in the data table's grid, so that all ten days are saved together.

## How much it can bear
The server can bear 10,000 reports a month, month after month, counting each correction as one more. That's if every note, name and reason is as long as it can be, and every report is both withdrawn and discarded. With notes of a few words, it's about 80,000.

The limit is one request's memory, and a spot's screen, which reads 90 days, reaches it first. It fails at a little over three times those numbers in that time. The log fails with that many in one month, and the estimate with as many or more. Discarding or correcting reports makes no room, so they stay down until the reports are old enough. A skipper can send 3,100 a month, and nothing limits the total.

## Putting it online
Stet's pages are experimental.

For a hosting service, run `stet release --verify --target x86_64-linux-gnu` and then `stet deploy docker`, which adds a Dockerfile and out/backup. Ship everything in out/, and give it these settings. `stet doc DEPLOY BACKUPS` has the rest.
- HOST=0.0.0.0 serves other machines, and PORT is 8080 by default. HOSTS lists the names that people call it by, separated by commas, such as notes.example.com or a router's nas.lan or nas.fritz.box. The server refuses any other, apart from an address or a local name such as localhost.
- STET_BEHIND_PROXY=https says that a proxy in front of it handles TLS. With no proxy, as on a local network, set it to `none`. Passwords and cookies then travel unencrypted.
- DATA is the folder that it saves in, which has to be on a disk that lasts. After the first start, set DATA_THERE=1, so that it won't start empty if that disk is missing. Back it up with `out/backup --from FOLDER --to NEW_FOLDER`, and never with cp. Back it up before an upgrade too, since an earlier release may refuse the data afterward.
- ADMIN_EMAIL and ADMIN_PASSWORD add an officer. Use an address that's yours, since its mail can reset the password. If no officer can sign in, a new address adds another.
- Nobody can be invited until mail works. SMTP is the mail relay's HOST:PORT, and SMTP_LOGIN is user:password@HOST if it needs a login. MAIL_FROM is the sender's address, and SITE_URL is where a mail's links lead.
