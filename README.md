# Shallowest Point Today

How deep could a barge sit on this river today? Skippers report the depths that they measure at its shallow spots, and the app moves each one by the river's rise or fall since. It draws today's profile, and for a trip and a safety margin gives the deepest draft and the spot that sets it. A navigation officer lists the spots, enters the daily level, and discards reports after dredging. NOTES.md has the rules.

The answer is an estimate. It takes the whole river to rise and fall with one gauge, and knows nothing of the bed between the spots.

## Starting it
It's written in Stet, and needs Node 22.15 or later to develop.

    ADMIN_EMAIL=you@example.com ADMIN_PASSWORD=a-long-password stet run --watch

Open http://127.0.0.1:8081 and sign in with those, as the first officer. Under River, set the time zone and list the spots, and then enter today's level. Skippers create their own accounts, with a code that's mailed to them, which `stet run` prints. Officers can appoint, demote and disable each other.

    stet test       # runs the tests, some of them in Chromium
    stet prove      # proves the claims
    stet accept     # records the saved types, after they change
    stet release    # writes the server, with the page in it, to out/

## What's proved
About the figures, for any saved data and any day:
- A spot's depth is the least of its reports, each moved by the gauge's rise or fall, leaving out those that are discarded or over 30 days old. It has no depth exactly when there's no such report, or no level for that day (src/survey.stet).
- A trip's draft is its least depth less the margin, and is above zero. The spots that are picked out are just those with that depth. A trip that passes any spot gets no draft only if a depth is missing, or the margin takes all the water (share/limits.stet).
- So a barge that's loaded to that draft keeps its whole margin over every report that counts, at every listed spot on its trip (src/safety.stet).

About every change to the data, whichever call makes it (`State.rules` in src/state.stet):
- Only an officer changes the river's details, the spots or a level.
- Only an officer discards another person's report, or undoes an officer's discard. Only its author undoes a withdrawal.
- A report is in its sender's name, belongs to a spot, and is never altered or erased. No report or level is entered for a day after today.
- Only its owner changes a saved trip, and the one function that can look inside one shows it only to its owner.

The proofs take Stet's store at its word.

## What's only tested
- Which day it is in the river's time zone, and that a screen with no signal drops its depths at midnight.
- That the page gives those proved functions the trip and the margin that were chosen, and shows their answer. Page tests compare the figures, tables and drawings with answers that were worked out by hand.
- The log's entries, including which report is marked as governing, and the reasons that are given when there's no draft.
- That a call saves what was typed, that those who may do something can, and that two listed spots never share a kilometer.
- Accounts and roles, and that email addresses and saved trips don't leak.
- People acting at once, old screens, lost replies and restarts.

## Finding your way
- src/ is the server. state.stet has the data and its rules, and access.stet says who may do what.
- share/ has the measures and the trip's limit, which both sides use.
- site/ is the page, which starts in site/src/app.stet.

The page uses Stet's look, data tables, dialogs, toasts, tooltips and combobox. Stet has no chart, so the two here are drawn by hand. We left extra/sortable, since spots take their order from their kilometers, and a slip of a finger shouldn't change which ones a trip passes. We left extra/zoomable, since the profile scrolls, and on a phone turns to run down the screen, which keeps its labels readable.

## Putting it online
Stet's pages are experimental.

For a hosting service, run `stet release --verify --target x86_64-linux-gnu` and then `stet deploy docker`, which adds a Dockerfile and out/backup. Ship everything in out/, and give it these settings. `stet doc DEPLOY BACKUPS` has the rest.
- HOST=0.0.0.0 serves other machines, and PORT is 8080 by default. HOSTS lists the names that people call it by, separated by commas, such as notes.example.com or a router's nas.lan or nas.fritz.box. The server refuses any other, apart from an address or a local name such as localhost.
- STET_BEHIND_PROXY=https says that a proxy in front of it handles TLS. With no proxy, as on a local network, set it to `none`. Passwords and cookies then travel unencrypted.
- DATA is the folder that it saves in, which has to be on a disk that lasts. After the first start, set DATA_THERE=1, so that it won't start empty if that disk is missing. Back it up with `out/backup --from FOLDER --to NEW_FOLDER`, and never with cp.
- ADMIN_EMAIL and ADMIN_PASSWORD add an officer. Use an address that's yours, since its mail can reset the password. If no officer can sign in, a new address adds another.
- SMTP is the mail relay's HOST:PORT, and SMTP_LOGIN is user:password@HOST if it needs a login. MAIL_FROM is the sender's address, and SITE_URL is where a mail's links lead.
