# Notes

## Open questions
There are none.

## Rules that must always hold
### Who may see and do what
- A visitor sees nothing of the river until they sign in.
- An officer invites everyone. Nobody creates their own account, even with a code that was once mailed to them.
- A skipper sees the spots, the levels, the forecasts, the profile and everyone's reports. They report depths, correct and withdraw their own reports, and plan trips.
- An officer can do all that a skipper can. Only an officer describes the river, changes the list of spots, enters a level, changes a forecast or manages accounts. There may be several officers, who all have the same powers.
- Only an officer can discard another person's report, or undo a discard. Nothing that a skipper does makes a report count while an officer's discard of it stands.
- Only its author can withdraw a report, or restore one that they withdrew. Nothing that an officer does undoes another person's withdrawal.
- Only its author can correct a report, and an officer is no exception.
- Nobody reports a depth under someone else's account.
- Only its owner sees or changes a saved trip.
- Only officers see other people's email addresses. One who's demoted stops getting them.

### The record
- A report is never altered or erased. A withdrawn or discarded one stays on record, with who did that. A correction replaces a report, whose old figures stay on record and never count again.
- One report never counts twice, however often it's corrected or the page sends its save again. A measurement that's typed in again is a new report, which counts beside the first.
- A correction happens whole or not at all. Nobody sees a draft from halfway through one.
- Nobody enters a level or a depth for a day that hasn't come yet. A forecast is only entered for tomorrow up to ten days ahead.
- The page always asks before saving a level that's over 0.50 m from the latest one on or before its day, however old that is. A river's first level is saved at once.
- Every report belongs to a spot, and no two listed spots are at the same kilometer, so their order is never in doubt.

### The limit
- A report's depth today is the depth that was measured, plus the gauge's rise or minus its fall since then.
- The shallowest adjusted report from the last month governs each spot. A withdrawn, discarded or replaced report never does.
- The last month is 30 days. A report counts on the day that it was measured and on the 30 days after that.
- A trip runs from one listed spot to another, in either direction, and includes both.
- A trip's limit is the depth at its shallowest spot, less the skipper's margin. If the margin takes all the water, the trip is impassable, and the spot is named.
- A barge that's loaded to the limit keeps its whole margin over every report that counts on its trip.
- No limit is given if today's level is missing, or if a spot on the trip has no report that counts. Yesterday's level never stands in for today's.
- A screen that hasn't loaded fully shows no depth or draft.
- A draft is never shown without a warning when a report that counts, at any listed spot, was measured today at a level that's 0.10 m or more below the officer's.

### Voyages
- A forecast is current on the day that it was entered and the two days after. Confirming it unchanged counts as entering it. It isn't used once it has lapsed, or once its day has come.
- No forecast ever stands in for today's level, and nothing stands in for a missing or lapsed forecast.
- A trip with a pace is a voyage. Without one, the day of leaving and the spare days make no difference to any answer.
- A voyage's ends change only when its skipper changes them.
- A spot is due on the day of leaving, plus its distance from the trip's start divided by the pace, rounded down. It may be passed on that day or any of the spare days after.
- Its level is the lowest of those days', on the earliest day if they tie. That's the officer's level for today, and the current forecast for a later day.
- Its depth is its depth today, moved by the difference between that level and today's. So the reports that count today govern, however old they'll be by then.
- A voyage's draft is the least of those depths, less the margin. Ties and impassable voyages are as for trips.
- A barge that's loaded to a voyage's draft keeps its whole margin over every report that counts today, at every spot on every day that it may pass there, if the river is as entered and forecast.
- A voyage gets no draft if today's level is missing, a spot on it has no report that counts, or a later day on which a spot may be passed has no current forecast. Every such reason is given.

## Other rules that a user would notice
- One server is for one river, with one gauge. Renaming the gauge converts no readings, and the old reports go on counting until they're discarded.
- "Today" is the day in the river's time zone, which is UTC until an officer sets it. Changing the zone takes back the levels for the new zone's today and later, so today's has to be entered again. It takes back all forecasts too.
- Lengths are in meters, to the centimeter. A depth is from 0 to 30, a level or a forecast from −20 to 30 and a margin from 0 to 5, which catches most entries in centimeters. The margin starts at 0.30.
- If spots tie as a trip's shallowest, all are named. If reports tie at a spot, the newest governs.
- A depth today may be below zero, which means that the spot is dry.
- A report that's already over 30 days old is refused, and so is one for a spot that's off the list.
- A skipper can send 100 reports for any one day, counting those that were withdrawn, discarded or replaced. Each correction is one more, for the day measured that it gives. An officer has no limit.
- In the log and on a spot's screen, a person can correct the spot, day, depth, level and note of their own reports from the last 30 days. The form starts with the report's own. An older report can't be corrected.
- A correction is checked as a new report is, so one at a spot that's off the list has to move to a listed spot. A refusal says why, and keeps what was typed. Saving with nothing changed does nothing, and leaves a withdrawn report withdrawn.
- A corrected report counts even if it had been withdrawn. If it was discarded it stays so, even at another spot, until an officer restores it, and the form says that. Among reports of the same day, it's as new as its correction.
- The logs mark a report as corrected, with the day on which that was last done. Its old figures have their own row, at their own spot and day, which is marked as replaced and has no buttons.
- If a report has been corrected since a screen showed it, that screen's correction, withdrawal, discard or restoring of it is refused. An open dialog for dredging lists the new figures unticked, as it does a new report.
- A report is adjusted by the level that its skipper gave. If that's 0.10 m or more below the officer's for the day, or over 0.30 m above it, the forms and the logs point it out. Correcting the officer's level for a past day changes no depth.
- The warning of a falling river is beside the trip's answer, whatever that is, and can't be dismissed. It gives today's lowest such level and how far that's below the officer's, and says that every spot may have that much less water. An officer also gets a link to correct the level. It changes no depth or draft, and there's none while today's level is missing.
- An officer can enter, correct or take back a past day's level.
- If saving a level leaves reports that count, measured that day, 0.10 m or more below it, that officer is told how many and at which spots, and that they may show too much water. That includes those at a spot that's off the list. The notice stays as it was first worded until it's dismissed, the officer leaves the screen, or she saves that day's level again.
- An officer enters, corrects, confirms and takes back forecasts in one form on the Gauge screen, and may leave days empty. Saving it enters only the days that were changed or ticked as confirmed, so correcting one day renews no other. A large jump in a forecast isn't questioned.
- If a day stops being one of the ten ahead while that form is open, at midnight or by a change of time zone, its line goes. The officer is told if she had typed or confirmed a figure for it. What she typed for the other days stays, and can be saved once a first press has pointed out the change.
- The Gauge screen shows the forecasts for the days ahead apart from the readings, each with who entered it, on which day, and whether it has lapsed.
- A pace is a whole number of kilometers a day, from 1 to 500. The day of leaving starts as today, and may be up to ten days ahead. The spare days are from 0 to 3, and start at 1. If any of those is invalid, the trip gets no draft, not even today's, and the answer says what to correct.
- With no pace and no ends chosen, Today means the whole river, as it's listed at that moment. Once there's a pace, even an invalid one, the screen and the address keep both ends as if they had been chosen, and clearing the pace leaves them so. An address with a pace takes any end that it lacks from the river when it's opened, or as soon as a spot is listed.
- The address keeps the day of leaving as a date, even if it was left at today. So on a later day the skipper has to choose again.
- A voyage's answer names each limiting spot with its day and level, and has today's draft below, smaller and labeled, even if the voyage's isn't known. It says that it uses the forecast if any spot may be passed after today, and that it relies on a rise if its draft is deeper than today's, or today is impassable. The profile stays today's.
- A table has a voyage's spots in the order passed. The answers for all eleven days of leaving are shown together, even while the chosen day is invalid, and pressing one chooses it.
- An officer has to give a reason for discarding someone else's report, and everyone can read it. If two officers discard the same report, the first one's name and reason stand.
- A report can be both withdrawn and discarded, in either order. It then shows as discarded, and undoing that leaves it withdrawn until its author restores it. An officer who discards their own report withdraws it.
- The logs let an officer discard anyone else's withdrawn report. The dialog for dredging lists those that are young enough to count, along with the reports that do.
- A spot keeps its reports if it's renamed or moved to another kilometer.
- A spot is never deleted. One that's off the list limits no trip, and a trip that ends there gets no draft. Its reports count again if it's put back.
- The sign-in screen tells a newcomer to ask the navigation officer.
- Names may repeat, and a skipper may take an officer's. So in the log and on a spot's screen, an officer sees each report's author's email address, even if that account is disabled, and can filter by it.
- Disabling an account doesn't discard its reports, or end the invitations that it sent.
- The log shows the last 30 days, and a spot's screen the last 90.
- A skipper can save 12 trips. Each keeps any pace and spare days, but no day of leaving. Its card answers for leaving today, and pressing it chooses today.
- Today, the log and a spot's screen are blank until their scripts have come. If those can't be had, the page says that it didn't load fully.
- A screen with no signal goes on working from the depths and forecasts that it last had, until the river's midnight by the device's clock. After that it shows no depth as today's, even by Back, and the form for a report keeps what was typed.
- The form for a report fills in today as the day measured. If that day ends while the form is begun or has no signal, the skipper has to choose the day. If it's reloaded on a later day, what was typed is quoted, and not put back.
