# Notes

## Open questions
There are none.

## Rules that must always hold
### Who may see and do what
- A visitor sees nothing of the river until they sign in. An officer invites everyone, and nobody creates their own account, even with a code that was once mailed to them.
- A skipper sees the spots, the levels, the forecasts, the profile and everyone's reports. They plan trips, and report depths under their own account and no other.
- An officer can do all that a skipper can. Only an officer describes the river, changes the list of spots, enters a level, changes a forecast or manages accounts. There may be several, who all have the same powers.
- Only its owner sees or changes a saved trip.
- Only officers see other people's email addresses. One who's demoted stops getting them.

### The record
- A report is never altered or erased. It counts on the day that it was measured and the 30 days after, unless it's withdrawn, discarded or replaced. It then stays on record, with who did that.
- Only its author *withdraws* a report, or undoes that. Only an officer *discards* another person's, with a reason that everyone can read, or undoes that. A report can be both, in either order, and neither act overwrites or undoes the other. If two officers discard it, the first one's name and reason stand.
- Only its author *corrects* a report, and an officer is no exception. The new figures replace the old in one step, and the old never count again. A correction leaves a withdrawal behind, but keeps a discard, even at another spot. So nothing that a skipper does makes a report count while an officer's discard of it stands.
- One report never counts twice, however often it's corrected or the page sends its save again.
- Nobody enters a level or a depth for a day that hasn't come yet. A forecast is only entered for tomorrow up to ten days ahead.
- The page always asks before saving a level that's over 0.50 m from the latest one on or before its day, however old that is. A river's first level is saved at once.
- Every report belongs to a spot, and a spot is never deleted. No two listed spots are at the same kilometer, so their order is never in doubt.

### The limit
- A report's depth today is the depth that was measured, plus the gauge's rise or minus its fall since then. Of those that count at a spot, the shallowest governs.
- A trip runs from one listed spot to another, in either direction, and includes both.
- Its draft is the depth at its shallowest spot, less the skipper's margin. If the margin takes all the water, it's impassable. Either way, each spot that has that depth is named.
- A barge that's loaded to the draft keeps its whole margin over every report that counts today on its trip. On a voyage that holds on every day that it may pass each spot, if the river is as entered and forecast.
- No draft is given if today's level is missing, or a spot on the trip has no report that counts. A voyage also needs a current forecast for each later day on which it may pass a spot. Every such reason is given, and nothing stands in for a level or a forecast that's missing or has lapsed.
- A screen that hasn't loaded fully shows no depth or draft.
- A draft is never shown without a warning when a report that counts, at any listed spot, was measured today at a level that's 0.10 m or more below the officer's.

### Voyages
- A trip with a pace is a voyage. Its ends change only when its skipper changes them.
- A forecast is current on the day that it was entered or confirmed, and the two days after. It isn't used once it has lapsed, or once its day has come.
- A spot is due on the day of leaving, plus its distance from the trip's start divided by the pace, rounded down. It may be passed on that day or any of the spare days after.
- Its level is the lowest of those days', on the earliest day if they tie. That's the officer's level for today, and the current forecast for a later day.
- Its depth is its depth today, moved by the difference between that level and today's. So the reports that count today govern, however old they'll be by then.

## Other rules that a user would notice
### The river and its people
- "Today" is the day in the river's time zone, which is UTC until an officer sets it. Changing the zone takes back all forecasts, and the levels for the new zone's today and later.
- Lengths are in meters, to the centimeter. A depth is from 0 to 30, a level or a forecast from −20 to 30, and a margin from 0 to 5. A depth today may be below zero, which means that the spot is dry.
- A spot keeps its reports if it's renamed, moved or taken off the list. While it's off the list it limits no trip, and a trip that ends there gets no draft.
- Names may repeat, and a skipper may take an officer's. So the logs show an officer each author's email address, even if that account is disabled, and can be filtered by it.
- Disabling an account doesn't discard its reports, or end the invitations that it sent.
- The sign-in screen tells a newcomer to ask the navigation officer.

### Reports
- The *logs* are the Reports screen, which has the last 30 days, and each spot's screen, which has the last 90.
- A report or a correction is refused if its day is over 30 days ago, or its spot is off the list.
- A skipper can send 100 reports and corrections for any one day measured, including those that no longer count. An officer has no limit.
- If reports tie at a spot, the newest governs. Among those of one day, a corrected report is as new as its correction.
- The forms and the logs point out a report's level if it's 0.10 m or more below the officer's for that day, or over 0.30 m above.
- The form for a report fills in today as the day measured. If that day ends while the form is begun or has no signal, the skipper has to choose the day. If it's reloaded on a later day, what was typed is quoted, and not put back.
- In the logs, an author can correct the spot, day, depth, level and note of a report from the last 30 days. The form starts with those, says if the report is withdrawn or discarded, and keeps what was typed after a refusal. Saving with nothing changed does nothing.
- The logs mark a report as corrected, with the day on which that was last done. Its old figures have their own row, which is marked as replaced and has no buttons. A screen that still shows them can't correct, withdraw, discard or restore them.
- The logs offer to take out a report that counts, and let an officer discard anyone else's withdrawn one. The dialog for dredging lists those too, if they're young enough to count, and leaves unticked any that comes in or is corrected while it's open.
- An officer who takes out her own report withdraws it. A report that's both withdrawn and discarded shows as discarded.

### Levels and forecasts
- An officer can enter, correct or take back a past day's level.
- If saving a level leaves reports that count, measured that day, 0.10 m or more below it, that officer is told how many and at which spots, listed or not. The notice keeps its first words until she dismisses it, leaves the screen or saves that day's level again.
- Forecasts are entered, corrected, confirmed and taken back in one form, where days may be left empty. Saving it renews only the days that were changed or ticked as confirmed.
- If midnight or a new time zone takes a day off that form while it's open, the officer is told of any figure that she had typed or confirmed for it. The rest can be saved, once a first press has pointed out the change.
- The Gauge screen shows the forecasts apart from the readings, each with who entered it, on which day, and whether it has lapsed.

### The Today screen
- The margin starts at 0.30 m. With no pace and no ends chosen, the trip is the whole river, as it's listed at that moment.
- A pace is a whole number of kilometers a day, from 1 to 500. The day of leaving starts as today, and may be up to ten days ahead. The spare days are from 0 to 3, and start at 1. If there's a pace and any of the three is invalid, there's no draft, not even today's, and the answer says what to put right.
- Once there's a pace, even an invalid one, the address keeps both ends and the day of leaving, and clearing the pace leaves them. It takes any end that it lacks from the river, as soon as a spot is listed. The day is a date, so once that has passed the skipper has to choose again.
- A voyage's answer names each limiting spot with its day and level, and has today's draft below, even if the voyage's isn't known. It says that it uses the forecast if any spot may be passed after today, and that it relies on a rise if its draft is deeper than today's, or today is impassable.
- A table has a voyage's spots in the order passed. The answers for all eleven days of leaving are shown together, even while the chosen day is invalid, and pressing one chooses it.
- A skipper can save 12 trips. Each keeps any pace and spare days, but no day of leaving. Its card answers for leaving today, and pressing it chooses today.
- The warning of a falling river is beside the answer, whatever that is, and can't be dismissed. It gives today's lowest reported level, and gives an officer a link to correct hers. There's none while today's level is missing.

### With a poor signal
- Today and the logs are blank until their scripts have come. If those can't be had, the page says that it didn't load fully.
- A screen with no signal goes on working from the depths and forecasts that it last had, until the river's midnight by the device's clock. After that it shows no depth as today's, even by Back, and the forms for a report keep what was typed.
