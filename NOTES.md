# Notes

## Open questions about the spec
The first four each allow a harm, so settle them before a release.
- **May anyone join as a skipper?** We allow anyone who confirms an email address. A false report counts until an officer discards it, and at a spot with no other it turns "Not known" into a draft. And about 25 accounts that each sent all the reports they may would make the estimate and the logs too large to serve, until those ran out. To have officers invite everyone instead, see share/joining.stet.
- **May two people have the same name?** We allow it, and a report shows only its author's present name. So a skipper can pass for another, or for "Navigation officer", and an officer can't always tell which account to disable. Names could be made unique, or officers could be shown each author's email address.
- **Should a level that falls during the day count?** We move every report to the officer's level, as the spec says, even one that was measured after that was read. If the officer has 1.20 m, and a skipper later finds 1.50 m at a level of 0.95 m, the spot shows 1.75 m until the officer corrects the level. The alternative is never to show more than was measured today.
- **Should an officer's discard override a withdrawal?** We keep whichever came first. So an officer who discards a report that has just been withdrawn is told that it no longer counts, but its author can restore it, as they can one that they withdrew before a dredging. The alternative is for the officer's discard to take its place.
- **How long is "the last month"?** We take it as 30 days, and not a calendar month. A report counts on the day that it was measured and on the 30 days after that.
- **Does a trip include the spots at its ends?** We say that it does, since that's the safer reading. A trip runs from one listed spot to another, in either direction.
- **What if the margin takes all the water?** The rule alone would give a draft of zero or less. We say that the trip is impassable, and name the spot.
- **Is there only one officer?** The level has to be entered every day, so we let an officer appoint others, who all have the same powers.

## Rules that must always hold
### Who may see and do what
- A visitor sees nothing of the river until they sign in.
- A skipper sees the spots, the levels, the profile and everyone's reports. They report depths, withdraw their own reports and plan trips.
- An officer can do all that a skipper can. Only an officer describes the river, changes the list of spots, enters a level or manages accounts.
- Only an officer can discard another person's report, or restore one that an officer discarded. Only its author can restore a report that they withdrew.
- Nobody reports a depth under someone else's account.
- Only its owner sees or changes a saved trip. Only officers see email addresses.

### The record
- A report is never altered or erased. A discarded one stays on record, with who discarded it.
- Nobody enters a level or a depth for a day that hasn't come yet.
- Every report belongs to a spot, and no two listed spots are at the same kilometer, so their order is never in doubt.

### The limit
- A report's depth today is the depth that was measured, plus the gauge's rise or minus its fall since then.
- The shallowest adjusted report from the last month governs each spot. A discarded report never does.
- A trip's limit is the depth at its shallowest spot, less the skipper's margin.
- A barge that's loaded to the limit keeps its whole margin over every report that counts on its trip.
- No limit is given if today's level is missing, or if a spot on the trip has no report that counts. Yesterday's level never stands in for today's.

## Other rules that a user would notice
- One server is for one river, with one gauge. Renaming the gauge converts no readings.
- "Today" is the day in the river's time zone, which is UTC until an officer sets it. Changing the zone takes back the levels for the new zone's today and later, so today's has to be entered again.
- Lengths are in meters, to the centimeter. A depth is from 0 to 30, a level from −20 to 30 and a margin from 0 to 5, which catches most entries in centimeters. The margin starts at 0.30.
- If spots tie as a trip's shallowest, all are named. If reports tie at a spot, the newest governs.
- A depth today may be below zero, which means that the spot is dry.
- A report that's already over 30 days old is refused, and so is one for a spot that's off the list.
- A skipper can send 100 reports for any one day, counting those that were withdrawn or discarded. An officer has no limit.
- A report is adjusted by the level that its skipper gave. If that's over 0.30 m from the officer's for the day, the form and the log point it out.
- An officer can enter, correct or take back a past day's level. The page asks before saving one that's over 0.50 m from the last.
- An officer has to give a reason for discarding someone else's report, and everyone can read it. If two people discard the same report, the first one's name and reason stand.
- A spot keeps its reports if it's renamed or moved to another kilometer.
- A spot is never deleted. One that's off the list limits no trip, and a trip that ends there gets no draft. Its reports count again if it's put back.
- Disabling an account doesn't discard its reports.
- The log shows the last 30 days, and a spot's screen the last 90.
- A skipper can save 12 trips.
- A screen with no signal goes on working from the depths that it last had, until the river's midnight by the device's clock. After that it shows no depth as today's, even by Back, and the form for a report keeps what was typed.
- The form for a report fills in today as the day measured. If that day ends while the form is begun or has no signal, the skipper has to choose the day. If it's reloaded on a later day, what was typed is quoted, and not put back.
