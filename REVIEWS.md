# Reviews

## 2027-01-09, of ce5d1de
I read the server and the page, and tried them in scenes and as built, in Chromium. One bug was found.

What I tried, and found sound:
- **Corrections:** the edges of each field, decimal commas in English and German, a stranger, an officer and a visitor, a lost reply, a minute's outage, a reload, Back, a session that ends, and a discard from an old dialog.
- **Other forms:** typing that's left in a report, a trip or the forecasts, and then another spot, address or day.
- **Accounts:** inviting or deleting someone who has joined, and two officers demoting each other at once.
- **Size:** 200 spots with 80,000 reports, where each screen came within two seconds, and a restart after that. One dredging of 10,000 reports took 14 seconds.
- **Screens:** 360, 800 and 1,280 pixels wide.

I didn't manage to try a device whose clock is wrong.

### Bug: a voyage turns into another one, with a deeper draft, if the river's first spot changes
It happens when the skipper leaves From and To as the Today screen offers them. In both cases it's March 1, the level is 1.20 m, every report was measured that day at 1.20 m, and the margin is 0.30 m.

**A spot is listed before the voyage's start.**
1. Alder Bar is at km 70 with 2.00 m, and Birch Ford at km 130 with 2.10 m. The forecasts are 0.80 m for March 2, and 1.20 m for March 3 and 4.
2. Ann opens Today, which offers Alder Bar to Birch Ford. She enters a pace of 60 and no spare days, leaving on March 2. She gets 1.30 m, set by Alder Bar on March 2, and keeps the address, `/?pace=60&leaving=2027-03-02&spare=0`.
3. An officer lists Ash Sill at km 10, and 3.00 m is reported there.

The right answer is still 1.30 m, since nothing on her voyage has changed, and README.md says that the address keeps a voyage. Her open screen and her kept address both give **1.70 m**, for a voyage from Ash Sill that passes Alder Bar on March 3. There's no notice. She'll be at Alder Bar on March 2, in 1.60 m of water, so a barge that's loaded to 1.70 m runs aground.

**The voyage's start is taken off the list.**
1. Alder Bar, Birch Ford and Cedar Reach are at km 10, 70 and 150, with 2.00 m, 2.10 m and 2.20 m. The forecasts are 1.10 m for March 2 and 0.90 m for March 3.
2. Ann opens Today, which offers Alder Bar to Cedar Reach. She enters a pace of 60 and no spare days, and gets 1.60 m, set by Cedar Reach on March 3.
3. An officer takes Alder Bar off the list.

The right answer is no draft, since NOTES.md says that a trip which ends at a spot that's off the list gets none. That's what she gets if she has first turned the same trip around and back. Instead her screen and her address give **1.80 m**, for a voyage from Birch Ford, with no notice. She'll reach Cedar Reach on March 3, in 1.90 m of water, with 0.10 m of her margin left. With one spare day, "Not known" becomes 1.60 m in the same way.

### For the owner to decide
Each of these was seen, and follows the rules as they're written.
- **Should a discard follow a report to another spot?** Ann's 1.08 m was measured at Birch Ford, but she sent it for Alder Bar, where it's discarded after dredging. She corrects the spot, and is told that it stays discarded. Birch Ford keeps 2.10 m and the trip gets 1.80 m, until an officer restores the report or she sends a new one. This is the open question in NOTES.md.
- **Should a report that's typed in again count again?** Ann sends one, the reply is lost, and she reloads. The page says that her text may not have been saved, and quotes it. She enters it again, and both count. The depth is the same, but correcting or withdrawing one leaves the other. NOTES.md says that one measurement never counts twice, however often a save is sent again, which holds only for the page's own retries.
- **Should correcting a day's level flag the reports that copied it?** The form offers the officer's level with one press. If that's 1.20 m and is later corrected to 1.45 m, reports at 1.20 m give 0.25 m too much water for a month. The warning of a fall ends at midnight, and the logs only point out a difference of over 0.30 m. Next day a trip got 2.05 m in place of 1.80 m, with no warning.
- **Should a skipper who's at 100 for a day be able to make a report shallower?** Ann's correction from 1.08 m to 0.80 m is refused, and the spot keeps 1.08 m.
- **Should anything limit the total of reports?** After 80,000 in one month with the longest notes, and 10,000 short ones, the estimate, the log and the spot's screen all failed. README.md warns of this.

### Cosmetic
- One note with a 280-letter word pushes the log's Status column and buttons out of view on a desk, for everyone. The table can be scrolled to them.
- At 800 pixels, an officer's header is wider than the window, and Sign out is out of view.
