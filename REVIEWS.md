# Reviews

The four bugs in the two reviews of 2027-01-09 have been fixed. Of their questions, the one about reports that copied a level led to a new rule, and the owner has settled the rest as the app behaved. NOTES.md has today's rules.

## 2027-01-09, of ce5d1de
I read the server and the page, and tried them in scenes and as built, in Chromium. One bug was found.

What I tried, and found sound:
- **Corrections:** the edges of each field, decimal commas in English and German, a stranger, an officer and a visitor, a lost reply, a minute's outage, a reload, Back, a session that ends, and a discard from an old dialog.
- **Other forms:** typing that's left in a report, a trip or the forecasts, and then another spot, address or day.
- **Accounts:** inviting or deleting someone who has joined, and two officers demoting each other at once.
- **Size:** 200 spots with 80,000 reports, where each screen came within two seconds, and a restart after that. One dredging of 10,000 reports took 14 seconds.
- **Screens:** 360, 800 and 1,280 pixels wide.

I didn't manage to try a device whose clock is wrong.

### Bug: a voyage turns into another one, with a deeper draft, if the river's first spot changes
It happens when the skipper leaves From and To as the Today screen offers them. In both cases it's March 1, the level is 1.20 m, every report was measured that day at 1.20 m, and the margin is 0.30 m.

**A spot is listed before the voyage's start.**
1. Alder Bar is at km 70 with 2.00 m, and Birch Ford at km 130 with 2.10 m. The forecasts are 0.80 m for March 2, and 1.20 m for March 3 and 4.
2. Ann opens Today, which offers Alder Bar to Birch Ford. She enters a pace of 60 and no spare days, leaving on March 2. She gets 1.30 m, set by Alder Bar on March 2, and keeps the address, `/?pace=60&leaving=2027-03-02&spare=0`.
3. An officer lists Ash Sill at km 10, and 3.00 m is reported there.

The right answer is still 1.30 m, since nothing on her voyage has changed, and README.md says that the address keeps a voyage. Her open screen and her kept address both give **1.70 m**, for a voyage from Ash Sill that passes Alder Bar on March 3. There's no notice. She'll be at Alder Bar on March 2, in 1.60 m of water, so a barge that's loaded to 1.70 m runs aground.

**The voyage's start is taken off the list.**
1. Alder Bar, Birch Ford and Cedar Reach are at km 10, 70 and 150, with 2.00 m, 2.10 m and 2.20 m. The forecasts are 1.10 m for March 2 and 0.90 m for March 3.
2. Ann opens Today, which offers Alder Bar to Cedar Reach. She enters a pace of 60 and no spare days, and gets 1.60 m, set by Cedar Reach on March 3.
3. An officer takes Alder Bar off the list.

The right answer is no draft, since NOTES.md says that a trip which ends at a spot that's off the list gets none. That's what she gets if she has first turned the same trip around and back. Instead her screen and her address give **1.80 m**, for a voyage from Birch Ford, with no notice. She'll reach Cedar Reach on March 3, in 1.90 m of water, with 0.10 m of her margin left. With one spare day, "Not known" becomes 1.60 m in the same way.

### For the owner to decide
Each of these was seen, and follows the rules as they're written.
- **Should a discard follow a report to another spot?** Ann's 1.08 m was measured at Birch Ford, but she sent it for Alder Bar, where it's discarded after dredging. She corrects the spot, and is told that it stays discarded. Birch Ford keeps 2.10 m and the trip gets 1.80 m, until an officer restores the report or she sends a new one. This is the open question in NOTES.md.
- **Should a report that's typed in again count again?** Ann sends one, the reply is lost, and she reloads. The page says that her text may not have been saved, and quotes it. She enters it again, and both count. The depth is the same, but correcting or withdrawing one leaves the other. NOTES.md says that one measurement never counts twice, however often a save is sent again, which holds only for the page's own retries.
- **Should correcting a day's level flag the reports that copied it?** The form offers the officer's level with one press. If that's 1.20 m and is later corrected to 1.45 m, reports at 1.20 m give 0.25 m too much water for a month. The warning of a fall ends at midnight, and the logs only point out a difference of over 0.30 m. Next day a trip got 2.05 m in place of 1.80 m, with no warning.
- **Should a skipper who's at 100 for a day be able to make a report shallower?** Ann's correction from 1.08 m to 0.80 m is refused, and the spot keeps 1.08 m.
- **Should anything limit the total of reports?** After 80,000 in one month with the longest notes, and 10,000 short ones, the estimate, the log and the spot's screen all failed. README.md warns of this.

### Cosmetic
- One note with a 280-letter word pushes the log's Status column and buttons out of view on a desk, for everyone. The table can be scrolled to them.
- At 800 pixels, an officer's header is wider than the window, and Sign out is out of view.

## 2027-01-09, of 2a5709e
This is a second review of the same code, and looks where the first didn't. The bug above is still open. I found three more, each of which takes an uncommon situation, and is less serious than that one.

What I tried in scenes and as built, in Chromium, and found sound:
- **The Today screen:** about 300 random choices of ends, margin, pace, days and saved trips. After every third came a reload, Back or the kept address, which always gave the same answer. Also addresses with absurd values.
- **A real midnight,** on screens that had a signal, had none, or were frozen through it. A device whose clock is 26 hours fast shows no depths, and says to check the clock.
- **The officer's forms:** another officer's change, a new time zone or midnight while a level or a forecast is being entered, and a spot that's added while another is being edited. Kilometers typed in five languages.
- **Upgrades:** data from three earlier releases kept its depths, withdrawals, discards, trips, sessions and invitations, and its reports could be corrected.
- **The saved data:** killing the server among six writers lost none of 1,706 reports that it had accepted. It refuses a journal that's cut short, and a second server on the same folder.
- **Invitations:** repeated, expired, deleted and disabled ones, and a mail relay that's down over a restart, hangs or refuses one address. ADMIN_EMAIL doesn't promote an existing account.
- **Many screens:** with 10,000 reports and 50 people's logs open, a new report reached a Today screen in under half a second.
- **The log's** sorting and search, and markup in a note.

I didn't try a backup, the Dockerfile, or any browser but Chromium.

### Bug: a screen that loses its signal as it loads keeps yesterday's draft as today's
1. The level is 1.20 m, and the river's shallowest spot has 1.50 m.
2. Ann opens Today in a browser that hasn't got the page's scripts yet, as on a first visit. The page itself arrives, and her signal goes before the scripts do. I blocked them in Chromium, and then took it offline.
3. The river's midnight passes, and her device's clock is right.

The right answer is no depths, since NOTES.md says that after midnight a screen with no signal shows no depth as today's. A screen that had loaded fully dropped them. Hers still says "Deepest draft today **1.20 m**", and has the profile. The only signs are yesterday's date under the river's name, the dimmed controls, and "This page did not load fully" at the foot, which was there before midnight too.

That screen also lets her type a margin, and ignores it. With 0.80 in the field the draft stays at 1.20 m, "less your margin of 0.30 m", where it should be 0.70 m. It's put right once the signal is back. This needs the server to have drawn the screen, which it did for American English and German, and not for British English.

### Bug: after 30 days with no level, a slip in the next one isn't questioned
1. The level on March 1 is 1.20 m, and none is entered for the rest of March, as when a river is closed.
2. Alder Bar is reported at 2.00 m, measured on March 31 at a level of 1.20 m.
3. On April 1 the officer types 2.10 for 1.20, and presses Save level.

The page should ask first, since NOTES.md says that it does for a level that's over 0.50 m from the last. On March 31 it does ask. On April 1 it saves at once, and a trip at Alder Bar with a margin of 0.30 m gets **2.60 m** in place of 1.70 m, with no warning. A level of 12.0 is saved in the same way.

### Bug: after "Keep mine" at midnight, the forecasts can't be saved
1. At 23:58 on March 1, an officer opens the form for forecasts, and types 0.70 for March 2 and 0.50 for March 3. Ticking Confirm for March 2 has the same effect as typing there.
2. After midnight she presses Save forecasts. The form says that "0.70" was removed while she was editing, and offers Keep mine and Use theirs.
3. She presses Keep mine.

March 2 can no longer have a forecast, but she should still be able to save March 3, as she can after Use theirs. Instead every save is refused with "Forecasts are for the ten days from tomorrow", even once she has cleared March 2, and Use theirs isn't offered again. The only way out is to close the form, which loses all that she typed. Until she has typed it again, voyages go by the old forecasts.

### For the owner to decide
Each of these was seen, and follows the rules as they're written.
- **Should a large jump in a forecast be questioned, as a level's is?** With 1.10 m for March 2 and 0.80 m for March 4, an officer types 9.0 in place of 0.90 for March 3, and it's saved at once. A voyage goes from 1.60 m to 1.70 m. That's no deeper than today's draft, so it isn't said to rely on a rise.
- **Should a screen with no signal trust a clock that's slow?** On a device that's 12 hours behind, "Deepest draft today" still had yesterday's 1.20 m after the river's midnight. It only said that the page couldn't be brought up to date.
- **Should moving to another gauge stop the old reports from counting?** An officer renames the gauge and enters the new one's level, which reads 0.40 m higher for the same water. A trip goes from 1.70 m to 2.10 m, and skippers get no warning. The River screen does tell the officer to discard those reports, but that's done a spot at a time.
- **Should disabling an officer end the invitations that they sent?** One that was sent just before still works, and makes its holder an officer. It's on the People screen, which doesn't say who sent it.
- **Should skippers be able to tell an officer's report?** Ann renames herself "Navigation officer", and other skippers see her reports under that name, with nothing to tell them from the real officer's.
