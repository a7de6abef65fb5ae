# Reviews

## 2027-01-09, at b4e5941

I drove the built page in Chromium. Some 12,000 generated runners, on six courses with loops, laps,
swaps, bad clocks, midnight and backup times, got the same statuses, times, splits and places in the
export as from a model written for this review. No proved rule failed. Nothing went wrong with double
clicks, bad settings, undo in a sheet, a killed browser, full storage while adding a backup time, or
timing 50,000 runners from 2,000,000 reads.

Unless a case says otherwise, the settings are the defaults and the gun is at 9:00:00.

### Bugs, worst first

**1. A Runners column whose title isn't known is dropped with no warning, so runners get each other's
times.** The course is `Start,0,S` and `Finish,5,F`. Chips 101 and 102 are both read at S 9:00:00, and
at F 9:25:00 and 9:20:00 in turn. Runners is:

    Bib,Name,Gender,Age,Wave,Chip ID
    101,Ann,F,30,All,102
    102,Bea,F,31,All,101

- Right: Ann wins in 20:00, as she does with the title `Chip` or with no header. Or else the page says
  that it found no chip column and is going by bibs. Her chip isn't blank, so it isn't her bib.
- Seen: Bea is first and official in 20:00, and Ann second in 25:00. Neither Results nor the sheet has
  a warning. The titles `M/F` and `Age on day` likewise lose every gender and age group in silence.

**2. The sample's made-up swaps and clock checks pass into a race that's pasted over it.** Open the
sample, and paste over its four needed sheets, as README.md allows. Use bibs 1 to 300, each read at
START 9:01:00, HALF 10:45:00 and FINISH 12:31:00. The page objects to the checks of BRIDGE and PIER, so
delete those two lines.

- Right: 300 official times of 3:30:00, or a warning that some of the sample is still in use. The crew
  gave no swaps and no checks.
- Seen: 298 official times of 3:29:58, by the sample's checks of FINISH. Bibs 124 and 242 have no result,
  by the sample's swaps, even once Mat clocks is cleared. Bib 242 isn't on Review or Exceptions either.
  Results has no warning, and no longer says that anything is made up.

**3. Adding a backup time in one tab can erase one that was added in another.** Open two tabs on a race
that's slow to time: 105 laps of one mat with 30 clean runs, and Ann and Bea not seen. Add 12:31:00 in
Ann's drawer. Ten seconds later, while that tab is still busy, add 12:32:00 in Bea's in the other tab.

- Right: the sheet has both lines, or the page says that one wasn't kept. Adding one changes no line
  that was there.
- Seen: Ann is shown as held, and then goes back to "Not seen" with no message. After a reload the sheet
  has only Bea's line. With 50,000 runners on a plain course, it happened with presses 2.5 seconds
  apart. It didn't with 10,000, half a second apart.

**4. Opening a saved race that has too many decisions leaves it with the last race's.** Take 30,000
runners on ten checkpoints, where one mat read nobody, and accept them together. The page can't keep
that, so save the race to a file, as README.md advises. In a browser that has another race, Harbor 10K,
with its bib 1 disqualified, open that file, choose Replace it, and reload.

- Right: one race or the other. The warning said that Harbor 10K's decisions would be gone.
- Seen: the page says once that it couldn't save. After the reload it has the marathon's sheets under
  the name Harbor 10K, with the marathon's bib 1 disqualified, and no warning.

**5. A marathon on an indoor track freezes the page for minutes at each edit.** The course is 211 even
laps of one mat, to 42.195 km. Twenty runners are each read once a lap at a steady pace, which is 4,240
reads.

- Right: seconds, since 300,000 reads on a plain course take about one.
- Seen: 246 seconds to open the race, and 217 more to correct one runner's name. Thirty runners on 105
  laps took 19 seconds to open, and as long again for a reload or one backup time. README.md says that
  laps are slow, but not that it comes to this.

### Gaps that README.md names, for the owner to decide

I tried each of these, and each could hurt a runner. Ann's course is S, H (21.1 km), K (40 km) and F,
and she's read at S 9:01:00, H 10:45:00 and K 12:20:00, unless it says otherwise.

- **A wander back can be official.** F misses her at 12:31, and reads her at 12:50:00. She's official in
  3:49:00, with no doubt, though the page would have had her due at 12:30:55.
- **One missed lap costs a finish.** On four laps of one mat she's read at 9:00:10, 9:50:00, 11:30:00
  and her finish at 12:20:00. She's "No finish", and the drawer says "No read at the finish" and "Due at
  about 13:26:34", which sends the crew to the wrong hour of the video. If she also wanders back at
  12:50:00, she's official in 3:49:50, half an hour slow.
- **Any key makes the estimate count as typed.** A space after the due time, Enter, and then the button
  for backup finishes made her official in the estimated 3:29:55. SPEC.md rules that out, and the time
  needn't be retyped as README.md suggests.
- **A mistyped bib can win.** She drops out after K, and Bea's backup time is typed under her bib. The
  button for backup finishes makes her joint first, though Bea's mat finish is at that very instant.
- **A time from over 6 hours before the gun is taken as the next day's, with no warning.** With a gun at
  19:00:00, checks of F that are right at 12:00:00 and 30 seconds fast at 23:00:00 turn a 5K of 20:00
  into an official 19:50. A chip swap at 18:00:00 on the eve of a morning race leaves a runner "Not seen".
- **Decisions stay with the bib.** Disqualify Ann, and then correct her bib from 1 to 7 and give 1 to
  Zoe. Ann is official, and Zoe is disqualified.
- **An acceptance outlasts a read that doesn't fit.** She's accepted with K missed, and a read at K
  10:00:00 is added. She stays official, and isn't held again.
- **Too many decisions are lost at a reload.** In bug 4's race, all 30,000 acceptances went, and the
  browser didn't ask before leaving. One dead mat in a large marathon is enough.
- **Only A to Z match in either case.** With the mat MÅL in the course and mål in the reads, a 5K's
  finisher is "No finish", and Results has no warning.

These gaps behaved as README.md says, and each was held for review: a stray read as a finish, a late
start on a one-mat 5K, and two crossings within the burst gap.

## 2027-01-09, a second review, at 911330f

The code is as it was, so the bugs above still stand. I drove the built page in Chromium. That review
compared the page with README.md's rules, so I compared it with what runners really did: 21,000 of them
on 14 courses, with missed mats, warm-ups, wanders, dropouts and wrong waves. That found bug 1. Its only
other wrong official times were wanders back after a missed finish, which is a gap above.

Nothing went wrong with byte order marks, names that look like formulas or HTML, a paste that has a
picture with it as a spreadsheet's does, sorting and filtering, a cut-off race file, saving and opening
a 21 MB race, a frozen tab, the Back button, or reloading just after a change. The slowest of 30,000
swaps, 2,000 waves, a 4 MB paste and 60 chips left by a mat all day took 13 seconds.

Unless a case says otherwise, the settings are the defaults and the gun is at 9:00:00.

### Bugs, worst first

**1. Where the start mat is also a lap mat, a missed start halves a runner's time, and the one-split
button makes it official.** The course is `Start,0,S`, `Half,21.1,S` and `Finish,42.195,F`. S misses
Ann's start, and she's read at S 11:15:00 and F 13:30:00. Bea is read at S 9:00:10 and F 12:30:00. On
Review, press "Accept the 2 that missed only one split".

- Right: Ann is held in 4:30:00 with her start missed, or her card says that her start is in doubt and
  the button leaves her out. The read came 2:15:00 after her gun, just when she was due at Half.
- Seen: her card says only "No read at Half" and offers 2:15:00, and the button makes her the winner.
  The same happens with no read missed, if she's entered in a 9:20:00 wave and starts at 9:00:10. Other
  generated runners gained 7 minutes from an opening loop, and 43 on four laps. README.md says that a
  late start on such a mat changes nothing, but not that it comes to this.

**2. Someone who goes with an earlier wave can win by their wander back, with no review.** The course is
`Start,0,L` and `Finish,5,L`, and the waves are A at 9:00:00 and B at 9:10:00. Ann is entered in B but
goes with A. L reads her start at 9:00:10, her finish at 9:22:00 and a wander back at 9:37:00. Bea, in A,
is read at 9:00:05 and 9:18:00.

- Right: Ann is held, as she is with the same reads if she's entered in A. She ran 21:50, no mat missed
  her, and README.md says that a wander back after a whole run isn't official without a review.
- Seen: Ann is first and official in 15:00, from her finish to her wander back, ahead of Bea's 17:55.
  Review says "Nothing to review". Without the wander back she's "No finish", and neither Review nor
  her drawer says to check her wave.

**3. Changing the burst gap undoes part of a strike, or spreads it to a real finish.** The course is
`Start,0,S` and `Finish,5,F`. Ann is read at S 9:00:10, and by mistake at F 9:15:00 and 9:15:15, which
are one passage. Strike it out, so that she's "No finish". Then set the gap on Steps to 10 seconds.

- Right: she's still "No finish", or is held. The crew struck out both of those reads.
- Seen: she's first and official in 15:05, by the second of them, with nothing to review.
- The other way round, she's read at F 9:20:00 and 9:20:40. Strike out the second, and she's official in
  19:50. Set the gap to 60, and she's "No finish", and on neither Review nor Exceptions.

### Gaps and choices, for the owner to decide

I tried each of these. README.md gives the rule behind all but the last.

- **A second read at the start mat shortens a race, with no doubt.** Ann is read at S 9:01:00, at S
  again at 9:30:00 as the course passes near it, at H (21.1 km) 10:45:00 and at F 12:31:00. The latest
  start wins, so she's official in 3:01:00, and not 3:30:00.
- **A Date column is ignored with no warning.** Under `Mat,Chip,Date,Time`, a test read at S at 9:06:00
  the day before turns a 5K from 9:00:10 to 9:25:00 into an official 19:00.
- **A swap can take a chip from another runner with no warning.** With the mistyped swap `1,2,`, bib 1
  is official in bib 2's time. Bib 2 is "Not seen", and isn't on Review. The Runners sheet refuses the
  same clash.
- **One wrong file can lock a sheet.** Add a 1.3 MB file of reads to Backup times by mistake. The sheet
  can no longer be edited, and the only way to take the file out is Clear, which takes the typed times too.
- **Decisions that are made at once in two tabs can erase each other.** With 40,000 runners, I struck
  out a passage in one tab and disqualified someone in another, up to 0.6 seconds later. One of the two
  was shown and then lost, with no message, in 7 of 8 tries. A second apart, both were always kept, so
  one person is unlikely to meet this.
