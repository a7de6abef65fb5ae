# Mat to Medal

Mat to Medal is a web page for the crew that times a running race. Timing mats read each runner's chip
many times, and they also read people who are warming up or wandering back after their finish. You
paste in those reads, and the page works out everyone's splits, time and places. If it isn't sure of a
finish, it holds that one for you to accept or disqualify. It has no server, so the race stays in your
browser.

It's written in Stet, whose pages are experimental, and it has only been tried in Chromium.

    stet run --watch    # serves it at http://127.0.0.1:8080
    stet release        # writes the site to site/dist

## How to time a race

### A small race to try

The page opens on a made-up marathon, which is called the sample. Choose **Time your own race**, and
the **Data** screen opens. Paste this into **Course**. It lists the checkpoints, and the mat at each.

```
checkpoint,km,mat
Start,0,S
Half,5,H
Finish,10,F
```

Paste this into **Waves**. Everyone starts together, and their gun goes at nine.

```
wave,gun
All,9:00:00
```

Paste this into **Runners**. It gives no chips, so each runner's chip has the number of their bib.

```
bib,name,gender,age
1,Ann,F,34
2,Bo,M,41
3,Cat,X,19
```

Paste this into **Reads**.

```
mat,chip,time
F,1,8:45:00
S,1,9:00:08
S,1,9:00:10
H,1,9:20:00
F,1,9:40:10.2
F,1,9:40:11
F,1,9:50:00
S,2,9:00:05
H,2,9:20:30
F,2,9:40:05.9
S,3,9:00:20
F,3,9:39:20
```

The **Results** screen now has these rows.

| Place | Bib | Name | Chip time | Gender | Age group | Wave | Status |
|-|-|-|-|-|-|-|-|
| 1 | 1 | Ann | 40:01 | Women #1 | F 30–39 #1 | All | Official |
| 1 | 2 | Bo | 40:01 | Men #1 | M 40–49 #1 | All | Official |
| | 3 | Cat | | Non-binary | X under 20 | All | Held |

Ann's warm-up at 8:45 and her wander back at 9:50 are ignored. She ran 40:00.2 and Bo ran 40:00.9, and
both times round up to 40:01, so they share first place. Cat is held, and her card on the **Review**
screen says "No read at Half." Press **Accept 39:00** there, and the results become these.

| Place | Bib | Name | Chip time | Gender | Age group | Wave | Status |
|-|-|-|-|-|-|-|-|
| 1 | 3 | Cat | 39:00 | Non-binary #1 | X under 20 #1 | All | Official |
| 2 | 1 | Ann | 40:01 | Women #1 | F 30–39 #1 | All | Official |
| 2 | 2 | Bo | 40:01 | Men #1 | M 40–49 #1 | All | Official |

**Age groups** has the leaders of each group, and **Exceptions** lists the missed checkpoints and
impossible paces. **Steps** shows what each step of the timing did, and has the settings. Click any
runner to open their *drawer*, which has their splits and all that the mats saw of them. There you
can *strike out* anything that you know is wrong. The lists export as CSV, and Data saves the whole race
to a file.

### The sheets

Paste or drop each sheet under Data, with its values separated by commas, tabs or semicolons. A line
that begins with `#` and a space is a comment.

| Sheet | Columns | Notes |
|-|-|-|
| Course | `checkpoint, km, mat` | Give them in running order, and list a mat twice if it's crossed twice. |
| Waves | `wave, gun` | They can be in any order. |
| Runners | `bib, name, gender, age, wave, chip` | No two may share a bib or a chip. Gender and age may be blank, and so may the wave if there's only one. A blank chip is the bib. |
| Reads | `mat, chip, time` | They can be in any order, and go by each mat's own clock. This may be empty if there's a backup time. |
| Chip swaps | `bib, chip, time` | This is optional. A blank time means all day. |
| Mat clocks | `mat, shown, actual` | This is optional. Each line is a *check*, of what a clock showed at a known time. A repeat counts once. |
| Backup times | `bib, time` | This is optional, for finish times from a stopwatch or a video. A repeat counts once. |

A bad line in Course, Waves or Mat clocks stops the results. One elsewhere is left out, with a warning.

**A time** is a time of day on the 24-hour clock, such as `9:05:00` or `13:05:00.25`. It needs two digits
each of minutes and seconds, and takes no date, AM or PM. Decimals after the third are dropped. They may
follow a comma, as in `9:05:00,5`, if the value is in quotes or the line is separated by semicolons or
tabs. `24:30:00` means the same as `0:30:00`.

**A header line** lets the columns be in any order. It may also say `reader` for mat, `tag` for chip,
`sex` for gender, `distance` for km and `time` for gun, and capitals don't matter. No other title is
guessed at. Each sheet names the titles that it doesn't use, unless they're blank, and its lines still
count. If a header in Runners has such a title, and itself lacks gender, age or chip, the results warn
too. They name those titles and columns, and say that they're going by bibs if it lacks the chip.

**A stopwatch that was started at the gun** needs a line in Mat clocks. For a gun at nine, that's
`Backup,0:00:00,9:00:00`. Then enter its times as it showed them, with their hours, and `1,3:31:00` in
Backup times means that bib 1 finished at 12:31:00.

**You can also paste over the sample.** The first change to any of its sheets clears the decisions that
were made on it and restores whatever was struck out, and the page says so if there was any. The
settings and the name stay. From then on the page warns, even if it has no results to show, for as long
as Chip swaps or Mat clocks has a swap or a check just as the sample wrote it, apart from spaces round the
line. The warning names those sheets, and its button removes just those lines.

## The rules

These follow the seven steps on the Steps screen, and use a few words in a special way.

- A *passage* is one burst of a runner's reads on one mat.
- A runner's *route* is the passages that are accepted as their checkpoints. A checkpoint is *missed* if
  it has none, even if its mat has a read that didn't fit or was taken for another lap.
- A *doubt* is a reason to hold a finish for review.
- A pace is *possible* if it's within the limits on Steps, which are 2:30 and 15:00 a kilometer at first.

### 1. Correct the mat clocks

Each read is corrected by the checks of its own mat, and a mat with no checks is trusted. One check
shifts a clock. Between two checks it's taken to drift evenly, and beyond them the nearest one's error
holds. Checks under the name Backup correct the backup times in the same way.

A race's day runs from 6 hours before the first gun to 18 hours after it. The first gun is the one that
the others follow most closely, so 23:50 comes before 00:10.

### 2. Match chips to runners

A read goes to whoever was last given its chip, unless they've been given another since. A backup time
goes by bib, so chips and swaps don't affect it.

### 3. Collapse bursts

A passage ends when its mat is silent for longer than the burst gap, which is 20 seconds at first. A
start is timed by the last read of its passage, and any other checkpoint by the first.

A passage or a backup time that's struck out counts for nothing in the steps below, until you restore it.

### 4. Choose each runner's route

A runner's accepted times always increase along the course, and none is before their wave's gun. Each
comes from its checkpoint's own mat, and no read serves two checkpoints.

The route that uses the most passages wins, so a checkpoint is never given up to hide an impossible
pace. Next come the fewest legs at an impossible pace, and then the fewest skipped checkpoints. Last
come the latest start, the earliest finish and the evenest pace, which together are the least sum of
each leg's time squared over its length.

If that route has no finish, the page looks for one in two more ways.

- **A lone start** becomes the finish if it's the only accepted passage, it's on the finish's mat, and
  its first read is at a possible pace from their gun to the finish. Every other checkpoint is missed.
- **A finisher who walks back** over a mat that had missed them can seem not to have finished. So their
  finish is their earliest unused passage over the finish mat that they reached at a possible pace. That
  pace is from the last accepted checkpoint whose passage had ended before it, or from their gun if
  there's none. The passages that had ended before this finish stay, and the rest are *given up*, so
  their checkpoints are missed.

A runner's splits may have an estimate for a missed checkpoint, but that never supplies a finish.

### 5. Use the backup times

If the mats give a runner no finish, their earliest backup time after their gun is their finish, even if
they have no reads. Later passages are given up, as for a finisher who walks back. A backup time never
replaces a finish that the mats give, so to use it instead, strike out that finish.

A backup time *disagrees* if it's further from the runner's finish than the tolerance, before rounding.
The tolerance is a whole number of seconds from 0 up, and is 5 at first. One that agrees changes nothing.

A runner's drawer lists their backup times. If they're "No finish" or "Not seen", and only then, it also
has a box for adding one.

- If their splits have an estimate for the finish, the drawer says when they were due, cut to the second.
  The box starts from just the hours and minutes of that, as `12:30:`. It starts empty if there's no
  estimate, or if Mat clocks has checks under the name Backup, since a time is typed by that timer's clock.
- Add, or Enter, puts the time at the end of Backup times with their bib, in the columns of the sheet's
  last header and with its last row's separator. No other line changes. It counts just as if you had
  typed it there, even on the sample.
- A time is refused, with a message, if it's blank, can't be read, or isn't after their gun once it's
  corrected. If it lacks two digits of seconds, as `12:31` does, the message asks for them from the video
  or the stopwatch.
- A time that you've struck out is added but stays struck out, and the box says to restore it.
- Closing the drawer drops whatever wasn't added.

### 6. Hold doubtful finishes

A finish with no doubts is official. One with any of these is held until you decide, and its card on
Review and the runner's drawer explain them.

- **A checkpoint was missed.** If it's the start, they're timed from their wave's gun.
- **A leg's pace is impossible.** Exceptions has a row for each doubt of these first two kinds.
- **There may be an earlier finish.** The finish mat saw them earlier in their race, or by their start
  at a time when they could already have run there. On a loop, that start may be their real finish.
  Strike out what came afterwards, and they get their real time.
- **Their start is doubtful,** in one of the three ways below.
- **A passage was given up for this finish.** The card gives the first read after the finish among those
  passages, or failing that, one at the same instant.
- **The finish is a backup time.** It also has every doubt that a mat's finish at that time would have.
- **A backup time disagrees.** Accepting keeps the finish as it is. If the backup time isn't after their
  gun, the card says that it can't be used.

If the start's mat is crossed again, a lap or a finish can be taken for a start, whatever other mats saw.
Here a *lap* is the time that it takes to run to that mat's next checkpoint at the fastest possible pace.

- **A late start** is on the finish's mat, and its first read is a lap or more after their gun.
- **A missed lap** is a start that's as late as that on any mat, when a later checkpoint on its mat is
  missed. The card says that it may have been the mat's next checkpoint, and that striking it out times
  them from the gun. If they have another passage there since their gun, it adds that this may be taken
  for the start instead.
- **An earlier wave** may have been theirs if the start is on the finish's mat, and its first read is a
  lap or more after the last read of another passage there. That read has to be before their own gun,
  but not before the race's first. The card gives its time, or the latest of several, and says to check
  their wave.

The card gives each of these that applies, but they count as one doubt. So a start that was accepted as
doubtful stays accepted if a read with an earlier wave is added afterwards.

An acceptance lapses if the runner's gun, accepted times or doubts change, as they do when the finish
passes between a mat and a backup time. A disqualification stands, whatever the reads do, until you
reopen it. A runner with no finish has nothing to accept.

Two buttons accept finishes together, after a warning. Any other held finish needs its own decision.

- One takes those whose only doubt is one missed checkpoint between the start and the finish. Its mat
  must have no unused passage of theirs that began between their start and finish.
- The other takes those whose only doubt is that the finish is a backup time.

### 7. Round and rank

Places go by chip time, from the runner's start to their finish, rounded up to the second. On Steps you
can choose gun time, or another rounding. Overall, by gender and by age group, a place is one more than
the number of faster official finishers. So equal times after rounding share a place, and the next place
is skipped. Overall winners stay in their age groups.

The results list every runner once, with the official ones first and fastest first, and nobody else has
a place or a time. An official time that came from a backup is marked. The export has the same places
and times, and only measured splits. It ends with Finish source, which is Mat or Backup for an official
time, and is otherwise blank.

## The limits

### A wrong time can be official

- A wander back can stand in for a finish or a lap that the finish mat missed, if the pace is possible.
- The latest start wins. So a second read at the start mat, as the course passes near it, shortens the
  race with no doubt, unless that start is one of the three doubtful kinds.
- A read with an earlier wave only puts a start in doubt on the finish's mat. If the start's mat is only
  a lap mat too, a lap that ends soon after their own gun can be taken for the start, and the button for
  one missed split takes that.
- If the start and finish have separate mats, someone who goes with an earlier wave can be timed by a
  wander back over both, with no doubt.
- A backup time with a mistyped bib can't be told from a real finish. If that bib's runner has no finish
  from the mats, it's offered as theirs, and the button takes it if there's no other doubt. So check the
  bibs against the stopwatch's list or the video.
- The page can't tell seconds that someone copies from the due time from ones that they really saw.

### A runner can be held for nothing, or lose their finish

- A stray read at a possible pace can be held as the finish of someone who has none, so strike it out.
- A real finish before a walk back stays "No finish" if its pace is impossible, or if its passage was
  accepted for another checkpoint on the same mat, unless that's a lone start.
- On laps of one mat, a missed lap can make the finish count as the lap before. They're then "No finish",
  and the drawer has them due a lap too late.
- Someone who really starts late can be held. With the usual paces, that's from 12:30 after their gun on
  a one-mat 5K, and if they then drop out, their start is offered as a finish. Where the start's mat is
  also a marathon's Half, it's from 52:45 if Half misses them.
- Someone who warms up over a one-mat 5K's mat once the first gun has gone, and starts 12:30 or more
  later, is held. Strike out the warm-up, or accept them.
- Someone who goes with an earlier wave on a loop, and finishes too soon after their own gun to have run
  from it, is "No finish" unless they wander back. Nothing says to check their wave.
- Two crossings of one mat within the burst gap are one passage, so keep the gap under the quickest
  turnaround.

### A mistake in the sheets can go unnoticed

- A Date column is named as unused, and every read still counts, so take out another day's test reads.
- A time from over 6 hours before the first gun is taken as the next day's, with no warning. That can
  spoil a clock's drift, or put a swap on the eve of the race after it.
- A swap can take a chip from another runner with no warning. They're left "Not seen", and their time
  goes to whoever was given the chip.
- Only the letters A to Z match in either case in a mat, a chip or a bib. So the mat mål isn't MÅL, and
  the results don't warn that its reads go unused.
- If a real mat is named Backup, its checks correct both its reads and the backup times, so rename it.

### A decision can be lost, or outlast its reason

- An acceptance stands if a read that doesn't fit is added or restored afterwards, though their card then
  names that read.
- A strike names one read, and sets aside whichever passage has it. So lowering the burst gap can bring
  back part of a struck passage, even as an official finish, and raising it can spread a strike to a real
  finish. Set the gap before you strike anything out.
- Decisions go by bib, and don't follow a runner whose bib is changed. On your own race they stay when
  the sheets are replaced, until you start a new race. A race that's opened from a file counts as your
  own, as does the sample while it stands in for saved sheets that can't be read.
- Two tabs can erase each other's changes with no message, so work in one. A backup time can be lost
  while the other tab is still timing a slow race, and a decision if both make one within a second.
- A browser keeps about 5 MB of decisions, which is some 25,000 acceptances on a course of ten
  checkpoints. Beyond that the page says that it couldn't save, and a reload loses them without asking,
  so save the race to a file. If you open such a file and then reload, its sheets are left with the last
  race's name, settings and decisions, and there's no warning.

### A large race can be awkward

- A sheet over 1 MB is previewed, and can be added to or cleared but not edited. So if a wrong file takes
  it over that size, only Clear takes the file out, and it takes the rest too.
- A race of 10,000 runners and 300,000 reads took about a second to time, but many laps freeze the page
  at each edit, reload or backup time. It took 2 seconds for 500 runners on 26 laps, over a second for
  each runner on 105 laps, and about four minutes for 20 runners on the 211 laps of an indoor marathon.

## What is proved, and what is only tested

These are proved for every race, from the sheets as they were read to the rows of the lists.

- **Steps 1 to 3.** A runner gets all of their own reads and backup times and no others, corrected and
  collapsed as those steps say. No two runners share a bib or a read.
- **Step 4.** The route keeps that step's rules, and is the best by its order. If it has no finish, one
  is found just when those rules say.
- **Step 5.** A backup time supplies a finish, or disagrees, just when that step says, and changes nothing
  otherwise. The box refuses a time just when it can't be read or isn't after the gun, and adding one
  changes no line of the sheet as that tab has it. The text that it starts from has nothing of the due
  time's seconds.
- **Step 6.** Every doubt is true, and a finish has all of its doubts, including a doubtful start of any
  kind. It's official just when it isn't disqualified, and either has no doubts or was accepted with the
  times and doubts that it has now. Neither button's rule takes a finish that has any other reason for
  doubt, and a warning comes first. Exceptions has just the rows that the doubts call for.
- **Step 7.** An official time ends at a real read or a backup time, and never at an estimate, though the
  proof can't tell where a backup time came from. The times, places, lists and exported rows are as that
  step says.

Three more proofs are about a runner who ran the whole course.

- If their passages allow every checkpoint at a possible pace from their own gun on, they get such a
  route. Only an earlier finish, a doubtful start or a backup time that disagrees can then hold them.
- Any finish of theirs that's later than such a run has a doubt, though on a loop or on laps a wander back
  may still be the time that's offered. This says nothing of someone whom a mat missed, or who went with
  an earlier wave.
- If they were read just once at each checkpoint on such a run, with none struck out and no two in one
  burst, they're timed by those reads. Only a late start or a backup time that disagrees can hold them.

The proofs say nothing of a step that stops with an error, as on a number too large for 64 bits. The one
about the warning relies on Stet's experimental model of a page. That a recovered finish gave up some
passage is checked on every call.

The rest is only tested.

- Reading the sheets is only tested, so no proof would notice a misread column or a lost line. That
  includes the headers' warnings, which gun is the first, where the day begins, that a repeat counts once,
  and that a time from the box is really added and reads back as it should. Generated races go from text
  to the exported file, and are compared with what their runners really did.
- On generated loops and laps, a time that needs no decision of its own is from the runner's real start,
  whatever the mats miss. On a loop where no mat misses them it's their real time, whichever wave they go
  with and wherever they wander.
- Tests alone cover the estimates, the counts on Steps, the doubts of a runner with no finish, the
  exceptions' other columns and exports, an export's header and quoting, and that the order of the backup
  times doesn't affect an acceptance.
- They alone show that the page hands each step the last one's answer and your settings, that each button
  goes through its own rule and takes in all that it should, and that decisions are recorded. The same
  goes for saving, noticing a saved race that can't be read, and the rules about the sample.
- All that the page draws is only tested, including the box, and a card's wording and the reads, times and
  checkpoints that it names. Page tests read back races that were worked out by hand, and one of them
  pastes the small race from this file.

## The code

In site/src, rules/ has the steps, sheets/ reads the pasted text, sample/ makes up the marathon, desk.stet
has the state and views/ draws it. Begin with rules/tracking.stet, which runs steps 1 to 6. A claim stands
beside the code that it's about, except for those on a whole run, which are in rules/fair_play.stet. The
longer proofs are in rules/proofs/. The page tests share helpers.tests, and the tests of the rules share
rules/stories.tests.

The tables, tabs, dialogs, menu, toasts, file buttons and sheet editor are Stet's own parts. Three parts
were left.

- extra/zoomable isn't needed, since the charts fit any width at one size of text, and a runner's own is
  a click away.
- extra/undo isn't needed, since each decision has its own Reopen or Restore, and the editor has the
  browser's undo.
- widgets/tooltips isn't needed, since the only hints are on a chart's lines, where SVG's own titles do.
