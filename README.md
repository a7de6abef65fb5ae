# Mat to Medal

A web page that turns a marathon's noisy timing mat reads into passages, splits and rankings, and
holds the doubtful finishes for review. It has no server, and the race stays in your browser. It's
written in Stet, whose pages are experimental, and has only been tried in Chromium.

    stet run --watch    # serves it at http://127.0.0.1:8080
    stet release        # writes the site to site/dist

## Using it

It opens on a made-up marathon. Choose **Time your own race**, and paste or drop these sheets under
**Data**, separated by commas, tabs or semicolons. A line that begins with `#` and a space is a comment.

| Sheet | Columns | |
|-|-|-|
| Course | `checkpoint, km, mat` | In running order. List a mat twice if it's crossed twice. |
| Waves | `wave, gun` | |
| Runners | `bib, name, gender, age, wave, chip` | Gender and age may be blank, and a blank chip is the bib. |
| Reads | `mat, chip, time` | In any order, by each mat's own clock. |
| Chip swaps | `bib, chip, time` | Optional. A blank time means all day. |
| Mat clocks | `mat, shown, actual` | Optional. One check shifts a clock, and two correct its drift. A repeat counts once. |
| Backup times | `bib, time` | Optional. Finish times from a stopwatch or a video. A repeat counts once. |

Under a header line, the columns can be in any order. Each sheet names the titles in its headers that
it doesn't use. If a Runners header has such a title, and also lacks gender, age or chip, the results
warn too. They name those titles and columns, and say that they're going by bibs if it lacks the chip.
No title is guessed at, and no line is left out for this. A column with a blank title isn't mentioned.

**Steps** shows what each step did, and has the settings. **Review** has the held finishes, to accept
or disqualify. **Results** and **Age groups** have the places, and **Exceptions** lists missed
checkpoints and impossible paces. Click any runner for their splits, to strike out a passage or a
backup time, or to add a backup time if they have no finish. The lists export as CSV, and the whole
race saves to a file.

You can also paste over the sample. The first change to any of its sheets clears the decisions and
strikes that were made on it, and the page says so if there were any. The settings and the name stay.

From then on, the results warn for as long as Chip swaps or Mat clocks has a swap or a check just as the
sample wrote it, apart from spaces round the line. They do so even while there are no results to show.
The warning names those sheets, and its button removes just those lines. A line that's been changed in
any other way counts as your own.

## A finisher who walks back

Someone who finishes, and then walks back over a mat that had missed them, can be given a route with
no finish. So there's one more rule for such a route, and for no other.

- Their finish is their earliest unused passage over the finish mat that isn't struck out, and that
  they reached at a possible pace. The pace is from the last accepted checkpoint whose passage had
  ended before it, or from their gun if there's none. With no such passage, nothing changes.
- The checkpoints whose passages had ended before that finish stay. The rest count as missed.
- The finish is held, and its card and the runner's drawer give the first read after it among the
  passages given up, or failing that, one at the same instant. It needs its own decision, so the
  button for those who missed only one split leaves it out.

The limit is that the reads can't always tell a finish from a stray read. A stray one at a possible
pace is held as a finish, so strike it out. A real finish stays "No finish" if its pace is
impossible, or if its passage was accepted for another checkpoint on the same mat, unless that's
a lone start, as below.

## A doubtful start

If the start's mat is crossed again, a lap or a finish can be taken for a start. A finish with a doubtful
start is held, whatever other mats saw. It needs its own decision, and no button takes it. Here a *lap*
is the time that it takes to run to that mat's next checkpoint, at the fastest possible pace.

- A start is doubtful if it's on the finish's mat, and its first read is a lap or more after their gun.
- On any mat, it's doubtful if it's that late and a later checkpoint on its mat is missed. The card says
  that it may have been the mat's next checkpoint, and that striking it out times them from the gun. If
  they have another passage there since their gun, it adds that this may be taken for the start instead.
- On the finish's mat, it's also doubtful if its first read is a lap or more after the last read of an
  earlier passage there. That passage isn't struck out, and its last read is at or after the race's
  first gun. If that read was before their own gun, the card gives its time, or the latest of several,
  and says to check their wave.
- The card gives each of these reasons that applies, but they count as one doubt. So a start that was
  accepted as doubtful stays accepted if a read with an earlier wave is added afterwards.
- If a runner's only accepted passage is a start on the finish's mat, and its first read is at a
  possible pace from their gun to the finish, it's their finish instead. It's held, with the start and
  any other checkpoints missed, and is timed from the gun if accepted.

The limit is that the reads can't tell a doubtful start from a late one. With the usual paces, anyone
who really starts a one-mat 5K 12:30 or more after their gun is held. If they then drop out, their start
is offered as a finish, so strike it out. Where the start's mat is also Half, anyone who really starts
52:45 or more after their gun is held with this doubt if Half misses them.

Nor can they tell it from a start after a warm-up. Someone who warms up over a one-mat 5K's mat once the
first gun has gone, and starts 12:30 or more later, is held. Strike out the warm-up, or accept them.

## Backup times

A backup time goes by bib, so chips, swaps and the finish mat's clock don't affect it. Checks under
the name Backup in Mat clocks correct it, as for a mat. The mats' route is found first, by all of the
rules above.

- If that route has no finish, the runner's earliest backup time after their gun is their finish, even
  with no reads. The checkpoints whose passages had ended before it stay, and the rest count as missed.
- Such a finish is held. It also has every doubt that a mat's finish at that time would have, and if it
  gave up a passage, its card says so as for a finisher who walks back.
- A backup time disagrees if it's further from the runner's finish than the tolerance, before rounding.
  That's set on Steps, in whole seconds from 0 up, and is 5 at first. One that agrees changes nothing.
- One that disagrees holds the finish, even of a clean run. Accepting keeps the finish as it is, so
  to use the backup time, strike out that finish. One that isn't after their gun can never be used, and
  its card says that instead.
- A runner's drawer lists their backup times. One that's struck out counts for nothing.
- An acceptance lapses when the disagreements change, or the finish passes between mat and backup.
- A button accepts together, after a warning, the backup finishes that have no other doubt. The
  one-split button takes nobody with a backup finish or a disagreement.
- The table of results marks an official time that came from a backup. Its export ends with Finish
  source, which is Mat or Backup for an official time, and otherwise blank.

The limit is that a mistyped bib can't be told from a real finish. If that bib's runner has no finish
from the mats, the time is offered as theirs, and the button takes it in if they were read everywhere
else and its pace is possible. So check the bibs against the stopwatch's list or the video.

## Adding a backup time from a drawer

The drawer of a runner who is "No finish" or "Not seen" has a Backup time box, and nobody else's has.

- If their splits have an estimate for the finish, the drawer says when they were due, as a time of day
  cut to the second. The box starts from just its hours and minutes, as `12:30:`. It starts empty if
  there's none, or if Mat clocks has checks under the name Backup, since a time is typed by that timer's
  clock.
- Add, or Enter, puts the time at the end of Backup times with their bib, in the columns of the sheet's
  last header and with its last row's separator. No line that was there changes. It then counts as if
  it had been typed there, so on the sample it's a change to the sheets like any other.
- A time that's blank, can't be read, or isn't after their gun once it's corrected is refused, with a
  message.
- So is one without two digits of seconds, and the message asks for them from the video or the
  stopwatch. They always have to be typed, since an estimate never supplies an official finish.
- A time that they've had struck out is added, but stays struck out, and the box says to restore it.
- Closing the drawer drops whatever wasn't added.

The limit is that the page can't tell seconds that someone copies from the due time from ones that
they really saw.

## The rules, and what's proved

These are proved for every race, from the sheets as they were read to the rows of the lists. Reading
the sheets and saving them are only tested, so no proof would notice a column that was misread or a
line that was lost.

A *passage* is one burst of a runner's reads on one mat, and their *route* is the passages that were
accepted for checkpoints. A *doubt* is a reason to hold a finish. A pace is *possible* if it's within
the limits on Steps, which are 2:30 and 15:00 a kilometer at first.

- **A runner's accepted times always increase along the course,** and none is before their wave's gun.
- **No read serves two checkpoints, or two runners.** An accepted read is from that checkpoint's mat,
  in a passage that wasn't struck out. Only a finish can be a backup time instead. No two runners have
  the same bib.
- **A runner gets all of their reads, and no others.** A read goes to whoever was last given its chip,
  unless they've been given another since. Each is in just one of their passages, which ends only when
  the mat is silent for longer than the burst gap, and is set aside only if it's struck out.
- **A read's time is the pasted one, corrected by its own mat's clock.** The drift is even between two
  checks, and beyond them the nearest one's error holds.
- **An estimate never supplies an official finish.** An official time runs from the last read at the
  start, or the gun, to the first read of the finish's passage or to the backup time that supplied
  it, and is rounded as the settings say. The proof can't tell where a backup time came from, so an
  estimate that's entered as one counts like any other.
- **The route chosen is the best there is,** by the order under "Where the brief was silent". If that
  route has no finish, the rules above for finding one may then change it. If a runner's passages allow
  every checkpoint at a possible pace, they get such a route, and only an earlier finish, a doubtful
  start or a backup time that disagrees can hold them.
- **A wander back after a whole run isn't official without a review.** If a runner's passages allow
  every checkpoint at a possible pace from their own gun on, any later finish has a doubt. On a loop or
  on laps, the wander back may still be the time that's offered to accept. This says nothing of someone
  whom a mat missed, or who went with an earlier wave.
- **A clean run is official.** A runner who was read just once at each checkpoint, from their gun on
  and at a possible pace, is timed by those reads, and is official unless they're disqualified. That
  supposes that none is struck out, and that two on one mat are more than the gap apart. The two
  exceptions are a late start on the finish's mat and a backup time that disagrees, and they can have no
  other doubt.
- **A doubtful start, of any of the three kinds, gives no official time unless someone accepted it** with
  the doubts that it has now. Which gun is the race's first, and the checkpoint or the time that the card
  names, are only tested.
- **Every doubt is true, and a finish has all of its doubts.** "Missed" means only that a checkpoint has
  no accepted time. Its mat may have a read that didn't fit, or that was taken for another lap. The
  exceptions have a row for each missed checkpoint and impossible pace among the doubts, and no others.
- **A doubtful finish is held.** It's official only if someone accepted it, with the same times and
  doubts that it has now. A finish with no doubts is official unless it's disqualified.
- **Only two kinds of finish are accepted together,** and only after a warning. Neither has an
  impossible pace, an earlier finish, a doubtful start or a backup time that disagrees. That each button
  goes through its own rule, and takes in all such runners, is only tested.
  - Someone who missed one split has a start, and a mat's finish that wasn't recovered. The missed
    checkpoint's mat has no unused passage of theirs that began between their start and finish, unless
    it's struck out.
  - Someone with a backup finish was read at every other checkpoint, and gave up no passage.
- **An unused passage over the finish mat, at a possible pace, gives a finish to a runner who has none.**
  It's the earliest that fits the rule for a finisher who walks back, and is official only if someone
  accepted it. A route that was chosen with a finish stays as it is. A lone start becomes a finish just
  when the rule above says, and then every other checkpoint is missed. A real finish can still be lost
  on laps: if the mat misses one lap, the finish may be taken for the lap before.
- **A runner gets the backup times for their bib, and no others,** corrected by the checks under the
  name Backup, in the same way as a read.
- **A backup time never replaces a finish that the mats give,** and changes nothing on that route. If
  none is beyond the tolerance, the doubts are the same too. A runner whose backup times are all struck
  out, or who has none, has just the route and doubts that the mats give.
- **A backup time supplies a finish just when the rule above says,** and it's the earliest after their
  gun that isn't struck out. It's official only if someone accepted it as a backup finish, with the
  doubts that it has now. If it gave up a passage, that's one of them.
- **A finish that a backup time disagrees with is official only if someone accepted it with that
  doubt.** The doubts name each backup time that's beyond the tolerance and isn't struck out, and no other.
- **A time that's typed in a drawer is refused just when it can't be read or isn't after that runner's
  gun,** once it's corrected as a line of the sheet would be. Adding it changes no line of the sheet as
  that tab has it, but can lose a line that another tab is still saving.
- **The text that the box starts from is the same for every due time in a minute,** so it has nothing of
  the estimate's seconds. That the box shows this text is only tested.
- **Equal times after rounding share a rank.** Overall, by gender and by age group, a place is one more
  than the number of faster official finishers, each counted once.
- **The lists have those places and times.** The results have every runner once, the official ones
  first and fastest first, and nobody else has a place or a time. A gender or age group has just its
  own finishers. An exported row has the same places and time, and only measured splits. Its source is
  Backup just when an official finish is a backup time, Mat for any other, and blank if there's none.

The proofs say nothing of a step that stops with an error, as on a number too large for 64 bits. The
one about the warning before finishes are accepted together relies on Stet's experimental model of a page.

These are only tested.

- Reading the sheets into a race, where its day begins, and an export's header and quoting. Generated
  races go from text to the exported file, and are compared with what their runners really did.
- That a column either counts or has its title named as unused, on generated headers for every sheet,
  and when the results warn of one.
- That the page hands each step the last one's answer and the crew's settings, and records decisions.
- The estimates, the counts on Steps, the exceptions' other columns and their exports, and what a held
  finish would change if it were accepted.
- That whatever the mats miss of a run, a time that's official with no decision, or that a button takes,
  is from the runner's real start. Generated races have loops and laps.
- That on a loop where no mat misses them, such a time is the runner's real one, whichever wave they go
  with and wherever they wander afterwards.
- That a card names a read from mid-race that didn't fit, and that the read it names after a recovered
  or supplied finish is the first. That a recovered finish gave up some passage is checked on every call.
- That a repeated backup line counts once, that the lines' order doesn't affect an acceptance, and what
  a drawer says of each backup time.
- That a time from a drawer is really added, reads back as that runner's alone, counts as the same line
  typed into the sheet would, and leaves the other lines meaning what they did. Generated sheets mix
  headers, separators and line endings, and have bibs that need quotes.
- Who has the Backup time box, the due time, and that the box is refused until someone types the seconds.
  Generated edits press other keys anywhere in it.
- That a runner with no finish is given every doubt that applies.
- That the sample's decisions are cleared by a change to its sheets, and that yours never are.
- That each of the sample's swaps and checks is warned of, and that the button changes no other line.
- Saving, noticing a saved race that can't be read, and all that the page draws, including the wording
  of a doubt. Page tests read back the lists, figures and charts of races that were worked out by hand.

## Where the brief was silent

- The runners come from a sheet of their own, since age groups need ages.
- A start is timed by the last read of its burst, and any other checkpoint by the first.
- The route that uses the most passages wins, so a checkpoint is never given up to hide an impossible
  pace. Then come the fewest impossible legs, the fewest skipped checkpoints, and the latest start,
  earliest finish and evenest pace, which together are the least sum of each leg's time squared over
  its length. Only a finisher who walks back, or a backup finish, gives any up after that.
- A finish is also held if the finish mat saw the runner earlier in their race, or by their start at a
  time when they could already have run there. On a loop, that start may be their real finish. Strike
  out what came afterwards, and they get their real time.
- A runner with no start read is held, and timed from their wave's gun if accepted.
- A runner with no finish read has nothing to accept, until they're given a backup time.
- A race that has a backup time is timed even if its Reads sheet is empty.
- If a real mat is named Backup, its checks correct both its reads and the backup times, so rename it.
- A disqualification stands, whatever the reads do, until it's reopened.
- Places go by chip time, rounded up to the second, unless you choose otherwise. After a tie the next
  place is skipped. Overall winners stay in their age groups.
- A bad line in the course, waves or clocks stops the results. One elsewhere is left out, with a warning.
- Times have no dates. A race's day runs from 6 hours before the first gun to 18 hours after. The
  waves can be in any order, and the first is the one that the others follow most closely.
- A sheet over 1 MB is previewed, and can be added to or cleared but not edited. A race of 10,000
  runners and 300,000 reads took about a second to time. Laps cost far more: 500 runners on 26 laps
  took 2 seconds, and 105 laps took over a second for each runner.

## What the page can miss

These limits are in timing a runner. Those on doubtful starts, stray reads and mistyped bibs are above.

- A wander back can stand in for a finish or a lap that the finish mat missed, if the pace is
  possible. That's official.
- On laps of one mat, a missed lap can make the finish count as the lap before. They're then "No finish",
  and the drawer has them due a lap too late.
- The latest start wins. So a second read at the start mat, as the course passes near it, shortens the
  race with no doubt, unless the start is doubtful by the rules above.
- A read with an earlier wave only puts a start in doubt on the finish's mat. Elsewhere, a lap that ends
  soon after their own gun can be taken for the start, and the one-split button takes that. So can a
  wander back over the start, and with one over the finish, that can be official.
- Someone who goes with an earlier wave on a loop, and finishes too soon after their own gun to have run
  from it, is "No finish" unless they wander back. Nothing says to check their wave.
- Two crossings of one mat within the burst gap are one passage, so keep the gap under the quickest
  turnaround.

These are in reading the sheets.

- A Date column is named as unused, and every read still counts, so take out another day's test reads.
- A time from over 6 hours before the first gun is taken as the next day's, with no warning. That can
  spoil a clock's drift, or put a swap on the eve of the race after it.
- A swap can take a chip from another runner with no warning, and leave them "Not seen".
- Only the letters A to Z match in either case in a mat, a chip or a bib. So the mat mål isn't MÅL, and
  the results don't warn that its reads go unused.
- A wrong file that takes a sheet over 1 MB can only be taken out by Clear, which takes the rest too.

These are in keeping decisions.

- An acceptance goes by a runner's accepted times and doubts. So it stands if a read that doesn't fit
  is added or restored afterwards, though their card then names that read.
- A strike names one read, and sets aside whichever passage has it. So lowering the burst gap can bring
  back part of a struck passage, even as an official finish, and raising it can spread a strike to a real
  finish. Set the gap before you strike anything out.
- Decisions go by bib. On your own race they stay when the sheets are replaced, until you start a new
  race, and they don't follow a runner whose bib is changed. A race that's opened from a file counts as
  your own, as does the sample while it stands in for saved sheets that can't be read.
- Two tabs can erase each other's changes with no message, so work in one. A backup time can be lost
  while the other tab is still timing a slow race, and a decision if both make one within a second.
- A browser keeps about 5 MB of decisions, which is some 25,000 acceptances on a course of ten
  checkpoints. Beyond that the page says that it couldn't save, and a reload loses them without asking,
  so save the race to a file. If you open such a file and then reload, its sheets are left with the last
  race's name, settings and decisions, and there's no warning.

Many laps freeze the page at each edit, reload or backup time. Twenty runners on the 211 laps of an
indoor marathon took about four minutes each time.

## The code

In site/src, rules/ is the pipeline, sheets/ reads the pasted text, sample/ makes up the marathon,
desk.stet has the state and views/ draws it. A claim stands beside the code that it's about, except
for those on a whole run, in rules/fair_play.stet. The longer proofs are in rules/proofs/.

The tables, tabs, dialogs, menu, toasts, file buttons and sheet editor are Stet's own parts. These
were left:

- extra/zoomable, since the charts fit any width at one size of text, and a runner's own is a click away.
- extra/undo, since each decision has its own Reopen or Restore, and the editor has the browser's undo.
- widgets/tooltips, since the only hints are on a chart's lines, where SVG's own titles do.
