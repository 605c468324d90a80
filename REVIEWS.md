# Reviews

## 2027-01-09, at e18a6e1

All of it was tried on the page, in Chromium. In the sheets below, a slash stands for a line break,
and the gap is 10 seconds.

**Tried.** Sixty generated races agreed with a separate model on every Place, time behind and tally,
and on the first checkpoint's packs. They had ties, gaps of the limit and a millisecond over, and
times near 1,000 hours. I also tried about 35 odd sheets (titles, separators, quotes, a byte order
mark, zeros, laps and gaps), sorting the table, two tabs, full storage, a new race during a replay,
random steps, the editor in small windows, 60 checkpoints, and 12,000 riders. Captions and flags were
tried on a few cases by hand. I saved posters, but didn't look at them.

### Bugs

**1. A disqualified rider wins if the DSQ comes with a reason.**

- Input: `Rider,Mill,Finish,Remarks` / `Ann,20:00,40:00,DSQ (drafting)` / `Bea,20:00,40:30,` /
  `Cy,20:00,,DNF - crash`.
- Right: the Places are Bea 1, Ann DSQ and Cy DNF, and the tally is "1 finished, 1 DNF, 1 DSQ", as
  they are with the bare words. README.md says that Remarks is a column of statuses, and that a
  finisher with such a word there gets no place. If the page won't read these cells, it should at
  least say so.
- Seen: Ann 1, Bea 2 and Cy "missing". The headline has "Ann led at Finish, alone by 0:30", and the
  tally is "2 finished, 1 missing". The only note is "Not used as checkpoints: Remarks", which the
  bare words get too. `DSQ*`, `DSQ.`, `(DSQ)` and `Disqualified` also keep their places unremarked.

**2. Cancel in one tab loses a half-finished edit in another.**

- Input: open the editor in two tabs. In the first, paste `Rider,Mill,Finish` / `Ann,20:00,40:00`.
  In the second, which shows none of that, press Cancel. Reload the first, and open its editor.
- Right: the pasted times are there. README.md says that a half-finished edit stays until it's drawn
  or canceled, and this one was neither.
- Seen: the times are gone, with no warning. Closing the first editor with Escape, in place of the
  reload, loses them too. Without the other tab's Cancel, they survive the reload.

### For the owner to decide

These follow the rules as they're written, but could hurt a user. The worst come first.

1. **A lapped rider can win.** Take `Rider,Total,Lap 1,Lap 2,Lap 3` /
   `Ann,1:00:00,20:00,20:00,20:00` / `Cy,50:00,25:00,25:00,`, with Lap times, and Finish time for
   Total. With Lap 3 ignored, Cy's line is refused, and the editor still says to ignore the last lap.
   Ignore Lap 2 as well, and Cy has Place 1, "alone by 10:00", with no warning. If Cy's Total is
   50:01, ignoring Lap 3 is enough. Should a rider with fewer laps get a note, or a lower place?
2. **A Total is added on as one more lap,** unless Finish time is chosen for it. With Lap times,
   `Rider,Lap 1,Lap 2,Total` / `Ann,20:00,20:00,40:00` / `Bea,20:00,20:06,40:06` opens with no
   warning. Bea's 6 seconds become 12, and the pack "splits" at Total.
3. **Ignoring the last lap, as the editor advises, drops the DNFs in it.** Add `Cy,,20:00,DNF` to
   the ticket's case 6. Cy is then "missing", and no note mentions the DNF.
4. **Riders are counted as finished at whichever checkpoint is last.** `Rider,Mill,Bridge,Finish` /
   `Ann,20:00,40:00,` / `Bea,20:00,40:30,` / `Cy,20:00,40:30,DNF` gives "2 finished, 1 DNF", though
   nobody has a finish time. And one time under Notes makes that the last checkpoint, so its rider is
   the only finisher.
5. **Other statuses are passed over in silence.** Under Status, a finisher with HD (outside the time
   limit) keeps a place, and a non-finisher with DNQ is "missing". The ticket's "another word, such
   as DNS or OTL" could include them.
6. **Opening a file replaces a half-finished edit without asking,** and neither Undo nor a reload
   brings it back. "Fill in the sample" does ask.
7. **Lap times stays on for the next file.** Draw a race of laps, and then open `Rider,Mill,Finish` /
   `Ann,20:30,40:00` / `Bea,20:00,40:05`. Bea wins by 0:25, in place of Ann. The editor says "The
   laps were added up", but on a phone that's out of view while Draw the race is in view.
8. **A gap under a disqualified rider's time changes the winner.** `Rider,Status,Mill,Finish` /
   `Ann,DSQ,20:00,39:00` / `Bea,,20:00,40:00` / `Cy,,20:00,+0:30` gives Cy Place 1, ahead of Bea.
   README.md warns of this, but the page doesn't.
9. **A non-starter with a zero leads the first checkpoint.** With `Gus,0:00:00,0:00:00,DNS` under
   `Rider,Mill,Finish,Status`, everybody else is 20 minutes behind at Mill. A note does name Gus.
10. **The picture and the poster can overstate "alone".** They say "bridged alone" even when the
    list adds that somebody may have come along unseen. And `Rider,Mill,Finish` / `Ann,20:00,40:00` /
    `Bea,20:08,` / `Cy,20:16,40:16` has Ann "alone by 0:16", only because Bea's time was missed.
11. **Stray quotes can give a rider another's times.** README.md's own example gives Ann the times
    on Bea's line, and loses Bea, with no note.
12. **A large field freezes at a small gap.** 12,000 riders at 8 checkpoints open in about 4 s, but
    one move of the slider to 1 s takes about 20 s. For 5,000 at 6, a move to 0 s takes about 10 s.
13. **Smaller things.** A non-starter "left the race" in "Checkpoint by checkpoint". A title in two
    cells, such as a name and a date, is refused with a message that doesn't mention it.

## 2027-01-09, a second look, at 4e04193

The code is the same as above, and nothing from that review is repeated here. All of this was tried
on the released page, in Chromium. A slash stands for a line break, `→` for a tab, and the gap is 10
seconds.

**Tried.** A hundred generated races agreed with a model written from README.md on all 205 solo
moves and their directions, and no caption on the picture disagreed with the list. In 25 of them, the
arrow keys found the right riders in all 432 packs. Further races with untimed leaders agreed on all
82 flags. Clicking a name in a fan followed that rider, at four widths from 320 to 1,366 pixels. I
looked at seven posters, typed into the editor key by key, and tried Undo, both searches, the team
filter and about 60 odd sheets. With 6,000 riders and many missed times, opening, hovering, typing and
saving a poster each took under 2 s. I didn't try touch or Replay.

### Bugs

**1. Typing in a rider as "Fox, Di" silently drops the columns' choices, and can change the winner.**

- Input: paste `Rider→Mill→Finish→GC` / `Lee, Ann→20:00→40:00→5:10:00` /
  `Roy, Bea→20:00→40:30→5:02:00`, choose Ignore for GC, and draw the race. Ann wins. Edit the times,
  put the caret at the end of Ann's line, press Enter, and type `Fox, Di→20:00→40:10→5:20:00` key by
  key. Draw the race.
- Right: GC is still ignored, and the Places are Ann 1, Di 2 and Bea 3. README.md says that a column
  keeps its choice while its heading and its position stay the same, and the headings weren't touched.
  Typing the name as `Di Fox` gives that answer.
- Seen: GC is a checkpoint again. The Places are Bea 1, Ann 2 and Di 3, and the headline has "Roy, Bea
  led at GC, alone by 8:00". The editor only says "Found 3 riders and 3 checkpoints", and the choice is
  gone from the saved race too. Typing the line at the end of the sheet keeps it.

**2. One line with only a name, or a subheading, gets a sheet of "Last, First" names refused.**

- Input: `Rider→Mill→Finish` / `Lee, Ann→20:00→40:00` / `Fox, Di` / `Roy, Bea→20:00→40:30`.
- Right: it opens with "2 finished, 1 missing" and a note about Di. README.md says that a line with no
  time, even a subheading, is a missing rider. It does open with `Fox, Di→→`, or with no commas in the
  names.
- Seen: "Line 2: It takes at least two columns of times", which is a sound line. The columns are
  listed as "Lee" and "Ann 20:00 40:00", so no choice can mend it. The same happens with semicolons
  for tabs, and with `Women, 40+` for Di's line. With 30 other riders, it happens whenever the line
  is among the first 18 below the headings.

**3. In a race of many laps, a followed rider's times cover each other.**

- Input: with Lap times, a sheet of Lap 1 to Lap 50. Ann rides 1:30 on every lap, and Bea rides 2:42
  and then 1:30 on the rest. Follow Bea, and save the picture.
- Right: each time that's shown reads "+1:12". README.md says that labels that would overlap are left
  out, as the laps' names are on this poster.
- Seen: 49 of the 50 are cut to "+1:" and a sliver. With thousandths, 24 laps are enough, and on the
  page too: "+1:12.345" shows as "+1:12." in a window 1,366 pixels wide.

### For the owner to decide

These break no written rule, but could hurt a user. The worst come first.

1. **Any other column of times after the finish decides the Places, with no note.** Bug 1's sheet
   opens with Bea as the winner until GC is ignored. With Lap times, a Best lap is added on:
   `Rider,Lap 1,Lap 2,Best lap` / `Ann,21:00,21:00,21:00` / `Bea,24:00,18:30,18:30` has Bea "alone by
   2:00", though Ann won by 0:30. Should a checkpoint to the right of "Finish" get a warning?
2. **Undo brings back the times, but not their choices.** Press Backspace at the start of the first
   rider's line, which joins it to the headings, and then Undo. The last column has lost its Ignore,
   with no warning. Select all, Backspace and Undo loses it too.
3. **An editor that was left open in another tab undoes a correction.** Open it in one tab. In a
   second, correct a time and draw the race. In the first, change only the race's name, and draw. The
   old time is back in both, and nothing says so.
4. **A DNF with a time under Finish leads the race,** as when the export gives the time at which they
   stopped. `Rider,Mill,Finish,Status` / `Ann,20:00,40:00,` / `Cy,20:00,21:00,DNF` gives Ann Place 1,
   but at +19:00, and the headline has "Cy (DNF) led at Finish, alone by 19:00".
5. **A disqualified rider's own poster looks like a win.** Follow a DSQ who crossed the line first.
   The poster says "The race of Ann" and ends at +0:00, and the panel on the page says "alone in
   front". Neither says that she's the DSQ.
6. **The sample's poster doesn't say that it's made up,** as the page does. And times pasted over
   "Fill in the sample" keep the name Ronde van de Zeedijk.
7. **A leader who's missed just after a mass start gets no flag.** In `Rider,Start,Mill,Finish` /
   `Ann,0:00,,40:00` / `Bea,0:00,25:00,45:00` / `Cy,0:00,25:00,45:00`, Bea and Cy are +0:00 at Mill.
   Ann then wins by 5:00, and the report for Finish says only "No pack split or merged".
8. **The searches miss things.** With bibs 40 down to 1 as names, "Follow a rider" never offers 1,
   and typing 4 and Enter follows 40. The table's search finds nothing for DNF or "missing", though
   the Place column shows them.
9. **Smaller things.** A quoted cell after a comma and a space, as in `Ann, "Tern, Ghent", 20:00`, is
   refused as "an unquoted cell", though the editor's example has those spaces. A solo move can read
   "bridged alone from the peloton at Mill to the peloton at Finish".
