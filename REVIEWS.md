# Reviews

## 2027-01-09, at e18a6e1

All of it was tried on the page, in Chromium. In the sheets below, a slash stands for a line break,
and the gap is 10 seconds.

**Tried.** Sixty generated races agreed with a separate model on every Place, time behind and tally,
and on the first checkpoint's packs. They had ties, gaps of the limit and a millisecond over, and
times near 1,000 hours. I also tried about 35 odd sheets (titles, separators, quotes, a byte order
mark, zeros, laps and gaps), sorting the table, two tabs, full storage, a new race during a replay,
random steps, the editor in small windows, 60 checkpoints, and 12,000 riders. Captions and flags were
tried on a few cases by hand. I saved posters, but didn't look at them.

### Bugs

**1. A disqualified rider wins if the DSQ comes with a reason.**

- Input: `Rider,Mill,Finish,Remarks` / `Ann,20:00,40:00,DSQ (drafting)` / `Bea,20:00,40:30,` /
  `Cy,20:00,,DNF - crash`.
- Right: the Places are Bea 1, Ann DSQ and Cy DNF, and the tally is "1 finished, 1 DNF, 1 DSQ", as
  they are with the bare words. README.md says that Remarks is a column of statuses, and that a
  finisher with such a word there gets no place. If the page won't read these cells, it should at
  least say so.
- Seen: Ann 1, Bea 2 and Cy "missing". The headline has "Ann led at Finish, alone by 0:30", and the
  tally is "2 finished, 1 missing". The only note is "Not used as checkpoints: Remarks", which the
  bare words get too. `DSQ*`, `DSQ.`, `(DSQ)` and `Disqualified` also keep their places unremarked.

**2. Cancel in one tab loses a half-finished edit in another.**

- Input: open the editor in two tabs. In the first, paste `Rider,Mill,Finish` / `Ann,20:00,40:00`.
  In the second, which shows none of that, press Cancel. Reload the first, and open its editor.
- Right: the pasted times are there. README.md says that a half-finished edit stays until it's drawn
  or canceled, and this one was neither.
- Seen: the times are gone, with no warning. Closing the first editor with Escape, in place of the
  reload, loses them too. Without the other tab's Cancel, they survive the reload.

### For the owner to decide

These follow the rules as they're written, but could hurt a user. The worst come first.

1. **A lapped rider can win.** Take `Rider,Total,Lap 1,Lap 2,Lap 3` /
   `Ann,1:00:00,20:00,20:00,20:00` / `Cy,50:00,25:00,25:00,`, with Lap times, and Finish time for
   Total. With Lap 3 ignored, Cy's line is refused, and the editor still says to ignore the last lap.
   Ignore Lap 2 as well, and Cy has Place 1, "alone by 10:00", with no warning. If Cy's Total is
   50:01, ignoring Lap 3 is enough. Should a rider with fewer laps get a note, or a lower place?
2. **A Total is added on as one more lap,** unless Finish time is chosen for it. With Lap times,
   `Rider,Lap 1,Lap 2,Total` / `Ann,20:00,20:00,40:00` / `Bea,20:00,20:06,40:06` opens with no
   warning. Bea's 6 seconds become 12, and the pack "splits" at Total.
3. **Ignoring the last lap, as the editor advises, drops the DNFs in it.** Add `Cy,,20:00,DNF` to
   the ticket's case 6. Cy is then "missing", and no note mentions the DNF.
4. **Riders are counted as finished at whichever checkpoint is last.** `Rider,Mill,Bridge,Finish` /
   `Ann,20:00,40:00,` / `Bea,20:00,40:30,` / `Cy,20:00,40:30,DNF` gives "2 finished, 1 DNF", though
   nobody has a finish time. And one time under Notes makes that the last checkpoint, so its rider is
   the only finisher.
5. **Other statuses are passed over in silence.** Under Status, a finisher with HD (outside the time
   limit) keeps a place, and a non-finisher with DNQ is "missing". The ticket's "another word, such
   as DNS or OTL" could include them.
6. **Opening a file replaces a half-finished edit without asking,** and neither Undo nor a reload
   brings it back. "Fill in the sample" does ask.
7. **Lap times stays on for the next file.** Draw a race of laps, and then open `Rider,Mill,Finish` /
   `Ann,20:30,40:00` / `Bea,20:00,40:05`. Bea wins by 0:25, in place of Ann. The editor says "The
   laps were added up", but on a phone that's out of view while Draw the race is in view.
8. **A gap under a disqualified rider's time changes the winner.** `Rider,Status,Mill,Finish` /
   `Ann,DSQ,20:00,39:00` / `Bea,,20:00,40:00` / `Cy,,20:00,+0:30` gives Cy Place 1, ahead of Bea.
   README.md warns of this, but the page doesn't.
9. **A non-starter with a zero leads the first checkpoint.** With `Gus,0:00:00,0:00:00,DNS` under
   `Rider,Mill,Finish,Status`, everybody else is 20 minutes behind at Mill. A note does name Gus.
10. **The picture and the poster can overstate "alone".** They say "bridged alone" even when the
    list adds that somebody may have come along unseen. And `Rider,Mill,Finish` / `Ann,20:00,40:00` /
    `Bea,20:08,` / `Cy,20:16,40:16` has Ann "alone by 0:16", only because Bea's time was missed.
11. **Stray quotes can give a rider another's times.** README.md's own example gives Ann the times
    on Bea's line, and loses Bea, with no note.
12. **A large field freezes at a small gap.** 12,000 riders at 8 checkpoints open in about 4 s, but
    one move of the slider to 1 s takes about 20 s. For 5,000 at 6, a move to 0 s takes about 10 s.
13. **Smaller things.** A non-starter "left the race" in "Checkpoint by checkpoint". A title in two
    cells, such as a name and a date, is refused with a message that doesn't mention it.
