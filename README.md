# How the Pack Broke

This web page shows how a bicycle race split up. An organizer pastes each rider's time at every
checkpoint, and the page finds the packs and draws them as ribbons that split, chase and merge along
the road. It's written in Stet, whose pages are experimental, and it has only been tried in Chromium.

## Draw a race

Run `stet run --watch`, and open http://127.0.0.1:8080. The page opens on a made-up race. Press
**Paste your times**, paste these lines, and press **Draw the race**.

```
Rider,   Team,  Start km 0, Bridge km 40, Finish km 85
Ann Lee, Tern,  0:00,       58:12,        2:03:40
Bea Roy, Tern,  0:00,       ,             2:04:55
Cy Diaz, Atlas, 0:00,       59:30,        DNF
```

The headline says "3 riders broke into as many as 2 packs. Ann Lee led at Finish, alone by 1:15." The
tally below it says "2 finished, 1 DNF". Bea is missing at Bridge, and Cy is out at Finish.

You can paste your own times from a spreadsheet, or open a CSV file. They stay in your browser, and
so does one unfinished edit, the draft. Tab types a tab among the times, so to leave them by
keyboard, press Escape and then Tab.

## Read the picture

A ribbon's width is its number of riders. The leaders are along one side, and the open road between
two ribbons is the time between their first riders. A pack is also pushed over by the width of those
ahead, so that none hides another, and the faint lines of equal time bend to match. On the verge, a
ring marks riders who are missing, and a cross marks those who are out. On a phone, the road runs
down the page.

Point at a ribbon to fan it into cyclists, with their times at its end. Click to pin the fan, and
pick a rider to follow. The arrow keys go from pack to pack, with Shift they stop on the ribbon
between, and Escape goes back. The slider sets the gap that breaks a pack. Replay rides the race
again, though it doesn't scroll a long course, and Save picture makes a poster.

## Limits to watch for

- **Tabs share one draft.** Cancel in one tab loses another's edit, and drawing from an editor that
  was left open can undo a correction. Edit in one tab at a time.
- **The last checkpoint decides the Places,** even if it's a column such as GC, Best lap or an
  unchosen Total. Choose Ignore for it, or Finish time if it's the race time. With no finish times,
  the checkpoint before decides, unless you choose Finish time for the empty column.
- **With the last lap ignored, a leader who abandons on it can win,** with no note. They have every
  lap that's read and the lowest sum, so a Total just over that sum counts. Empty their Total.
- **Ignoring a lap drops the DNFs in it.** Write them under Status.
- **A DNF with a race time under Finish can lead the picture.** Empty that cell.
- **Undo doesn't bring choices back,** so look them over after you use it.
- **Opening a file replaces an edit without asking, and leaves Lap times on.** Copy out any edit that
  you want to keep, and check that setting before you draw.
- **Some exports are refused.** Turn one line per passing into one per rider. Write times of day that
  pass midnight as 24:10:00 and so on. Empty a cell such as "-1 lap", put a title in one cell, and
  take out any space between a comma and a quoted cell.
- **The picture leaves some things unsaid.** Only "Solo moves" says that a crosser may have had unseen
  company, and a followed DSQ's poster doesn't say that they're the DSQ. Add that when you share it.
- **Thousands of riders are slow at a small gap,** so widen the gap before you paste them. No race is
  refused for its size, but the layout's time grows with the square of the number of packs. With
  1,000 riders and 20 checkpoints, it took about a second at 180 packs each, and nine at 840.

## The rules

### Packs and flags

- Riders share a pack exactly when no gap between consecutive riders exceeds the chosen seconds. Only
  riders with a time count, so a missed time in the middle of a thin line can break it in two. The
  peloton is a pack with more than half of the timed riders.
- A rider with no time is missing, even to the end of the race, unless the sheet says that they're out.
- A checkpoint is flagged when none of the leaders has a time there, and at least one of them is
  missing rather than out. The leaders are the front pack at the last unflagged checkpoint before it,
  so the first is never flagged. No time is guessed, so the times behind there are from the first
  rider who has one.
- A flagged checkpoint has "leader not timed" by its name on the picture, the poster and the table.
  Its entry in "Checkpoint by checkpoint" begins by naming the missing leaders, and if it's the last
  checkpoint, the headline ends with that sentence too. Like the rest of the report, that names six
  riders at most, and counts the others.

### Solo moves

A crossing is a rider's move from one group to another. A group is two riders or more, so catching a
lone leader isn't one. All of these have to hold.

- The rider has a time at every checkpoint on the way, and is alone at those in between. If there's
  none in between, nobody else is seen to make the same move. Two who cross over the same legs don't
  count, since they may have met on the way.
- Somebody else from the old group has a time at the next checkpoint.
- Two or more of the new group came to it from one pack.
- Any of the old group who are in the new one had already met other riders by the checkpoint before,
  and are fewer than those of it who are in other packs. So the second rider to bridge a gap counts,
  but not one who joins a part of their old group that has met nobody else.

Each crossing is described in the same words on the picture, on the poster and in the list. The rider
is compared with their old group at the checkpoint where they join the new one, and only those who
are in another pack there count.

- A rider *bridged alone* if they came up to the new group from behind, and more of the old one are
  behind them than ahead. The list shows a rising arrow.
- They *dropped back alone* if the new group came up to them from behind, and more of the old one are
  ahead of them than behind. The list shows a falling arrow.
- Otherwise they *crossed alone*, and the list shows a level arrow. That covers a rider who's passed
  by a group and then chases onto it, a tie, and an old group of whom nobody has a time.

Who came from behind is judged at the checkpoint before, against the riders from the pack that gave
the new group the most, or the one in front if two tie. "Alone" goes by the recorded times, so the
list also names anybody who may have come along unseen. They went missing as the rider left, turned
up as the rider joined, or were missing all the way and were next seen with the rider.

### Labels and captions

- Labels that would overlap are left out, and so are the names in a fan that's too crowded for them.
  Flagged checkpoints get room first, and one whose flag doesn't fit isn't named either.
- Where "3 riders +1:30" doesn't fit, it's "3 · +1:30". A thin front pack is "3 riders", or "3".
- The picture has eight captions at most, and the list has them all. Riders who bridged get room
  first, and then the others, from the front of the race.
- On the page and the poster, a followed rider's times are left out where they'd overlap, but the
  last is always kept, and the panel lists them all. On a course that scrolls, a time slides aside so
  that the window's edge doesn't cut it.

### Places and the tally

- To finish is to have a time at the last checkpoint. Riders on one time share a place.
- A finisher with a status gets no place, and the places count only the others. The table lists them
  by time after the placed riders, and the headline adds the word, as in "Ann (DSQ)". Packs, times
  behind and captions show them as they rode.
- No Place is empty. A rider with no number has the word on their line, in capitals. It's the leftmost
  in a column of statuses, or else the one at the first checkpoint ridden that has one, or else
  "missing".
- The tally counts the Places, as in "64 finished, 5 DNF, 2 DNS, 1 DSQ". "Finished" counts the riders
  with a number, and comes first, even at 0. DNF, DNS, DSQ, OTL and missing follow in that order, and
  are left out at 0. ABD is counted as DNF, and DQ as DSQ. The tally is on the poster too, even while
  a rider is followed.

### Lines and times

- Below the headings, each line is one rider. That includes a subheading or a footer, which looks
  like a rider whose chip failed. A note names the lines with no time and no word such as DNS, and
  says that they count as missing.
- A time is `h:mm:ss` or `mm:ss`, with up to three decimals, and has to be later than the rider's
  last. However it's written or worked out, it's refused at 1,000 hours.
- An empty cell, a dash or `?` is a missed time, and so is a zero after the first checkpoint. At the
  first, which goes by the choices, zero is a time, since it may be the start. If fewer than half of
  the times there are zero, a note names those riders, and says to empty the cell if it was missed.
- A line is refused if it has a full time under Name or Team, chosen or not, as when a cell has been
  left out. A gap there only gets a note.
- A note names all of its riders. The editor shows the first five notes, and the page shows them all.
- If a saved sheet can no longer be read, the page says so, and shows the sample until it's mended.

### Columns and choices

The editor lists each column with a choice of Name, Team, Checkpoint, Finish time, Status or Ignore,
even if the sheet is refused. However many there are, Cancel and Draw the race stay in view, and the
rest of the editor scrolls.

- Until it's chosen, a column goes by its heading and its contents, whatever is chosen for the others.
  It's a checkpoint if it has a full time that isn't a missed zero, unless it has a known heading such
  as Rider or Gap. It's listed as Ignore in place of Status if it has no word such as DNF.
- If no heading says where the names are, they're in the first spare column that's mostly words, and
  in which over three quarters of the cells differ.
- The team and the distances are optional. A distance such as "20 km to go" stays in the checkpoint's
  name, and isn't used for spacing.
- A choice overrules the heading and the contents. Bibs can be names, and several Name columns are
  joined from left to right. A chosen checkpoint with no times stays, with everybody missing or out.
  No time, name or status comes from an ignored column.
- Finish time is the last checkpoint, wherever its column is, and always holds race times. It's named
  Finish, and keeps its heading's distance. Two are refused.
- Choices are saved with the race and the draft. A column keeps its choice while its heading and its
  position stay the same, and doesn't get it back when they return. An unclosed quote mark drops no
  choice, and nor does a line above the headings, even while it's taken for them. Emptying the times,
  or filling in the sample, resets every choice and goes back to Race times.

### Statuses

- DNF, DNS, DSQ, DQ, OTL and ABD put a rider out, in capitals or not. At a checkpoint, the word
  applies from there on. A cell with more than the word is refused, as is a time or a lap after it.
- In a column of statuses, it applies after the rider's last written time or lap, used or not. There
  a cell counts if its first run of letters is one of the six words. So "DSQ (drafting)" is a DSQ,
  while "Abdominal pain", "Disqualified" and "Drafting, DSQ" are nothing. Under the heading Status, a
  note quotes the first cell with any other word but OK, Fin or Finished, and says that it puts nobody
  out.
- A column holds statuses if it has a heading such as Status, Pos, Gap or Remarks. So does a spare
  column with no words but those six, OK, Fin and Finished, each alone in its cell, even if its only
  word is ABD. Apart from a lone dash, a sign beyond ASCII, such as ★, counts as another word there.
- Anywhere else, such a word could be a team or a name, so it puts nobody out. A note says so for a
  spare column, unless that was ignored by choice.
- A column between two Checkpoint columns is taken for a mat that failed if it holds statuses by its
  contents, and not by its heading or a choice. A Finish time isn't a Checkpoint column. A word at a
  failed mat puts a rider out at the next checkpoint to its right, or after their last time if that's
  later. Where a rider is out from goes by a word at a checkpoint, or else by the leftmost failed mat
  with one, or else by another column of statuses.

### Laps

Choose Lap times if each Checkpoint cell is the time since the checkpoint before. The page never
switches by itself, but suggests it if two checkpoints' headings begin with "Lap", in any case. All
the other rules apply to the times that laps and gaps work out to.

- A rider's time is the exact sum of their laps so far. A lap that nobody has a time for is left out
  of the sums until it's chosen, as an ignored lap is, and the note on unused columns names it.
- A zero is a missed lap, except at a first checkpoint whose times are all zero. An empty cell there
  is still a missed lap. So a race with staggered start times has to be written as race times.
- After a missed lap the sum is unknown, so the rider is missing until a Finish time, or until
  they're out. A note names those whose later laps went unused, and they're left out of the note on
  lines with no time.
- Timers give lapped riders and abandons a Total too. So a Finish time within 5 seconds either way of
  the sum of the rider's written laps, used or not, only says when they stopped. It counts as missed,
  and one note names those riders. Gaps and `s.t.` are worked out first. **A short ride whose Total is
  further off can still get a place.**
- There's one exception. Among riders with every lap and a Finish time, take the lowest sum, the
  topmost if tied. If that rider's Finish time is within those 5 seconds, the last lap ends at the
  finish, and riders with every lap keep their Finish times.
- A Finish time that counts has to be later than the sum before it. If any line is refused for that,
  even one past the five problems that are listed, the editor says once, above them, "If the last lap
  ends at the finish, choose Ignore for that lap."

### Gaps

- At a checkpoint or under Finish time, `+0:45` is that long after the topmost full time in its column
  that isn't zero. There can be spaces after the `+`, and `+0:00` is a time and not a miss. **A gap
  that was measured from anybody else is misread,** and the page can't tell.
- `s.t.`, in any case, is the time of the rider just above, past any empty lines, however that time is
  written.
- Either is refused if it has no such time to go by, or stands for a lap. Neither makes a column a
  checkpoint by itself.

### Separators, titles and quote marks

- Tabs, semicolons, bars or commas separate the cells. The headings and the lines with two times
  decide which, so a lone name, a subheading or a half-typed line doesn't change how the others are
  split. Until a line has two times, it's the first of those four that splits some line into three
  cells, two of them filled.
- A quoted cell, in the headings or a rider's line, can have both a line break and a separator. It's
  refused only if it then begins or ends with the separator, spaces aside, or if a whole piece between
  its separators and line breaks is a time. That's what stray quote marks look like, and they'd make
  one line of two.
- That test can be wrong both ways, as in these examples, where a slash stands for a line break. The
  real remark `"Puncture, 41:10` / `new bike"` is refused. And stray quotes that take in no time, with
  a word at each end, go unnoticed, so `Ann,"Tern,,` / `Bea,Tern",10:01,20:00` is one rider.
- A title above the headings is passed over, even if it looks like joined lines. It's refused for its
  quote mark only if the line below could be a rider's, with two cells that are times, blanks or DNFs.

## What's proved

The proofs begin once the text has been split into rows of cells, and end before anything is shown.
They take the last checkpoint for the finish, and only the six words for statuses.

| Rule | What's proved, for every race | Where |
|-|-|-|
| Each line of the sheet is one rider, with the times that are written on it. | Each row below the headings is one rider, in order. Each checkpoint's cell is read as the time, gap, miss or word that's written, and zeros as described above. A column is a checkpoint exactly when the rules above say so. Once the headings are accepted, a sheet is refused exactly when it has a faulty line, such as one with no name, a time for a name or a team, or times that don't rise. | `clock`, `cells`, `columns`, `course_cells`, `rider_line`, `sheet` |
| A choice overrules its own column alone, and no time, name or status comes from an ignored one. | A column is read as chosen, or else as it would be with nothing chosen. Times and statuses come only from the columns that are read as such. For names and teams, that's only tested. A Finish time comes last, and a sheet with two is refused. | `choices`, `header`, `rider_line` |
| A race with no missed times is the same as race times, laps or gaps, unless a Finish time only says when a rider stopped. | Laps add up to the race times that they were taken from. Gaps from the column's topmost time, and "s.t.", work out to theirs. That whole pasted sheets then give the same race is only tested. | `laps`, `cells` |
| No time is guessed, and a missed lap alone never puts a rider out, or out sooner. | A lap gives a time only if all those before it have one, and that's their exact sum. Nothing is added to a column that's chosen as Finish time. No rider is out at or before a lap of theirs that's written, used or not. | `laps`, `header`, `rider_line` |
| Nobody gets a place from a Finish time that only says when they stopped, unless the exception covers them, as it can a leader who abandons on an ignored last lap. | With Lap times, a Finish time counts as missed exactly when it's within 5 seconds of the rider's written laps, and the exception doesn't cover them. So nobody who lacks a lap that's read keeps such a time. No other cell changes, and a rider whose last cell doesn't count as a time has no place. | `laps`, `course_cells`, `rider_line`, `results` |
| A missed checkpoint alone never means retirement, and a zero alone never puts a rider out. | A rider is out only if they have a word such as DNF. It applies from where the rules for statuses say. Anywhere else that they have no time, they're "missing". The columns of statuses are found as described above, but spotting other words in a spare column, and telling which columns are failed mats, is only tested. | `statuses`, `cells`, `columns`, `header`, `rider_line`, `story`, `words` |
| Riders share a pack exactly when no gap between consecutive riders exceeds the chosen seconds. | That holds to the millisecond, among the riders who have a time there. Nobody is in a pack behind a slower rider's. No pack is empty, and each lists its own riders once, in the order that they passed. | `packs`, `story` |
| A time behind is measured from the leader at that checkpoint. | It's the rider's time less the fastest that was recorded there, and it's written without rounding. A pack's is that of its first rider. | `story`, `clock`, `words` |
| A checkpoint is flagged exactly when its leaders weren't timed, and a flag changes no pack or time. | That holds with the leaders as described above. A flag lists just those who are missing, and where they led. | `flags`, `story` |
| A rider with a status such as DSQ never has a place, or takes one from anybody else. | A rider has a status exactly when their cell in a column of statuses begins with such a word, though finding a cell's runs of letters is only tested. Each rider has one line of the results, and a place exactly when they finished with no status. It's one more than the number who finished sooner with no status. | `statuses`, `rows`, `rider_line`, `results` |
| No Place is empty, and nobody is called a DNF or the like unless their line says so. | Each line of the results has a number or a word, and never both. The word is the one that's described above. | `rows`, `rider_line`, `results` |
| The tally agrees with the Places, and adds up to the number of riders. | Each count is the number of lines with that Place, with ABD as DNF and DQ as DSQ, and together they count every line once. Writing the counts as a sentence is only tested. | `results`, `tally` |
| Every rider who enters a split comes out in a ribbon, or is marked. | Between two checkpoints, each rider is in exactly one ribbon. It joins where they were at the two: in a pack, missing or out. Each pack, mark on the verge and ribbon is laid out once, and is passed to the code that paints it. | `streams`, `story`, `chart`, `scene`, `paint_scene`, `paint_road` |
| Width is riders, and open road is time. | A pack is laid out one lane wide for each rider, and so is a ribbon where it meets one. It's moved over by its time behind, on one scale for the whole race, and by the lanes of those ahead. "Magnify the front" uses the square root of that time. This is only the layout: nothing is painted thinner than 1.6 pixels, so in a large field, one rider can look as wide as several. | `chart` |
| Every time that's shown on a followed rider's line can be read whole. | As they're laid out, no two overlap, and the last checkpoint has one. It's only tested that each has the right text, that no edge cuts one, and that one is only left out for another. | `tags` |
| Captions pick out the riders who crossed alone. | "Solo moves" has every crossing once, and nothing else. The riders who may have come along unseen are just those described above. Which crossings get a caption on the picture is only tested. | `crossings` |
| Nobody is said to have bridged unless they came up to the new group from behind, and are then ahead of most of their old group's riders in other packs. Dropping back is the reverse. | A crossing counts as bridging, or as dropping back, exactly when the times show that. | `crossings` |

The proofs are about calls that return, so they don't rule out a panic. Those about painting also
assume that the page's runtime behaves as Stet's model of it says. A few conditions are checked at
run time wherever they aren't proved, such as that each rider has a mark for every checkpoint.

## What's only tested

- *Reading the sheet.* Tests alone cover finding the separator, splitting the text into rows of cells,
  telling stray quote marks from a remark, accepting the headings, finding and joining the columns of
  names and teams, telling which cells are words, each checkpoint's name and distance, and the notes.
  Generated sheets are written out and read back, and have a line typed into them a letter at a time.
  Those with laps, gaps, remarks and failed mats are compared with slow models.
- *The choices.* Tests check what the list shows, when Lap times or ignoring the last lap is
  suggested, and when choices are saved, kept or reset.
- *The layout.* Tests check how wide a lane is, how much road the scale gets, where the checkpoints
  and the verge are, that packs don't overlap, and the labels, captions, colors and fans. Generated
  races are compared with plain models of where each pack goes and which names have a flag, and no
  words may hide a mark on the verge.
- *The paint.* Page tests read the canvas's pixels, wide and on a phone.
- *The poster.* Tests decode the saved file and read its packs and marks. They see that each label
  and caption has ink in its place, and that the title, the subtitle, the tally and the key each
  change when they should. The words are read before they're painted, since no test reads letters
  from pixels.
- *The page.* Page tests see that it passes the chosen gap and race to the rules, and try its
  controls. They read back the headline, the tally, the report and the table, and measure that the
  editor's buttons are in view.

## The code

    stet test       # runs the tests, some of them in Chromium
    stet prove      # proves the claims
    stet release    # writes the site to site/dist

It's all in site/src.

| Job | Files |
|-|-|
| What a race is | `race`, `clock`, `statuses` |
| Reading the sheet, in order | `separators`, `rows`, `columns`, `choices`, `header`, `cells`, `laps`, `course_cells`, `rider_line` and `notes`, which `sheet` puts together |
| Answering the editor | `editing` |
| The rules | `packs`, `streams`, `story`, `flags`, `crossings` |
| Words | `words`, `ledger`, `results`, `tally`, `poster_words` |
| Layout | `geometry`, `colors`, `lettering`, `chart`, `tints`, `labels`, `tags`, `captions`, `scene`, `spots`, `fan` |
| Painting | `shapes`, `paint_*`, `poster` |
| State and views | `state`, `focus`, `replay`, `app`, `picture`, `editor`, `following`, `report`, `riders` |

A file's tests are beside it. sheet_model.tests also compares generated sheets with slow models, and
editor_choices.tests makes the choices on the page. What tests share is in site/src/helpers: `races`
builds races without a sheet, `sheets` has the text of sheets, `reading` reads one back, `pages` takes
steps on the page, and `bitmaps` decodes a PNG.

The page uses Stet's look, icons, dialog, toasts, combobox, uploads, data_table, code_view and
gestures. It leaves out extra/zoomable, which magnifies a finished picture, where this one is laid
out again for each size and can magnify time alone. It leaves out widgets/tooltips too, since those
belong to elements, and a ribbon is only paint. A column's purpose is a plain select, and not a
combobox, since six choices need no search and a phone has its own picker.
