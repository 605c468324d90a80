// The editor's choices, as they're made on the page.
import test_tabs { BoundingBox, BrowserTab, becomes_true, css, open_tab, wait }
import ./helpers/pages { paste_times, save_picture, table_rows }
import ./helpers/sheets { dead_mat, finish_first, rising_laps, short_rides }

with test_tabs

fn shown(tab: BrowserTab) -> Text {
  List
    .filled_by(
      tab.count(css("#columns select")),
      at => tab.value(css("#columns label:nth-of-type({at + 1}) select")),
    )
    .join(" ")
}

const as_found = "status ignored ignored name checkpoint ignored checkpoint team"
const as_chosen = "status ignored name name finish ignored checkpoint checkpoint"

const chosen_rows: List<Text> = [
  "1|Ann Lee|+0:00|+0:00|+0:00",
  "2|Ann Roy|+0:01|+0:11|+0:30",
  "DNF|Cy Diaz|+0:02|out|out",
]

fn open_with(times: Str) -> BrowserTab {
  tab = open_tab("/")
  tab.click("Paste your times")
  paste_times(tab, times)
  tab
}

// This replaces the times in one edit, so they're never empty on the way.
fn paste_over(tab: BrowserTab, times: Str) {
  tab.press_in("Times", "ctrl+a")
  tab.paste("Times", times)
}

fn choose_three(tab: BrowserTab) {
  tab.type("First", "Name")
  tab.type("Time", "Finish time")
  tab.type("Club", "Checkpoint")
}

test "a refused sheet's columns are listed, and it's drawn once they're chosen" {
  tab = open_with(finish_first)
  expect tab.is_disabled("Draw the race") and shown(tab) == as_found
  expect tab.texts(css("#columns span")).join(",") == finish_first.lines()[0]
  choose_three(tab)
  tab.click("Draw the race")
  expect tab.texts(css("#riders th")) == ["Place", "Rider", "Mill", "Club", "Finish"]
  expect table_rows(tab) == chosen_rows

  tab.click("Edit the times")
  tab.type("Pos", "Ignore")
  tab.click("Draw the race")
  expect table_rows(tab)[2] == "missing|Cy Diaz|+0:02|missing|missing"
}

test "choices outlast a reload and an edit, but not a new heading, and Cancel brings them back" {
  set_time_limit(120s)
  tab = open_with(finish_first)
  choose_three(tab)
  tab.click("Draw the race")
  tab.reload()
  expect table_rows(tab) == chosen_rows
  tab.click("Edit the times")
  expect shown(tab) == as_chosen

  edited = finish_first.replace("40:01", "40:05").replace("Mill", "Mill km 30")
  paste_over(tab, edited)
  expect shown(tab) == as_chosen and not tab.is_disabled("Draw the race")
  paste_over(tab, edited.replace("Time", "Total"))
  expect shown(tab) == as_chosen.replace("finish", "checkpoint")
    and tab.is_disabled("Draw the race")
  paste_over(tab, edited)
  expect shown(tab) == as_chosen.replace("finish", "checkpoint")

  tab.click("Cancel")
  expect table_rows(tab) == chosen_rows
  tab.click("Edit the times")
  expect shown(tab) == as_chosen and tab.value("Times") == finish_first
}

test "any key that renames a column drops its choice" {
  tab = open_with(finish_first)
  choose_three(tab)
  tab.press_in("Times", "ctrl+home")
  for key in ["end", "left", each("s", "tab", "enter")] { tab.press(key) }
  paste_over(tab, finish_first)
  expect shown(tab) == as_chosen.replace("checkpoint checkpoint", "checkpoint team")
}

test "a rider can be typed in key by key, and no column loses its choice" {
  set_time_limit(120s)
  tab = open_with(
    "Rider\tMill\tFinish\tGC\nLee, Ann\t20:00\t40:00\t5:10:00\nRoy, Bea\t20:00\t40:30\t5:02:00"
  )
  tab.type("GC", "Ignore")
  tab.click("Draw the race")
  tab.click("Edit the times")
  tab.press_in("Times", "ctrl+home")
  for key in ["down", "end", "enter"] { tab.press(key) }
  for char in "Fox, Di\t20:00\t40:10\t5:20:00".chars {
    tab.press(if char == '\t' { "tab" } else if char == ' ' { "space" } else { "{char}" })
    expect shown(tab) == "name checkpoint checkpoint ignored"
  }

  rows: List<Text> = ["1|Lee, Ann|+0:00|+0:00", "2|Fox, Di|+0:00|+0:10", "3|Roy, Bea|+0:00|+0:30"]
  tab.click("Draw the race")
  expect table_rows(tab) == rows
  tab.reload()
  expect table_rows(tab) == rows
}

test "a draft keeps its choices, until its times are emptied" {
  tab = open_with(finish_first)
  choose_three(tab)
  tab.reload()
  tab.click("Paste your times")
  expect shown(tab) == as_chosen
  tab.type("Times", "")
  expect tab.count(css("#columns")) == 0
  tab.paste("Times", finish_first)
  expect shown(tab) == as_found
}

test "a file keeps the choices for the columns that it shares" {
  tab = open_with(finish_first)
  choose_three(tab)
  tab.add_file("race.csv", "text/csv", finish_first.replace("First", "Given").bytes)
  tab.drop_files("Times", ["race.csv"])
  wait(1s)
  paste_over(tab, finish_first)
  expect shown(tab) == as_chosen.replace("name name", "ignored name")
}

test "the sample is filled in with nothing chosen, even for a column that it shares" {
  tab = open_with("Rider,Team,A,B\nAnn,Tern,1:00,2:00")
  tab.type(css("#columns label:nth-of-type(2) select"), "Ignore")
  expect shown(tab).starts_with("name ignored")
  tab.click("Fill in the sample")
  tab.click("Replace")
  expect shown(tab).starts_with("name team")
}

test "a race and a draft that were saved before there were choices still open" {
  tab = open_tab("/")
  tab.store(
    :local,
    "race",
    `{"title": "Old", "times": "Rider,Lap 1,Lap 2\nAnn,1:00,2:00\nBea,1:30,2:30"}`,
  )
  tab.store(:local, "draft", `{"title": "Draft", "times": "Rider,Team,A,B\nCy,,1:00,2:00"}`)
  tab.reload()
  expect table_rows(tab) == ["1|Ann|+0:00|+0:00", "2|Bea|+0:30|+0:30"]
  tab.click("Edit the times")
  expect tab.value("Name of the race") == "Draft"
    and shown(tab) == "name team checkpoint checkpoint"
}

test "the list fits a phone, and the keys go through it and choose" {
  tab = open_with(finish_first.replace("Bib", "Rückennummerdesfahrersoderderfahrerin"))
  tab.resize(360, 740)
  expect not tab.overflows_horizontally(css("dialog, .scroller"))
    and not tab.overflows_horizontally(css("#columns"))
  tab.press_in("Times", "escape")
  for _ in 0..3 { tab.press("tab") }
  expect tab.is_focused("First")
  for _ in 0..5 { tab.press("up") }
  expect tab.is_focused("First")
  for _ in 0..2 { tab.press("tab") }
  tab.press("down")
  for _ in 0..3 { tab.press("tab") }
  tab.press("down")
  expect shown(tab) == as_chosen
}

// Replays the race, follows rider 11 and saves the poster. A panic would fail the test.
fn explore(tab: BrowserTab) {
  tab.set_frame_rate(4)
  tab.click("Replay")
  expect tab.is_visible("Stop")
  wait(5s)
  expect tab.is_visible("Replay")
  tab.click("Follow 11")
  expect save_picture(tab).body.be32(16) == 3200
}

test "a checkpoint with no times can be drawn, fanned, replayed and saved" {
  set_time_limit(120s)
  tab = open_with(dead_mat)
  tab.type("Bib", "Name")
  tab.type("Dike", "Checkpoint")
  tab.click("Draw the race")
  expect tab.texts(css("#riders th"))[2..] == ["Start", "Mill", "Dike (leader not timed)", "Finish"]
  expect table_rows(tab) == ["1|11|+0:00|+0:00|missing|+0:00", "DNF|12|+0:00|missing|out|out"]
  tab.focus(css("canvas"))
  for _ in 0..3 { tab.press("right") }
  expect tab.texts(css("#fan")) == ["Missing at Dike: 1 rider. 11."]
  explore(tab)
}

test "a race with no times at all isn't said to have stayed in one pack" {
  set_time_limit(120s)
  tab = open_with("Rider,A,B\n11,,\n12,,DNF")
  for heading in ["A", "B"] { tab.type(heading, "Checkpoint") }
  tab.click("Draw the race")
  expect tab.texts(css("#headline")) == ["2 riders went untimed at every checkpoint."]
  expect table_rows(tab) == ["missing|11|missing|missing", "DNF|12|missing|out"]
  explore(tab)
}

const suggestion = "These look like laps. If each cell is one lap’s time, choose Lap times."

fn verdict(tab: BrowserTab) -> List<Text> { tab.texts(css("#verdict p")) }

test "lap times are suggested, and are added up and saved once they're chosen" {
  tab = open_with(rising_laps)
  expect tab.is_checked("Race times")
  expect verdict(tab) == [suggestion, "Found 3 riders and 3 checkpoints."]
  tab.press_in("Race times", "right")
  expect verdict(tab) == ["Found 3 riders and 3 checkpoints. The laps were added up."]
  tab.click("Draw the race")
  tab.reload()
  expect table_rows(tab)
    == ["1|Ann|+0:00|+0:00|+0:00", "2|Bea|+0:40|+0:55|+0:55", "3|Cy|+0:00|+0:55|+1:25"]
  tab.click("Edit the times")
  expect tab.is_checked("Lap times")
}

test "lap times are suggested for a refused sheet too, while two laps are checkpoints" {
  tab = open_with(rising_laps.replace("21:30", "19:00"))
  expect tab.is_disabled("Draw the race") and verdict(tab)[0] == suggestion
  tab.type("Lap 1", "Ignore")
  expect verdict(tab).has(suggestion)
  tab.type("Lap 2", "Ignore")
  expect not verdict(tab).has(suggestion)
}

test "a draft stays on lap times, until it's emptied or the sample is filled in" {
  set_time_limit(120s)
  tab = open_with(rising_laps)
  tab.click("Lap times")
  paste_over(tab, dead_mat)
  tab.reload()
  tab.click("Paste your times")
  expect tab.is_checked("Lap times")
  if each(false, true) {
    tab.click("Fill in the sample")
    tab.click("Replace")
  } else {
    tab.type("Times", "")
  }

  expect tab.is_checked("Race times")
}

const last_lap_advice = "If the last lap ends at the finish, choose Ignore for that lap."

fn open_with_total(lines: Str) -> BrowserTab {
  tab = open_with("Rider,Total,Lap 1,Lap 2\n{lines}")
  tab.click("Lap times")
  tab.type("Total", "Finish time")
  tab
}

test "totals that end with the last lap are refused, with one sentence on what to do" {
  tab = open_with_total("Ann,40:00,20:00,20:00\nBea,40:30,20:00,20:30")
  expect tab.is_disabled("Draw the race")
  expect verdict(tab) == [
    last_lap_advice,
    "Line 2: Ann at Total: 40:00 isn’t later than 40:00, the time before it.",
    "Line 3: Bea at Total: 40:30 isn’t later than 40:30, the time before it.",
  ]

  tab.type("Lap 2", "Ignore")
  expect not verdict(tab).has(last_lap_advice)
  tab.click("Draw the race")
  expect tab.texts(css("#tally")) == ["2 finished"]
}

test "that sentence is for a total among lap times alone, even one that's past the listed problems" {
  others = "Bea,50:00,20:00,oops\n".repeat(5) + "Cy,50:00,20:00,20:00"
  tab = open_with_total(others)
  expect tab.is_disabled("Draw the race") and not verdict(tab).has(last_lap_advice)
  paste_over(tab, "Rider,Total,Lap 1,Lap 2\n{others}\nAnn,20:30,20:00,21:00")
  expect verdict(tab)[0] == last_lap_advice and verdict(tab).last() == "And 1 more."
  tab.click("Race times")
  expect verdict(tab).last() == "And 2 more." and not verdict(tab).has(last_lap_advice)
}

test "short rides don't hold a sheet up, and their riders are named in the editor and on the page" {
  tab = open_with(short_rides)
  tab.click("Lap times")
  tab.type("Total", "Finish time")
  expect verdict(tab).map(line => "{line.first_chars(11)}")
    == ["If the last", "Line 2: Ann", "Line 3: Bea"]
  tab.type("Lap 3", "Ignore")
  expect verdict(tab)[2].starts_with("For Cy, Di and Ed, the Finish time")
  tab.click("Draw the race")
  expect tab.texts(css("#tally")) == ["2 finished, 1 DNF, 2 missing"]
  expect tab.has_text(css("#notes"), "For Cy, Di and Ed, the Finish time")
}

fn is_within(inner: BoundingBox, outer: BoundingBox) -> Bool {
  outer.x <= inner.x
    and inner.x + inner.width <= outer.x + outer.width
    and outer.y <= inner.y
    and inner.y + inner.height <= outer.y + outer.height
}

fn shows_buttons(tab: BrowserTab, window: BoundingBox) -> Bool {
  (dialog, scroller) = (tab.bounding_box(css("dialog")), tab.bounding_box(css(".scroller")))
  is_within(dialog, window)
    and is_within(scroller, dialog)
    and ["Cancel", "Draw the race"]
      .map(label => tab.bounding_box(label))
      .all(button => is_within(button, dialog) and not button.overlaps(scroller))
}

test "with 13 columns the buttons stay in view, and each choice and the verdict can be reached" {
  set_time_limit(180s)
  (width, height) = each((1366, 768), (390, 800))
  is_refused = each(false, true)
  laps = List.filled_by(8, at => "Lap {at + 1}").join(",")
  total = if is_refused { "8:00" } else { "8:30" }
  lines = List.filled_by(7, at => "{at + 1},1{at},Rider {at},Tern,{total}{",1:00".repeat(8)}")
  tab = open_with("Pos,Bib,Name,Team,Total,{laps}\n{lines.join("\n")}")
  tab.resize(width, height)
  window = BoundingBox { x: 0.0, y: 0.0, width: F64(width), height: F64(height) }
  expect shows_buttons(tab, window)
  tab.click("Lap times")
  tab.type("Total", "Finish time")
  expect tab.is_disabled("Draw the race") == is_refused and shows_buttons(tab, window)

  scroller = tab.bounding_box(css(".scroller"))
  tab.press_in("Times", "escape")
  for _ in 0..13 {
    tab.press("tab")
    expect is_within(tab.bounding_box(css("#columns select:focus")), scroller)
  }

  tab.scroll_by("Lap 8", 0.0, 2000.0)
  expect becomes_true(5s, () => is_within(tab.bounding_box(css("#verdict")), scroller))
  expect not tab.overflows_horizontally(css(".scroller")) and shows_buttons(tab, window)
}
