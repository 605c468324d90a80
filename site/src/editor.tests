import test_tabs { BrowserTab, css, open_tab, wait }
import ./helpers/pages { enter_race, gap_slider, paste_times, table_rows }
import ./helpers/reading { notes_in }
import ./helpers/sheets { club_times }

with test_tabs

fn heading(tab: BrowserTab) -> List<Text> { tab.texts(css(".heading h2, #headline")) }

const club_headline = "7 riders broke into as many as 2 packs. Ann led at Finish, in a pack of 3."

test "a pasted race is drawn and told, and is still there after a reload" {
  tab = open_tab("/")
  expect tab.is_visible("A made-up sample")
  enter_race(tab, "Club ride", club_times)
  expect heading(tab) == ["Club ride", club_headline]
  expect not tab.is_visible("A made-up sample")
  expect tab.texts(css("#ledger p")) == [
    "Everyone has a time.",
    "The peloton of 7 split into 2, 3 and 2 missing.",
    "No time here for Dee and Fay.",
    "The peloton of 3 split into 1, 1 and 1 out.",
    "The peloton of 3 formed from 2 and 1.",
    "The first chase group of 2 formed from 1 and 1 seen again.",
    "No time here for Fay.",
    "Eve left the race.",
  ]

  tab.type(gap_slider, "2")
  tab.reload()
  expect heading(tab)
    == ["Club ride", "7 riders broke into as many as 3 packs. Ann led at Finish, in a pack of 3."]
  tab.click("Edit the times")
  expect tab.value("Times") == club_times
}

test "a faulty sheet is explained, and can't be drawn until it's mended" {
  tab = open_tab("/")
  tab.click("Paste your times")
  expect tab.is_disabled("Draw the race") and tab.count(css("#verdict p")) == 0
  paste_times(tab, club_times.replace("30:02", "3:02"))
  expect tab.texts(css("#verdict p"))
    == ["Line 3: Bea at Finish km 20: 3:02 isn’t later than 15:04, the time before it."]
  tab.press_in("Name of the race", "enter")
  expect tab.is_disabled("Draw the race")

  paste_times(tab, club_times)
  expect tab.texts(css("#verdict p")) == ["Found 7 riders and 3 checkpoints."]
  tab.click("Draw the race")
  expect heading(tab) == ["Your race", club_headline]
}

test "Escape keeps a half-finished draft, and Cancel drops it" {
  tab = open_tab("/")
  tab.click("Paste your times")
  tab.type("Name of the race", "Half done")
  tab.press("escape")
  expect heading(tab)[0] == "Ronde van de Zeedijk"
  tab.click("Paste your times")
  expect tab.value("Name of the race") == "Half done"
  tab.click("Cancel")
  tab.click("Paste your times")
  expect tab.value("Name of the race") == ""
}

test "a dropped file is read, unless it isn't text" {
  tab = open_tab("/")
  tab.add_file("race.xlsx", "application/zip", [0x50, 0x4b, 0xff, 0xfe])
  tab.add_file("race.csv", "text/csv", "\u{feff}{club_times}".bytes)
  tab.click("Paste your times")
  tab.drop_files("Times", ["race.xlsx"])
  wait(1s)
  expect tab.has_text(css("#verdict"), "isn’t UTF-8 text")
  tab.drop_files("Times", ["race.csv"])
  wait(1s)
  expect tab.texts(css("#verdict p")) == ["Found 7 riders and 3 checkpoints."]
}

test "a smaller race, drawn here or in another tab, lets go of what was chosen in the last" {
  set_time_limit(120s)
  (tab, other) = (open_tab("/"), open_tab("/"))
  for each_tab in [tab, other] {
    each_tab.set_reduced_motion(true)
    each_tab.click(css("#crossings button", text: "Nele Wouters"))
    each_tab.focus(css("canvas"))
    for _ in 0..6 { each_tab.press("right") }
  }

  enter_race(other, "Club ride", club_times)
  wait(1s)
  for each_tab in [tab, other] {
    expect heading(each_tab) == ["Club ride", club_headline]
    expect each_tab.count(css("#followed")) == 0 and each_tab.texts(css("#fan")).join("") == ""
  }
}

test "a race is drawn even if it can't be saved" {
  tab = open_tab("/")
  tab.set_storage_full(true)
  enter_race(tab, "Club ride", club_times)
  expect heading(tab) == ["Club ride", club_headline]
}

test "Escape and then Tab leave the times, without closing the editor" {
  tab = open_tab("/")
  tab.click("Paste your times")
  paste_times(tab, club_times)
  tab.press("escape")
  tab.press("tab")
  expect tab.count(css("dialog")) == 1 and not tab.is_focused("Times")
}

test "the keys alone reach every control of the editor, and draw the race" {
  tab = open_tab("/")
  tab.focus("Paste your times")
  tab.press("enter")
  paste_times(tab, club_times)
  controls = tab.count(css("dialog :is(input, textarea, button)"))
  var reached = Set<Text>()
  for _ in 0..2 * controls {
    if tab.count(css("textarea:focus")) == 1 { tab.press("escape") }
    tab.press("tab")
    for label in ["Name of the race", "Times", "Open a file", "Cancel", "Draw the race"] {
      if tab.is_visible(label) and tab.is_focused(label) { reached.add(label) }
    }
  }

  expect reached.size == 5
  tab.press_in("Draw the race", "enter")
  expect heading(tab) == ["Your race", club_headline]
}

test "a draft outlasts a reload" {
  tab = open_tab("/")
  tab.click("Paste your times")
  paste_times(tab, club_times)
  tab.reload()
  tab.click("Paste your times")
  expect tab.value("Times") == club_times
}

test "a look at the editor doesn't bring an old race back over another tab's" {
  set_time_limit(120s)
  (tab, other) = (open_tab("/"), open_tab("/"))
  enter_race(tab, "Old", club_times)
  tab.click("Edit the times")
  tab.press_in("Name of the race", "escape")
  enter_race(other, "New", club_times)
  wait(1s)
  tab.click("Edit the times")
  expect tab.value("Name of the race") == "New"
}

test "the sample asks before it replaces somebody's times" {
  tab = open_tab("/")
  tab.click("Paste your times")
  paste_times(tab, club_times)
  tab.click("Fill in the sample")
  tab.click("Keep mine")
  expect tab.value("Times") == club_times
  tab.click("Fill in the sample")
  tab.click("Replace")
  expect tab.value("Name of the race") == "Ronde van de Zeedijk"
}

// What can happen between one look at the editor and the next.
type Ending = escape | reload | new_tab | cancel | draw

test "the editor opens on the last thing that was typed, unless it was canceled" {
  set_time_limit(180s)
  (has_typed, ending) = (each(false, true), each(Ending.all))
  var tab = open_tab("/")
  enter_race(tab, "Drawn", club_times)
  tab.click("Edit the times")
  if has_typed { tab.type("Name of the race", "Typed") }
  match ending {
    :escape => tab.press_in("Name of the race", "escape")
    :reload => tab.reload()
    :new_tab => {
      tab.close()
      tab = open_tab("/")
    }
    :cancel => tab.click("Cancel")
    :draw => tab.click("Draw the race")
  }

  expect heading(tab)[0] == if has_typed and ending == :draw { "Typed" } else { "Drawn" }
  tab.click("Edit the times")
  expect tab.value("Times") == club_times
  expect tab.value("Name of the race")
    == if has_typed and ending != :cancel { "Typed" } else { "Drawn" }
}

test "the complaint about a file goes once the times are pasted instead" {
  tab = open_tab("/")
  tab.add_file("race.xlsx", "application/zip", [0x50, 0x4b, 0xff, 0xfe])
  tab.click("Paste your times")
  tab.drop_files("Times", ["race.xlsx"])
  wait(1s)
  paste_times(tab, club_times)
  expect tab.texts(css("#verdict p")) == ["Found 7 riders and 3 checkpoints."]
}

test "a saved sheet that can't be read is owned up to, and can be mended" {
  tab = open_tab("/")
  expect tab.count(css("#unreadable")) == 0
  tab.store(
    :local,
    "race",
    `{"title": "Club ride", "times": "Rider,A,B\nAnn,2:00,1:00\nBea,1:00,2:00"}`,
  )
  tab.reload()
  expect tab.texts(css("#unreadable"))
    == ["Your saved times can’t be read, so this is the sample. Edit the times to see why."]
  tab.click("Edit the times")
  expect tab.has_text(css("#verdict"), "Line 2: Ann at B")
  paste_times(tab, club_times)
  tab.click("Draw the race")
  expect heading(tab) == ["Club ride", club_headline] and tab.count(css("#unreadable")) == 0
}

test "a saved sheet with a two-line remark opens again" {
  tab = open_tab("/")
  times = `Rider,A,B,Remark\nAnn,10:00,20:00,\"Puncture, km 40\nchanged bike\"\nBea,10:00,20:00,`
  tab.store(:local, "race", `{"title": "Club ride", "times": "` + times + `"}`)
  tab.reload()
  expect heading(tab)
    == ["Club ride", "2 riders stayed in one pack. Ann and Bea led at B, in a pack of 2."]
}

test "the notes on a zero and on lines with no times are in the editor, and below the picture" {
  tab = open_tab("/")
  tab.click("Paste your times")
  paste_times(
    tab,
    "Rider,Mill,Finish\nElite,,\nAnn,20:00,40:00\nBea,0:00:00,40:00\nCy,20:01,40:00\nDee,DNS,\n"
      + "Timed by Acme",
  )
  notes: List<Text> = [
    "At Mill, zero is taken as the time of Bea. Empty the cell if the time was missed.",
    "Elite and Timed by Acme have no time and no word such as DNS, so they count as missing riders.",
  ]

  expect tab.texts(css("#verdict p")) == ["Found 6 riders and 2 checkpoints."] + notes
  tab.click("Draw the race")
  expect tab.texts(css("#notes")) == [notes.join(" ")]
  expect table_rows(tab)[..2] == ["1|Ann|+20:00|+0:00", "1|Bea|+0:00|+0:00"]
}

test "the editor shows the first five notes, and the page shows them all in the same order" {
  times = """
    Rider,Team,Code,Status,Mill km 30,Dike,Finish
    Ann,Tern,TRN,HD,20:00,30:00,40:00
    Ann,+0:10,ABD,,20:00,30:00,40:30
    Bea,Tern,,,0:00,30:00,41:00
    Cy,Tern,,,,,
    """
  beginnings: List<Text> = [
    "Not used as checkpoints: Code, Status",
    "Code isn’t read as a status",
    "Under Status, “HD”",
    "Under Team, “+0:10” on line 3",
    "At Mill km 30, zero",
    "Cy has no time",
    "The checkpoints are evenly spaced",
    "Ann is on 2 lines",
  ]

  notes = notes_in(times)
  expect notes.size == beginnings.size
  for at, note in notes { expect note.starts_with(beginnings[at]) }

  tab = open_tab("/")
  tab.click("Paste your times")
  paste_times(tab, times)
  expect tab.texts(css("#verdict p"))[1..] == notes[..5]
  tab.click("Draw the race")
  expect tab.texts(css("#notes")) == [notes.join(" ")]
  expect tab.texts(css("#tally")) == ["3 finished, 1 missing"]
}

test "README.md's example is drawn as it says there" {
  times = """
    Rider,   Team,  Start km 0, Bridge km 40, Finish km 85
    Ann Lee, Tern,  0:00,       58:12,        2:03:40
    Bea Roy, Tern,  0:00,       ,             2:04:55
    Cy Diaz, Atlas, 0:00,       59:30,        DNF
    """
  tab = open_tab("/")
  enter_race(tab, "", times)
  expect tab.texts(css("#headline"))
    == ["3 riders broke into as many as 2 packs. Ann Lee led at Finish, alone by 1:15."]
  expect tab.texts(css("#tally")) == ["2 finished, 1 DNF"] and tab.count(css("#notes")) == 0
  expect table_rows(tab) == [
    "1|Ann Lee|Tern|+0:00|+0:00|+0:00",
    "2|Bea Roy|Tern|+0:00|missing|+1:15",
    "DNF|Cy Diaz|Atlas|+0:00|+1:18|out",
  ]
}
