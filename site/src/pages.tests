// Steps that page tests share.
import test_tabs { BrowserTab, TestFile, css, wait }

pub const gap_slider = "Longest gap within a pack, in seconds"

// Cy bridges to the leaders. Dee misses the mill, Eve stops, and Fay is never seen after the start.
pub const club_times = """
  Rider,Team,Start km 0,Mill km 10,Finish km 20
  Ann,Tern,0:00,15:00,30:00
  Bea,Tern,0:00,15:04,30:02
  Cy,Atlas,0:00,16:00,30:01
  Dee,Atlas,0:00,,32:00
  Eve,Atlas,0:00,16:01,DNF
  Fay,,0:00,,
  Gus,,0:00,16:02,32:03
  """

// Ann leads by five minutes, but isn't timed at the bridge or the dike.
pub const untimed_leader = """
  Rider,Mill,Bridge,Dike,Finish
  Ann,20:00,,,1:20:00
  Bea,25:00,45:00,1:05:00,1:25:00
  Cy,25:00,45:00,1:05:00,1:25:00
  """

pub fn paste_times(tab: BrowserTab, times: Str) {
  tab.type("Times", "")
  tab.paste("Times", times)
}

pub fn enter_race(tab: BrowserTab, title: Str, times: Str) {
  tab.click(css("#edit"))
  tab.type("Name of the race", title)
  paste_times(tab, times)
  tab.click("Draw the race")
}

pub fn enter_laps(tab: BrowserTab, times: Str) {
  tab.click(css("#edit"))
  paste_times(tab, times)
  tab.click("Lap times")
  tab.click("Draw the race")
}

// The browser packs a PNG in real time, while a wait on the page's clock is over at once. So this
// asks again and again, and each question takes a few real milliseconds.
pub fn save_picture(tab: BrowserTab) -> TestFile {
  earlier = tab.downloads().size
  tab.click("Save picture")
  for _ in 0..10_000 {
    if tab.downloads().size > earlier { break }
    wait(100ms)
  }

  files = tab.downloads()
  expect files.size == earlier + 1
  files[earlier]
}

// Each row of the table of riders, with a bar between its cells.
pub fn table_rows(tab: BrowserTab) -> List<Text> {
  tab.texts(css("#riders td")).chunks(tab.count(css("#riders th"))).list().map(row => row.join("|"))
}
