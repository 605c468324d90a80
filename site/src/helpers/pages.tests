// Steps to take on the page, and ways to read it back.
import test_tabs { BrowserTab, TestFile, css, wait }

pub const gap_slider = "Longest gap within a pack, in seconds"

// The colors of a race's first two packs.
pub const blue = "#4f9dde"
pub const yellow = "#f6c945"

pub fn paste_times(tab: BrowserTab, times: Str) {
  tab.type("Times", "")
  tab.paste("Times", times)
}

pub fn enter_race(tab: BrowserTab, title: Str, times: Str) {
  tab.click(css("#edit"))
  tab.type("Name of the race", title)
  paste_times(tab, times)
  tab.click("Draw the race")
}

pub fn enter_laps(tab: BrowserTab, times: Str) {
  tab.click(css("#edit"))
  paste_times(tab, times)
  tab.click("Lap times")
  tab.click("Draw the race")
}

// The browser packs a PNG in real time, while a wait on the page's clock is over at once. So this
// asks again and again, and each question takes a few real milliseconds.
pub fn save_picture(tab: BrowserTab) -> TestFile {
  earlier = tab.downloads().size
  tab.click("Save picture")
  for _ in 0..10_000 {
    if tab.downloads().size > earlier { break }
    wait(100ms)
  }

  files = tab.downloads()
  expect files.size == earlier + 1
  files[earlier]
}

// Each row of the table of riders, with a bar between its cells.
pub fn table_rows(tab: BrowserTab) -> List<Text> {
  tab.texts(css("#riders td")).chunks(tab.count(css("#riders th"))).list().map(row => row.join("|"))
}
