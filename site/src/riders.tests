import test_tabs { css, open_tab }
import ./pages { club_times, enter_race }

with test_tabs

test "the table has each rider's gaps, shares a tied place, and tells missing from out" {
  tab = open_tab("/")
  enter_race(tab, "", club_times.replace("30:02", "30:01"))
  expect tab.texts(css("#riders td")).chunks(6).list().map(row => row.join("|")) == [
    "1|Ann|Tern|+0:00|+0:00|+0:00",
    "2|Bea|Tern|+0:00|+0:04|+0:01",
    "2|Cy|Atlas|+0:00|+1:00|+0:01",
    "4|Dee|Atlas|+0:00|missing|+2:00",
    "5|Gus||+0:00|+1:02|+2:03",
    "|Eve|Atlas|+0:00|+1:01|out",
    "|Fay||+0:00|missing|missing",
  ]

  tab.click("Follow Gus")
  expect tab.texts(css("#followed h3")) == ["Gus"]
}
