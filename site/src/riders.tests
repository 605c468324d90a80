import test_tabs { css, open_tab }
import ./helpers/pages { enter_race, table_rows }
import ./helpers/sheets { club_times }

with test_tabs

test "the table has each rider's gaps, shares a tied place, and tells missing from out" {
  tab = open_tab("/")
  enter_race(tab, "", club_times.replace("30:02", "30:01"))
  expect table_rows(tab) == [
    "1|Ann|Tern|+0:00|+0:00|+0:00",
    "2|Bea|Tern|+0:00|+0:04|+0:01",
    "2|Cy|Atlas|+0:00|+1:00|+0:01",
    "4|Dee|Atlas|+0:00|missing|+2:00",
    "5|Gus||+0:00|+1:02|+2:03",
    "DNF|Eve|Atlas|+0:00|+1:01|out",
    "missing|Fay||+0:00|missing|missing",
  ]

  tab.click("Follow Gus")
  expect tab.texts(css("#followed h3")) == ["Gus"]
}

const with_statuses = """
  Rider,Status,Mill,Finish
  Ann,DSQ,20:00,40:00
  Bea,,20:00,40:30
  Cy,,20:00,40:31
  Dee,otl,20:00,55:00
  Eve,DNF,20:00,
  """

test "a finisher with a status has that word for a place, and is marked in the headline" {
  tab = open_tab("/")
  enter_race(tab, "", with_statuses)
  expect table_rows(tab) == [
    "1|Bea|+0:00|+0:30",
    "2|Cy|+0:00|+0:31",
    "DSQ|Ann|+0:00|+0:00",
    "OTL|Dee|+0:00|+15:00",
    "DNF|Eve|+0:00|out",
  ]

  expect tab.texts(css("#headline"))
    == ["5 riders broke into as many as 3 packs. Ann (DSQ) led at Finish, alone by 0:30."]

  tab.click(css("#riders th button", text: "Place"))
  expect tab.texts(css("#riders td:first-child")) == ["1", "2", "DSQ", "OTL", "DNF"]
}
