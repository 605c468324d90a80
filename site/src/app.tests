import test_tabs { css, open_tab, wait }
import ./helpers/pages { enter_race, gap_slider, save_picture }
import ./helpers/sheets { untimed_leader, windy_day }

with test_tabs

test "the page opens on the sample, and the slider changes its packs" {
  tab = open_tab("/")
  expect tab.texts(css("#headline"))
    == ["72 riders broke into as many as 6 packs. Lotte Verhaegen led at Finish, alone by 0:21."]
  tab.type(gap_slider, "21")
  expect tab.has_text(css("#headline"), "Lotte Verhaegen led at Finish, in a pack of 8.")
}

test "the tally counts the whole field, whatever the table is showing" {
  tab = open_tab("/")
  expect tab.texts(css("#tally")) == ["68 finished, 3 DNF, 1 missing"]
  tab.type(css("#riders input"), "Pien Mulder")
  wait(1s)
  expect tab.texts(css("#riders td:first-child")) == ["DNF"]
  expect tab.texts(css("#tally")) == ["68 finished, 3 DNF, 1 missing"]
}

test "the tally agrees with the Places, whatever the gap" {
  tab = open_tab("/")
  enter_race(tab, "", windy_day)
  for gap in ["10", "0", "90"] {
    tab.type(gap_slider, gap)
    expect tab.texts(css("#riders td:first-child")).join(" ") == "1 2 DSQ OTL DNF DNF DNS"
    expect tab.texts(css("#riders td:nth-child(2)")).join(" ") == "Ann Bea Cy Dee Eve Fay Gus"
    expect tab.texts(css("#tally")) == ["2 finished, 2 DNF, 1 DNS, 1 DSQ, 1 OTL"]
  }
}

test "on a phone, the tally is whole and under the headline, and overlaps nothing" {
  set_time_limit(120s)
  tab = open_tab("/")
  tab.resize(390, 800)
  enter_race(tab, "", windy_day)
  if each(false, true) { tab.click("Follow Ann") }
  (line, above) = (tab.bounding_box(css("#tally")), tab.bounding_box(css("#headline")))
  expect line.x >= 0.0 and line.x + line.width <= 390.0 and line.y >= above.y + above.height
  expect not tab.overflows_horizontally(css("html, #tally"))
  for other in tab.bounding_boxes(css(".heading h2, .gap, .search, #picture")) {
    expect not line.overlaps(other)
  }
}

test "the report names who crossed alone, and accounts for each split" {
  tab = open_tab("/")
  expect tab.texts(css("#crossings h3")) == ["Solo moves"]
  expect tab.texts(css("#crossings button")).size == 5
  expect tab.texts(css("#crossings p")) == [
    "Inès Marchand bridged alone from the peloton at Old Mill (+1:02) "
      + "to the lead group at Sea Dike (+0:00).",
    "Signe Dahl bridged alone from the second chase group at Sea Dike (+1:55) "
      + "to the lead group at Polder Road (+0:00). "
      + "Lucía Prado missed a checkpoint on the way, and may have come along unseen.",
    "Sanne Kuiper dropped back alone from the first chase group at Lighthouse (+0:37) "
      + "to the peloton at Swing Bridge (+2:08).",
    "Niamh Doyle bridged alone from the first chase group at Swing Bridge (+0:44) "
      + "to the lead group at Dunes (+0:00).",
    "Nele Wouters dropped back alone from the third chase group at Cobbles (+3:07) "
      + "to the fourth chase group at Finish (+4:56).",
  ]

  expect tab.texts(css("#ledger li:nth-child(4) p")) == [
    "The peloton of 66 split into 16, 23, 26 and 1 out.",
    "The lead group of 6 formed from 5 and 1.",
    "Pien Mulder left the race.",
  ]

  tab.type(gap_slider, "90")
  expect tab.texts(css("#ledger p"))[1] == "No pack split or merged."
}

test "the table and the report say where the leader wasn't timed, and guess no time" {
  tab = open_tab("/")
  enter_race(tab, "", untimed_leader)
  expect tab.texts(css("#riders th"))[2..]
    == ["Mill", "Bridge (leader not timed)", "Dike (leader not timed)", "Finish"]
  expect tab.texts(css("#riders td"))[..12] == [
    "1", "Ann", "+0:00", "missing", "missing", "+0:00",
    "2", "Bea", "+5:00", "+0:00", "+0:00", "+5:00",
  ]

  expect tab.texts(css("#ledger li:nth-child(3) p"))
    == ["Ann led at Mill, but has no time at Dike.", "No time here for Ann."]

  enter_race(tab, "", untimed_leader.replace("20:00,,,1:20:00", "20:00,DNF,,"))
  expect tab.texts(css("#riders th"))[2..] == ["Mill", "Bridge", "Dike", "Finish"]
}

const three_ways = """
  Rider,Mill,Bridge,Finish
  Ann,10:00,20:00,30:00
  Bea,10:00,20:00,30:00
  Cy,11:00,20:30,30:00
  Dee,11:00,21:00,31:00
  Eve,10:00,21:30,31:00
  Fay,11:00,21:00,31:00
  Gus,11:00,22:00,33:00
  Hal,13:00,23:00,33:00
  Ida,13:00,23:00,33:00
  """

test "the list gives each way of crossing its own words and its own sign" {
  tab = open_tab("/")
  enter_race(tab, "", three_ways)
  expect tab.texts(css("#crossings p")) == [
    "Cy bridged alone from the first chase group at Mill (+1:00) "
      + "to the lead group at Finish (+0:00).",
    "Eve crossed alone from the lead group at Mill (+0:00) "
      + "to the first chase group at Finish (+1:00).",
    "Gus dropped back alone from the first chase group at Mill (+1:00) "
      + "to the second chase group at Finish (+3:00).",
  ]

  // These are the outlines of a rising arrow, a level one and a falling one.
  expect [1, 2, 3].map(
    row => tab.attribute(css("#crossings li:nth-child({row}) path"), "d") else ""
  )
    == [
      "M16 7h6v6M22 7l-8.5 8.5-5-5L2 17",
      "M18 8L22 12L18 16M2 12H22",
      "M16 17h6v-6M22 17l-8.5-8.5-5 5L2 7",
    ]
}

test "a rider who's found by name is followed through a missed checkpoint" {
  tab = open_tab("/")
  tab.type("Follow a rider", "lucia")
  tab.press("enter")
  expect tab.texts(css("#followed h3")) == ["Lucía Prado"]
  expect tab.texts(css("#followed strong"))[3..6] == ["+1:10", "missing", "+0:04"]
  expect tab.texts(css("#followed li span"))[3..5] == ["first chase group", "lead group"]

  tab.click(css("#crossings button", text: "Signe Dahl"))
  expect tab.texts(css("#followed h3")) == ["Signe Dahl"]
  tab.click("Stop following")
  expect tab.count(css("#followed")) == 0
}

test "the picture is saved as a poster, under the race's name" {
  set_time_limit(120s)
  file = save_picture(open_tab("/"))
  expect file.name == "Ronde van de Zeedijk.png"
  expect file.body[1..4] == "PNG".bytes
    and file.body.be32(16) == 3200
    and file.body.be32(20) == 1800
}

test "no jumble of clicks and keys breaks the page" {
  set_time_limit(180s)
  tab = open_tab("/")
  tab.set_frame_rate(2)
  tab.run_random_steps(60)
}
