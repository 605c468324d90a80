import test_tabs { BrowserTab, becomes_true, css, open_blank_tab, open_tab, wait }
import ./colors { asphalt, chalk, out_tint }
import ./helpers/pages { blue, enter_laps, enter_race, gap_slider, yellow }
import ./helpers/sheets { big_field, club_times, many_laps, untimed_leader }

with test_tabs

// The window is sized so that the canvas is 1200 by 600. The sample's road then runs from 96 to
// 1136, and the leaders are 96 from the top.
fn open_sample() -> BrowserTab {
  tab = open_tab("/")
  tab.resize(1252, 830)
  wait(1s)
  tab
}

fn point(tab: BrowserTab, x: F64, y: F64) {
  tab.point_at(css("canvas"), x, y)
  wait(1s)
}

fn click(tab: BrowserTab, x: F64, y: F64) {
  point(tab, x, y)
  tab.pointer_down()
  tab.pointer_up()
  wait(1s)
}

fn fan_text(tab: BrowserTab) -> Text { tab.texts(css("#fan")).join("") }

test "hovering fans a ribbon into its riders, until the pointer leaves" {
  tab = open_sample()
  point(tab, 1136.0, 97.0)
  expect fan_text(tab) == "Alone in front at Finish: 1 rider. Lotte Verhaegen."
  point(tab, 160.0, 200.0)
  expect fan_text(tab).starts_with("From Start to Old Mill: 67 riders.")
  tab.hover(css("h1"))
  expect fan_text(tab) == ""
}

test "a click pins a fan, and another click or Escape closes it" {
  tab = open_sample()
  click(tab, 1136.0, 97.0)
  point(tab, 160.0, 200.0)
  expect fan_text(tab).starts_with("Alone in front")
  click(tab, 160.0, 500.0)
  expect fan_text(tab) == ""
  click(tab, 1136.0, 97.0)
  tab.press("escape")
  expect fan_text(tab) == ""
}

test "the arrow keys go from pack to pack, and a fan follows a change of gap" {
  tab = open_sample()
  tab.focus(css("canvas"))
  for _ in 0..2 { tab.press("right") }
  tab.press("up")
  expect fan_text(tab).starts_with("The lead group at Old Mill: 5 riders.")
  tab.type(gap_slider, "90")
  expect fan_text(tab).starts_with("The peloton at Old Mill: 72 riders.")
}

fn followed(tab: BrowserTab) -> List<Text> { tab.texts(css("#followed h3")) }

test "a cyclist in a pinned fan can be picked, and Escape then undoes one thing at a time" {
  tab = open_sample()
  click(tab, 1136.0, 97.0)
  click(tab, 950.0, 97.0)
  expect followed(tab) == ["Lotte Verhaegen"] and fan_text(tab) == ""

  click(tab, 160.0, 200.0)
  tab.press("escape")
  expect followed(tab) == ["Lotte Verhaegen"] and fan_text(tab) == ""
  tab.press("escape")
  expect followed(tab).is_empty()
}

test "on a phone the road runs down the page, and a tap opens a fan" {
  tab = open_blank_tab()
  tab.add_touch_screen()
  tab.resize(390, 800)
  tab.set_reduced_motion(true)
  tab.visit("/")
  wait(1s)
  expect not tab.overflows_horizontally(css("html"))
  tab.finger_down(css("canvas"), 100.0, 56.0)
  tab.finger_up()
  wait(1s)
  expect fan_text(tab).starts_with("The peloton at Start: 72 riders.")
}

fn color(tab: BrowserTab, x: F64, y: F64) -> Text {
  pixel = tab.color_at(css("canvas"), x, y)
  "#{pixel.r.hex(2)}{pixel.g.hex(2)}{pixel.b.hex(2)}"
}

test "a replay uncovers the race, and ends by itself or at a click" {
  tab = open_sample()
  tab.set_frame_rate(4)
  enter_race(tab, "", club_times)
  tab.click("Replay")
  wait(1s)
  expect color(tab, 88.0, 100.0) == blue and color(tab, 1145.0, 100.0) == asphalt
  wait(3s)
  expect color(tab, 1145.0, 100.0) != asphalt and tab.is_visible("Replay")

  tab.click("Replay")
  click(tab, 1136.0, 100.0)
  expect color(tab, 1145.0, 100.0) != asphalt and fan_text(tab) == ""
}

// The road is 420 across. Seven lanes of 9 pixels leave 357 for the longest gap, of two minutes.
test "the canvas shows each pack at its width and its time, and marks those with no time" {
  tab = open_sample()
  enter_race(tab, "", club_times)
  tab.hover(css("h1"))
  wait(1s)
  expect tab.attribute(css("canvas"), "width") == "1200"

  // At the mill, two lead. Three more are a minute back, from 96 + 18 + 178.5 to 27 beyond that.
  expect [94.0, 97.0, 112.0, 115.0].map(y => color(tab, 625.0, y))
    == [asphalt, yellow, yellow, asphalt]
  expect [291.0, 294.0, 318.0, 321.0].map(y => color(tab, 625.0, y))
    == [asphalt, blue, blue, asphalt]

  // Eve's cross is at the finish, and not at the mill, where two are only missing.
  expect color(tab, 1136.0, 582.0) == out_tint and color(tab, 616.0, 582.0) == asphalt
  expect color(tab, 616.0, 554.0) != asphalt
  point(tab, 616.0, 550.0)
  expect fan_text(tab) == "Missing at Mill: 2 riders. Dee, Fay."
}

test "a drag or an interrupted touch pins nothing, and the next click still does" {
  tab = open_sample()
  point(tab, 160.0, 200.0)
  tab.pointer_down()
  point(tab, 1136.0, 97.0)
  tab.pointer_up()
  tab.finger_down(css("canvas"), 160.0, 200.0)
  tab.cancel_touch()
  tab.hover(css("h1"))
  expect fan_text(tab) == ""

  click(tab, 1136.0, 97.0)
  tab.hover(css("h1"))
  expect fan_text(tab).starts_with("Alone in front")
}

test "a click on a caption follows its rider" {
  tab = open_sample()
  click(tab, 310.0, 128.0)
  expect followed(tab) == ["Inès Marchand"]
}

test "ribbons join the packs, and move when the front is magnified" {
  tab = open_sample()
  enter_race(tab, "", club_times)
  tab.hover(css("h1"))
  wait(1s)

  // The chasers go from 114 to 292.5 across, so halfway to the mill they begin at 203.25.
  expect [198.0, 207.0, 226.0, 236.0].map(y => color(tab, 356.0, y))
    == [asphalt, blue, blue, asphalt]
  expect color(tab, 120.0, 100.0) == blue and color(tab, 590.0, 100.0) == yellow

  // Half of the longest gap is now 0.707 of the way across, at 96 + 18 + 252.4.
  tab.click("Magnify the front")
  wait(1s)
  expect [365.0, 368.0, 392.0, 395.0].map(y => color(tab, 625.0, y))
    == [asphalt, blue, blue, asphalt]
}

test "a followed rider is marked in their own lane, and a fan's seats cover the ribbons" {
  tab = open_sample()
  enter_race(tab, "", club_times)
  tab.click("Follow Gus")
  wait(1s)
  expect color(tab, 616.0, 306.0) == chalk and color(tab, 616.0, 100.0) != chalk

  // Gus is the middle one of three at the mill. This other point is in Bea's seat, over the
  // leaders.
  expect color(tab, 320.0, 101.0) != asphalt
  point(tab, 96.0, 120.0)
  expect color(tab, 320.0, 101.0) == asphalt
}

// Whether anything is painted on a line of pixels, which is longer than a dotted line's gaps.
fn has_paint(tab: BrowserTab, x: F64, y: F64) -> Bool {
  [0.0, 2.0, 4.0, 6.0].any(right => color(tab, x + right, y) != asphalt)
}

test "a lone rider has a ribbon, and those with no time have a line to the verge and back" {
  tab = open_sample()
  enter_race(tab, "", club_times)
  tab.hover(css("h1"))
  wait(1s)

  // Halfway to the finish, Cy is going from 297 across to 118.5.
  expect color(tab, 876.0, 207.0) != asphalt

  // Dee and Fay go from 150 to the verge at 550. Then Dee comes back to 493.5, and Fay stays.
  expect [338.0, 350.0, 362.0].map(y => color(tab, 356.0, y) != asphalt) == [false, true, false]
  expect [512.0, 522.0, 532.0].map(y => color(tab, 876.0, y) != asphalt) == [false, true, false]
  expect has_paint(tab, 872.0, 550.0) and not has_paint(tab, 872.0, 556.0)
}

// The canvas is 368 by 560, so the road is 222 across. Seven lanes of 9 leave 159 for two minutes.
test "a phone shows each pack at its width and its time too, and marks those with no time" {
  tab = open_tab("/")
  tab.resize(390, 800)
  enter_race(tab, "", club_times)
  tab.hover(css("h1"))
  wait(1s)
  expect tab.attribute(css("canvas"), "width") == "368"

  // At the mill, two lead from 84. The three who are a minute back begin at 84 + 18 + 79.5.
  expect [82.0, 85.0, 100.0, 103.0].map(x => color(tab, x, 296.0))
    == [asphalt, yellow, yellow, asphalt]
  expect [180.0, 183.0, 207.0, 210.0].map(x => color(tab, x, 296.0))
    == [asphalt, blue, blue, asphalt]
  expect color(tab, 352.0, 516.0) == out_tint and color(tab, 352.0, 286.0) == asphalt
  expect color(tab, 330.0, 286.0) != asphalt
}

// Two riders do 40 laps together. A window shows 958 of the canvas's 2188, and laps are 52 apart.
fn open_long_course() -> BrowserTab {
  tab = open_tab("/")
  tab.resize(1000, 830)
  tab.set_reduced_motion(true)
  times = List.filled_by(40, lap => "{lap}:00").join(",")
  enter_race(
    tab,
    "",
    "Rider,{List.filled_by(40, lap => "Lap {lap}").join(",")}\nAnn,{times}\nBea,{times}",
  )
  wait(1s)
  tab
}

test "on a course that scrolls, a fan at the window's edge opens into the window" {
  tab = open_long_course()
  click(tab, 928.0, 100.0)
  expect fan_text(tab).starts_with("The peloton at Lap 16")
  click(tab, 740.0, 90.0)
  expect followed(tab) == ["Ann"]
}

test "on a course that scrolls, the arrow keys can reach the finish" {
  tab = open_long_course()
  tab.focus(css("canvas"))
  for _ in 0..40 { tab.press("right") }
  wait(1s)
  expect fan_text(tab).starts_with("The peloton at Lap 39")
  expect tab.bounding_box(css("canvas")).x + 2124.0 < 979.0
}

test "wherever the keys go along a course that scrolls, the pack and its fan are in the window" {
  set_time_limit(120s)
  tab = open_long_course()
  tab.focus(css("canvas"))
  tab.press("right")
  var lap = 0
  for goal in [9, 17, 28, 39, 22, 11, 0] {
    for _ in 0..(goal - lap).abs() {
      tab.press(if goal > lap { "right" } else { "left" })
    }

    lap = goal
    wait(1s)
    (left, along) = (21.0 - tab.bounding_box(css("canvas")).x, 96.0 + 52.0 * F64(lap))
    expect left < along < left + 958.0

    // The fan is on the side with more room, and its first seat begins 96 from the pack.
    click(tab, along + if along < left + 479.0 { 190.0 } else { -190.0 }, 90.0)
    expect followed(tab) == ["Ann"]
    tab.click("Stop following")
    click(tab, along, 100.0)
  }
}

test "with Shift, the arrow keys stop on the ribbons between two checkpoints" {
  tab = open_sample()
  tab.set_reduced_motion(true)
  enter_race(tab, "", club_times)
  tab.focus(css("canvas"))
  tab.press("right")
  tab.press("shift+right")
  expect fan_text(tab) == "From Start to Mill: 2 riders. Ann, Bea."
  tab.press("down")
  expect fan_text(tab) == "From Start to Mill: 3 riders. Cy, Eve, Gus."
  tab.press("left")
  expect fan_text(tab).starts_with("The peloton at Start")
}

// A flag is the only thing above the checkpoints' names, and the only amber there.
fn has_flag(tab: BrowserTab, x: F64) -> Bool {
  List
    .filled_by(6, right => tab.color_at(css("canvas"), x + F64(right), 17.0))
    .any(pixel => Int(pixel.r) - Int(pixel.b) > 30)
}

test "the canvas and the table flag a checkpoint, until a wider gap makes more riders leaders" {
  set_time_limit(120s)
  tab = open_sample()
  enter_race(tab, "", untimed_leader.replace("Ann,20:00", "Ann,24:45"))
  tab.hover(css("h1"))
  wait(1s)
  expect [96.0, 442.0, 789.0, 1136.0].map(x => has_flag(tab, x)) == [false, true, true, false]
  expect tab.texts(css("#riders th"))[3] == "Bridge (leader not timed)"

  tab.type(gap_slider, "15")
  wait(1s)
  expect not has_flag(tab, 442.0) and tab.texts(css("#riders th"))[3] == "Bridge"
}

// The canvas is 1342 wide, so the road runs from 96 to 1278. Three digits take 13 on each side.
test "a count of three digits has ribbon to spare on both sides, which can be pointed at" {
  tab = open_tab("/")
  tab.resize(1400, 830)
  enter_race(tab, "", big_field())
  tab.hover(css("h1"))
  wait(1s)
  expect tab.attribute(css("canvas"), "width") == "1342"
  for along in [96.0, 1278.0] {
    expect [-18.0, -15.0, 14.0, 17.0].all(offset => color(tab, along + offset, 170.0) == blue)
  }

  expect [75.0, 77.0, 1296.0, 1298.0].map(x => color(tab, x, 110.0))
    == [asphalt, blue, blue, asphalt]
  point(tab, 1294.0, 110.0)
  expect fan_text(tab).starts_with("The peloton at Finish: 117 riders.")
}

fn follow_over_24_laps(window_width: Int) -> BrowserTab {
  tab = open_tab("/")
  tab.resize(window_width, 830)
  enter_laps(tab, many_laps(24, "2:42.345"))
  tab.click("Follow Bea")
  wait(1s)
  expect tab.texts(css("#followed strong")) == List.filled(24, "+1:12.345")
  tab
}

// The laps with a plate above them, where they're 52 apart.
fn tagged_laps(tab: BrowserTab) -> List<Int> {
  List
    .filled_by(24, lap => lap + 1)
    .filter(lap => color(tab, 44.0 + 52.0 * F64(lap), 486.0) == chalk)
}

// The window shows 1310 of the canvas's 1356. The last lap is at 1292, and a plate is 82 wide.
test "a followed rider's times are left out where they'd overlap, and the window cuts none" {
  set_time_limit(120s)
  tab = follow_over_24_laps(1366)

  // The last plate has slid back from the edge, as far as Lap 23.
  expect tagged_laps(tab) == [1, 3, 5, 7, 9, 11, 13, 15, 17, 19, 21, 23, 24]
  expect [1226.0, 1232.0, 1306.0, 1312.0].map(x => color(tab, x, 486.0) == chalk)
    == [false, true, true, false]

  tab.scroll_by(css("#course"), 100.0, 0.0)
  expect becomes_true(5s, () => color(tab, 1328.0, 486.0) == chalk)
  expect tagged_laps(tab) == [2, 4, 6, 8, 10, 12, 14, 16, 18, 20, 22, 24]
}

test "on a phone, where the laps are 140 apart, each has its time" {
  set_time_limit(120s)
  tab = follow_over_24_laps(390)
  for lap in 0..24 { expect color(tab, 301.0, 31.0 + 140.0 * F64(lap)) == chalk }
}
