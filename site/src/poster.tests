import test_tabs { BrowserTab, css, open_tab }
import ./colors { amber }
import ./crossings { find_crossings }
import ./geometry { Rect }
import ./helpers/bitmaps { Bitmap, read_png }
import ./helpers/pages { blue, enter_laps, enter_race, gap_slider, save_picture, yellow }
import ./helpers/reading { story_in }
import ./helpers/sheets { club_times, many_laps, untimed_leader, windy_day }

with test_tabs

fn open_club_race() -> BrowserTab {
  tab = open_tab("/")
  enter_race(tab, "Club run", club_times)
  tab
}

fn save(tab: BrowserTab) -> Bitmap { read_png(save_picture(tab).body) }

// The picture is 1600 by 736, and starts 112 down the poster. The file has two pixels for each.
fn color(poster: Bitmap, x: Int, y: Int) -> Text { poster.color(2 * x, 2 * (112 + y)) }

// The road runs from 96 to 1536, and is 556 across. Seven lanes of 9 leave 493 for two minutes.
test "the poster shows each pack at its width and its time, and marks those with no time" {
  set_time_limit(120s)
  tab = open_club_race()
  poster = save(tab)

  // At the mill, two lead. Three more are a minute back, from 96 + 18 + 246.5 to 27 beyond that.
  // The faint line for one minute is at 360.
  expect [95, 96, 113, 114].map(y => color(poster, 826, y)) == [asphalt, yellow, yellow, asphalt]
  expect [359, 361, 387, 388].map(y => color(poster, 826, y)) == [asphalt, blue, blue, asphalt]

  // Their ribbon is halfway there at 237.25.
  expect [232, 241, 260, 270].map(y => color(poster, 456, y)) == [asphalt, blue, blue, asphalt]

  // Two have a ring at the mill, and Eve has a cross at the finish.
  expect color(poster, 820, 686) == missing_tint and color(poster, 816, 718) == asphalt
  expect color(poster, 1536, 718) == out_tint

  // Half of the longest gap is now 0.707 of the way across, at 96 + 18 + 348.6.
  tab.click("Magnify the front")
  magnified = save(tab)
  expect [461, 463, 488, 490].map(y => color(magnified, 826, y)) == [asphalt, blue, blue, asphalt]
  expect changed_parts(poster, magnified) == ["picture", "key"]
}

// No test can tell letters from pixels, so this finds which parts of a poster a change has reached.
fn changed_parts(before: Bitmap, after: Bitmap) -> List<Text> {
  parts: List<(Text, Int, Int)> = [
    ("title", 0, 65), ("subtitle", 65, 88), ("tally", 88, 112), ("picture", 112, 848),
    ("key", 848, 900),
  ]
  var changed = List<Text>()
  for (name, top, bottom) in parts {
    for y in 2 * top..2 * bottom {
      if before.row(y) != after.row(y) and not changed.has(name) { changed.push(name) }
    }
  }

  changed
}

test "the poster's lines follow the race's name, the gap and the rider who's followed" {
  set_time_limit(120s)
  tab = open_club_race()
  plain = save(tab)
  enter_race(tab, "Winter run", club_times)
  renamed = save(tab)
  expect changed_parts(plain, renamed) == ["title"]

  // The packs are the same with this gap.
  tab.type(gap_slider, "11")
  wider = save(tab)
  expect changed_parts(renamed, wider) == ["key"]

  // Gus is the middle one of three at the mill.
  tab.click("Follow Gus")
  following = save(tab)
  expect changed_parts(wider, following) == ["subtitle", "picture"]
  expect color(following, 816, 374) == chalk and color(wider, 816, 374) != chalk
}

test "the poster's tally follows the riders' words" {
  set_time_limit(120s)
  tab = open_club_race()
  before = save(tab)
  enter_race(tab, "Club run", club_times.replace("DNF", "OTL"))
  expect changed_parts(before, save(tab)) == ["tally"]
}

test "the poster's tally has clear ground all around it, and stays while a rider is followed" {
  set_time_limit(120s)
  tab = open_tab("/")
  enter_race(tab, "Windy jaunt", windy_day)
  plain = save(tab)
  tab.click("Follow Ann")
  following = save(tab)
  expect changed_parts(plain, following) == ["subtitle", "picture"]

  // These are measured from the top of the picture, which is just below the tally.
  expect has_color(plain, Rect { x: 56.0, y: -24.0, width: 400.0, height: 24.0 }, chalk)
  for poster in [plain, following] {
    for x in 0..1600 {
      expect [-47, -24, -1].all(y => color(poster, x, y) == asphalt)
    }

    for y in -24..0 { expect [54, 1544].all(x => color(poster, x, y) == asphalt) }
  }
}

test "the poster has each label and each caption, in its place" {
  set_time_limit(120s)
  story = story_in(club_times)
  scene = compose(story, find_crossings(story), Frame { width: 1600.0, height: 736.0 }, :even)
  [caption] = scene.captions else panic("only Cy crossed")
  expect caption.lines.map(line => line.text) == ["Cy", "bridged alone"]
  expect scene.labels
      .filter(label => label.rect.center().x == 816.0)
      .sorted_by(label => label.rect.y)
      .map(label => label.text)
    == ["Mill", "km 10", "2", "+1:00", "3", "2 missing"]

  poster = save(open_club_race())
  for label in scene.labels + caption.lines { expect has_color(poster, label.rect, label.color) }
}

test "the poster shows the flags, even if a rider is followed" {
  set_time_limit(120s)
  tab = open_tab("/")
  enter_race(tab, "", untimed_leader)
  if each(false, true) { tab.click("Follow Bea") }
  poster = save(tab)
  expect [96.0, 576.0, 1056.0, 1536.0].map(x => {
    has_color(poster, Rect { x: x - 38.0, y: 9.0, width: 76.0, height: 14.0 }, amber)
  }) == [false, true, true, false]
}

test "the key has a ring, a cross and a dashed line, each followed by its meaning" {
  set_time_limit(120s)
  poster = save(open_club_race())
  var inks = List<Text>()
  for x in 0..poster.width {
    ink = poster.color(x, pixel(879.5))
    is_solid = ink == missing_tint or ink == out_tint or ink == dust
    if is_solid and inks.last() != ink { inks.push(ink) }
  }

  expect inks == [missing_tint, dust, out_tint, dust, missing_tint, dust]
  expect [Sign.ring, :cross, :dashes].map(sign => "{sign.meaning.cut(':').0}")
    == ["Missing", "Out of the race", "Dashed line"]
}

// Whether a pixel is a blend of a label's ink and its ground, with no third color.
fn is_blend(found: Str, ink: Str, ground: Str) -> Bool {
  shares = [1, 3, 5].map(at => {
    [seen, full, bare] = [found, ink, ground].map(
      hex => F64(hex[at..at + 2].parse_digits(16) else panic("it's a color"))
    ) else panic("there are three")
    (seen - bare) / (full - bare)
  })

  shares.all(share => (share - shares[0]).abs() < 0.06)
}

// The leaders and the chasers swap places on each leg, so their ribbons cross the label between.
test "no ribbon shows through a label" {
  set_time_limit(120s)
  var times = "Rider,{List.filled_by(18, at => "C{at}").join(",")}"
  for number in 0..63 {
    seconds = if number < 30 { [10, 50] } else if number < 60 { [50, 10] } else { [30, 30] }
    times += "\nR{number},{List.filled_by(18, at => "{at}:{seconds[at % 2]}").join(",")}"
  }

  tab = open_tab("/")
  enter_race(tab, "", times)
  poster = save(tab)
  scene = compose(story_in(times), [], Frame { width: 1600.0, height: 736.0 }, :even)
  labels = scene.labels.filter(label => label.text == "3 riders +0:20")
  expect labels.size >= 2
  for label in labels {
    letters = Rect.around(label.rect.center(), 84.0, 10.0)
    for y in pixel(112.0 + letters.y)..pixel(112.0 + letters.y + letters.height) {
      for x in pixel(letters.x)..pixel(letters.x + letters.width) {
        expect is_blend(poster.color(x, y), label.color, asphalt)
      }
    }
  }
}

// Where each stretch of chalk begins and ends, along one line of the picture.
fn chalk_stretches(poster: Bitmap, y: Int) -> List<(Int, Int)> {
  var stretches = List<(Int, Int)>(), start = 0
  for x in 0..1600 {
    if color(poster, x, y) == chalk { continue }
    if start < x { stretches.push((start, x)) }
    start = x + 1
  }

  stretches
}

// Bea's line is 647.5 across, so her times' plates begin at 620.5, and their letters below 623.
test "in a race of many laps, each of a followed rider's times has a whole plate to itself" {
  set_time_limit(120s)
  (laps, first, time, plate) = each((50, "2:42", "+1:12", 48), (24, "2:42.345", "+1:12.345", 81))
  tab = open_tab("/")
  enter_laps(tab, many_laps(laps, first))
  tab.click("Follow Bea")
  expect tab.texts(css("#followed strong")) == List.filled(laps, "{time}")

  plates = chalk_stretches(save(tab), 623)
  expect plates.size == laps / 2
  expect plates.all(((start, end)) => (end - start - plate).abs() <= 2)
  expect plates.last() is some((start, end)) and start < 1536 < end
}

fn has_color(poster: Bitmap, rect: Rect, wanted: Str) -> Bool {
  for y in pixel(112.0 + rect.y)..pixel(112.0 + rect.y + rect.height) {
    for x in pixel(rect.x)..pixel(rect.x + rect.width) {
      if poster.color(x, y) == wanted { return true }
    }
  }

  false
}

fn pixel(position: F64) -> Int { (2.0 * position).to_int_clamped(0, 3200) }
