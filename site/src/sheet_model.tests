// Generated sheets, with chosen columns, laps and gaps.
import ./choices { Choices, Timing }
import ./clock { show_gap, show_time }
import ./columns { Purpose }
import ./helpers/reading { as_laps, choices_for, race_in, story_in }
import ./race { Mark, minute }
import ./results { results }
import ./sheet { read_sheet }

type Stride = Int where 1 <= it <= 4
type Strides = (Stride, Stride, Stride)

fn sheet_of(headings: Str, lines: [List<Text>]) -> Text {
  var text = "Rider,{headings}"
  for number, cells in lines { text += "\nRider {number},{cells.join(",")}" }
  text
}

// The packs, the places and the captions all follow from the race alone.
test "a race is the same as race times, as laps and as gaps" (
  first: Strides,
  others: List<Strides>,
) {
  laps = ([first] + others).map(((a, b, c)) => [a, b, c].map(stride => 600_000 + 7_001 * stride))
  times = laps.map(line => List.filled_by(3, at => line[..at + 1].sum()))
  gaps = List.filled_by(times.size, number => List.filled_by(3, at => {
    time = times[number][at]
    if number == 0 or time < times[0][at] { return show_time(time) }
    if time == times[number - 1][at] { "s.t." } else { show_gap(time - times[0][at]) }
  }))

  race = race_in(sheet_of("A,B,C", times.map(line => line.map(show_time))))
  expect race_in(sheet_of("A,B,C", laps.map(line => line.map(show_time))), as_laps) == race
  expect race_in(sheet_of("A,B,C", gaps)) == race
}

type Entry = early | late | zero | empty | dnf | gap | same
data Line { has_status: Bool, entries: (Entry, Entry, Entry, Entry) }

fn Line.entry(self, at: Int) -> Entry { [@entries.0, @entries.1, @entries.2, @entries.3][at] }

// A late time is too late for an early one to follow it.
fn full_time(entry: Entry, at: Int) -> Int? {
  match entry {
    :early => [10, 20, 40, 80][at] * minute
    :late => [20, 40, 80, 160][at] * minute
    else => none
  }
}

fn cell_of(entry: Entry, at: Int) -> Text {
  match entry {
    :early | :late | :zero => show_time(full_time(entry, at) else 0)
    :empty => ""
    :dnf => "DNF"
    :gap => "+1:00"
    :same => "s.t."
  }
}

// A slow model of what one cell says, or none if it's refused. The last checkpoint is a finish
// time.
fn model_cell(lines: [Line], number: Int, at: Int, timing: Timing) -> Mark? {
  is_lap = timing == :lap_times and at < 3
  full_times = lines.filter_map(line => full_time(line.entry(at), at))
  match lines[number].entry(at) {
    :early | :late => :timed(try full_time(lines[number].entry(at), at))
    :zero if at == 0 and (not is_lap or full_times.is_empty()) => :timed(0)
    :zero | :empty => :blank
    :dnf => :out
    :gap | :same if is_lap => none
    :gap => :timed((try full_times.first()) + minute)
    :same if number == 0 => none
    :same => :timed(try (try model_cell(lines, number - 1, at, timing)).time())
  }
}

fn model_time(lines: [Line], number: Int, at: Int) -> Int? {
  Int(try (try model_cell(lines, number, at, :lap_times)).time())
}

fn model_laps(lines: [Line], number: Int) -> List<Int> {
  [0, 1, 2].filter_map(at => model_time(lines, number, at))
}

fn model_is_close(lines: [Line], number: Int) -> Bool {
  model_time(lines, number, 3) is some(finish)
    and -5000 <= finish - model_laps(lines, number).sum() <= 5000
}

// A slow model of whether a finish time only says when its rider stopped.
fn model_stopped(lines: [Line], number: Int, timing: Timing) -> Bool {
  if timing == :race_times or not model_is_close(lines, number) { return false }
  whole = List
    .filled_by(lines.size, other => other)
    .filter(other => model_laps(lines, other).size == 3 and model_time(lines, other, 3) is not none)
    .sorted_by(other => (model_laps(lines, other).sum(), other))
  not (whole.has(number) and model_is_close(lines, whole[0]))
}

// A slow model of a rider's marks, and of whether any laps went unused.
fn model_rider(lines: [Line], number: Int, timing: Timing) -> (List<Mark>, Bool)? {
  var marks = List<Mark>(), latest = -1, reached = 0, has_unused = false
  for at in 0..4 {
    is_stop = at == 3 and model_stopped(lines, number, timing)
    cell = if is_stop { Mark.blank } else { try model_cell(lines, number, at, timing) }
    :timed(written) = cell else {
      marks.push(cell)
      continue
    }

    if marks.has(:out) { return none }
    reached = at + 1
    is_lap = timing == :lap_times and at < 3
    if is_lap and marks.has(:blank) {
      has_unused = true
      marks.push(:blank)
      continue
    }

    time = if is_lap and at > 0 { latest + written } else { written }
    if time <= latest { return none }
    latest = time
    marks.push(:timed(time))
  }

  if lines[number].has_status and reached < 4 and not marks.has(:out) { marks[reached] = :out }
  (marks, has_unused)
}

// Whether a line is only refused because its finish time isn't later than its laps.
fn model_early_finish(lines: [Line], number: Int, timing: Timing) -> Bool {
  var without: List<Line> = lines
  without[number].entries.3 = :empty
  (marks, _) = model_rider(without, number, timing) else return false
  some(:timed(finish)) = model_cell(lines, number, 3, timing) else return false
  timing == :lap_times
    and not model_stopped(lines, number, timing)
    and not [0, 1, 2].any(at => lines[number].entry(at) == :dnf)
    and marks.any(mark => mark is :timed(sum) and finish <= sum)
}

// Checks a sheet against the model, and returns the lines that weren't refused.
fn compare(lines: [Line], timing: Timing) -> List<Line> {
  text = sheet_of("Total,A,B,C,Status", lines.map(line => {
    [3, 0, 1, 2].map(at => cell_of(line.entry(at), at))
      + [cell_of(if line.has_status { :dnf } else { :empty }, 0)]
  }))

  purposes: List<(Str, Purpose)> = [
    ("Total", :finish), ("A", :checkpoint), ("B", :checkpoint), ("C", :checkpoint),
  ]
  expected = List.filled_by(lines.size, number => model_rider(lines, number, timing))
  numbers = List.filled_by(lines.size, number => number)
  match read_sheet(text, choices_for(text, purposes, timing)) {
    :faulty(problems) => {
      expect problems.map(problem => problem.line - 2)
        == numbers.filter(number => expected[number] is none)
      expect problems.filter(problem => problem.is_early_finish).map(problem => problem.line - 2)
        == numbers.filter(number => model_early_finish(lines, number, timing))
    }
    :readable(race, notes) => {
      note = notes.filter(it => it.contains("went unused")).join("").replace(",", " ")
      stops = notes.filter(it => it.contains("when they stopped")).join("").replace(",", " ")
      expect race.riders.size == lines.size
      for number, rider in race.riders {
        expect expected[number] == some((rider.marks, note.contains("Rider {number} ")))
        expect stops.contains("Rider {number} ") == model_stopped(lines, number, timing)
      }
    }
  }

  numbers.filter(number => expected[number] is not none).map(number => lines[number])
}

test "a sheet is refused at just the model's lines, and read as it says once they're gone" (
  drawn: List<Line>,
  timing: Timing,
) {
  var lines = drawn
  while not lines.is_empty() {
    sound = compare(lines, timing)
    if sound.size == lines.size { break }
    lines = sound
  }
}

test "an ignored column changes nothing, whatever its heading and its cells" (
  entries: List<Entry>,
  timing: Timing,
) {
  lines = [Entry.early] + entries
  plain: List<List<Text>> = lines.map(entry => ["1:00", if entry == :early { "2:00" } else { "" }])
  for heading in ["Name", "Team", "Status", "Gap", "Mill"] {
    text = sheet_of(
      "{heading},A,B",
      List.filled_by(lines.size, at => [cell_of(lines[at], 0)] + plain[at]),
    )
    expect race_in(text, choices_for(text, [(heading, :ignored)], timing))
      == race_in(sheet_of("A,B", plain), Choices { timing })
  }
}

// A rider on a circuit of four laps. If they stop early, their Total is off their laps by `drift`.
type Ridden = Int where 1 <= it <= 4
type Drift = Int where -5000 <= it <= 5000
type Told = nowhere | under_status | at_next_lap
data Ride { pace: Stride, laps: Ridden, drift: Drift, dnf: Told }

fn Ride.cells(self) -> List<Text> {
  (lap, has_stopped) = (600_000 + 7_001 * @pace, @laps < 4)
  var cells = List.filled_by(4, at => if at < @laps { show_time(lap) } else { "" })
  if has_stopped and @dnf == :at_next_lap { cells[@laps] = "DNF" }
  cells.push(show_time(@laps * lap + if has_stopped { @drift } else { 2000 }))
  cells.push(if has_stopped and @dnf == :under_status { "DNF" } else { "" })
  cells
}

test "whatever Total a timer gives the others, just those who rode every lap are placed" (
  others: List<Ride>,
  last_lap_is_ignored: Bool,
) {
  rides = [Ride { pace: 1, laps: 4, drift: 0, dnf: :nowhere }] + others
  text = sheet_of("A,B,C,D,Total,Status", rides.map(ride => ride.cells()))
  last_lap = if last_lap_is_ignored { Purpose.ignored } else { Purpose.checkpoint }
  choices = choices_for(text, [("D", last_lap), ("Total", :finish)], :lap_times)
  for line in results(story_in(text, choices)) {
    ride = rides[line.rider]
    ahead = rides.count(other => other.laps == 4 and other.pace < ride.pace)
    expect line.position == if ride.laps == 4 { some(ahead + 1) } else { none }
  }
}

type Passing = passed | missed | retired
type Mat = failed | headed | chosen

// The columns are Pos, A, X, B, Y, C and Z. `words` says which of Pos, X, Y and Z have a DNF.
data Outing { at: (Passing, Passing, Passing), words: (Bool, Bool, Bool, Bool) }

// A slow model of the checkpoint that a rider is out from, which is 3 if there's none.
fn model_out_from(outing: Outing, x: Mat) -> Int {
  passings = [outing.at.0, outing.at.1, outing.at.2]
  if passings.find(:retired) is some(at) { return at }
  reached = (passings.find_last_where(passing => passing == :passed) else -1) + 1
  if outing.words.1 and x == :failed { return max(reached, 1) }
  if outing.words.2 { return max(reached, 2) }
  if outing.words.0 or outing.words.1 or outing.words.3 { reached } else { 3 }
}

test "a rider is out from just where their line says, and never sooner for a missed time" (
  outing: Outing,
  x: Mat,
  timing: Timing,
) {
  passings = [outing.at.0, outing.at.1, outing.at.2]
  [a, b, c] = List.filled_by(3, at => {
    cell_of([Entry.early, :empty, :dnf][Int(passings[at])], at)
  }) else panic("there are three")

  (pos, at_x, at_y, at_z) = outing.words
  [p, q, r, s] = [pos, at_x, at_y, at_z].map(
    has_word => cell_of(if has_word { :dnf } else { :empty }, 0)
  ) else panic("there are four")
  text = sheet_of("Pos,A,{if x == :headed { "Gap" } else { "X" }},B,Y,C,Z", [
    ["", "1:00", "", "2:00", "", "3:00", ""],
    [p, a, q, b, r, c, s],
  ])

  choices = choices_for(text, if x == :chosen { [("X", :status)] } else { [] }, timing)
  out_from = model_out_from(outing, x)
  if passings[out_from..].has(:passed) {
    expect read_sheet(text, choices) is :faulty(_)
    return
  }

  race = race_in(text, choices)
  expect race.checkpoints.map(checkpoint => checkpoint.name) == ["A", "B", "C"]
  for at in 0..3 {
    expect (race.riders[1].mark_at(at) == :out) == (at >= out_from)
  }
}
