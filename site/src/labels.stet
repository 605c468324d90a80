// Finds room for the words on the picture. A label that would cover another is left out.
import ./chart { Chart, Gate, mark_size }
import ./clock { show_gap }
import ./geometry { Frame, Point, Rect }
import ./lettering { Label, count_width, label_at }
import ./story { Story }
import ./words { checkpoint_detail, checkpoint_name, flag_label }

pub fn place_labels(story: Story, chart: Chart, tints: [Text]) -> List<Label> {
  var labels = List<Label>()
  last = chart.stations.size - 1

  // Flagged checkpoints get room first, and none is named without its flag. They go in turn along
  // the road, so that a run of flags alternates between the two rows.
  for at in reverse 0..=last {
    if story.flags[at] is none { continue }
    flag = flag_options(chart, at).first_where(label => is_clear(labels, label.rect)) else continue
    labels.push(flag)
    add_together(edit labels, checkpoint_labels(story, chart, at))
  }

  for at in [0, last] + List.filled_by(last - 1, index => index + 1) {
    if story.flags[at] is none {
      add_together(edit labels, checkpoint_labels(story, chart, at))
    }
  }

  var longer = List<Wording>()
  for index in chart.gates.sorted_indexes((a, b) => a.riders.size > b.riders.size) {
    text = label_gate(edit labels, story, chart, chart.gates[index], tints[index]) else continue
    longer.push(Wording { label: labels.size - 1, gate: index, text })
  }

  margin = chart.stations[0] - if chart.frame.is_upright() { 34.0 } else { 46.0 }
  for contour in chart.contours {
    center = chart.frame.point(margin, contour.across[0])
    add_together(edit labels, [label_at(show_gap(contour.behind), :quiet, center)])
  }

  // These come last, so that no label is left out for another's longer wording.
  for wording in longer { spell_out(edit labels, chart, wording) }
  labels
}

// A plainer way to word a pack's label, if there's room for it. `label` and `gate` are indexes.
data Wording { label: Size, gate: Size, text: Text }

// A label hides what's behind it, so this takes the side of the pack that fewer ribbons cross.
fn spell_out(edit labels: List<Label>, chart: Chart, wording: Wording) {
  brief = labels.remove(wording.label)
  best = options_beside(labels, chart, chart.gates[wording.gate], wording.text, brief.color)
    .filter(label => label.text == wording.text and is_on_canvas(chart.frame, label.rect))
    .min_by(label => ribbons_behind(chart, label.rect))
  labels.insert(wording.label, best else brief)
}

fn is_on_canvas(frame: Frame, rect: Rect) -> Bool {
  rect.x >= 0.0 and rect.x + rect.width <= frame.width
}

fn ribbons_behind(chart: Chart, rect: Rect) -> Int {
  box = chart.frame.locate_rect(rect)
  chart.ribbons.count(ribbon => {
    if not ribbon.is_level_with(box) { return false }
    (a, b) = (ribbon.span_at(box.start), ribbon.span_at(box.finish))
    min(a.edge, b.edge) < box.far and box.near < max(a.across(1.0), b.across(1.0))
  })
}

fn add_together(edit labels: List<Label>, more: [Label]) {
  if more.all(label => is_clear(labels, label.rect)) { labels.extend(more) }
}

pub fn is_clear(labels: [Label], rect: Rect) -> Bool {
  not labels.any(label => label.rect.overlaps(rect))
}

fn heading_center(chart: Chart, at: Size) -> Point {
  chart.frame.point(chart.stations[at], if chart.frame.is_upright() { 38.0 } else { 40.0 })
}

fn checkpoint_labels(story: Story, chart: Chart, at: Size) -> List<Label> {
  center = heading_center(chart, at)
  widest = if chart.frame.is_upright() { 70.0 } else { 120.0 }
  [
    label_at(checkpoint_name(story, at), :strong, Point { ..center, y: center.y - 8.0 }, widest),
    label_at(checkpoint_detail(story, at), :quiet, Point { ..center, y: center.y + 9.0 }, widest),
  ]
}

// This is as narrow as a flag can be without being cut short, and just fits the margin on a phone.
const flag_width = 76.0

// A flag goes above the name, or else below the distance.
fn flag_options(chart: Chart, at: Size) -> List<Label> {
  center = heading_center(chart, at)
  x = max(center.x, flag_width / 2.0 + 4.0)
  [-24.0, 24.0].map(
    down => label_at(flag_label, :flag, Point { x, y: center.y + down }, flag_width)
  )
}

// The number of riders goes on the ribbon if it fits, and otherwise beside it with the time.
// Words beside a pack are in its color, so that they aren't taken for its neighbor's.
// If it adds a label with a bare number beside the pack, that's the last, and this returns its
// longer wording.
fn label_gate(
  edit labels: List<Label>,
  story: Story,
  chart: Chart,
  gate: Gate,
  tint: Str,
) -> Text? {
  count = gate.riders.size
  :pack(number) = gate.situation else {
    word = if gate.situation == :missing { "missing" } else { "out" }
    text = if chart.frame.is_upright() { "{count}" } else { "{count} {word}" }
    marker = chart.frame.point(gate.along, gate.span.edge)
    add_together(edit labels, [label_at(text, :quiet, Point { ..marker, y: marker.y - 14.0 })])
    return none
  }

  middle = chart.frame.point(gate.along, gate.span.middle())
  digits = label_at("{count}", :inset, middle)
  inset = Label {
    ..digits,
    rect: Rect.around(middle, count_width(count), digits.rect.height),
    ground: tint,
  }

  fits = breadth(chart.frame, inset.rect) <= gate.span.width and is_clear(labels, inset.rect)
  if fits { labels.push(inset) }

  var parts = List<Text>()
  if count == 1 and number == 0 { parts.push(story.race.riders[gate.riders[0]].name) }
  if count > 1 and not fits { parts.push("{count}") }
  if number > 0 {
    parts.push(show_gap(story.stages[gate.at].pack_behind(number)))
  }

  if parts.is_empty() { return none }
  options = options_beside(labels, chart, gate, parts.join(" · "), tint)
  labels.push(try options.first())
  if count == 1 or fits { return none }
  parts[0] = "{count} riders"
  parts.join(" ")
}

fn breadth(frame: Frame, rect: Rect) -> F64 {
  if frame.is_upright() { rect.width } else { rect.height }
}

// The label on each side of a pack where it would cover no other, and no pack or mark.
fn options_beside(labels: [Label], chart: Chart, gate: Gate, text: Str, tint: Str) -> List<Label> {
  unplaced = label_at(text, :plain, Point { x: 0.0, y: 0.0 }, 120.0)
  offset = 3.0 + breadth(chart.frame, unplaced.rect) / 2.0
  var options = List<Label>()
  for across in [gate.span.edge - offset, gate.span.edge + gate.span.width + offset] {
    center = chart.frame.point(gate.along, across)
    rect = unplaced.rect.shifted(center.x, center.y)
    if is_clear(labels, rect) and not covers_gate(chart, rect) {
      options.push(Label { ..unplaced, color: tint, rect })
    }
  }

  options
}

// A race can have thousands of gates. They're in order along the road, so only those near are
// tried.
fn covers_gate(chart: Chart, rect: Rect) -> Bool {
  along = chart.frame.locate(rect.center()).along
  furthest = max(rect.width, rect.height) / 2.0 + max(chart.reach, mark_size)
  (from, to) = (along - furthest, along + furthest)
  near = chart.gates[
    chart.gates.partition_point(gate => gate.along < from)..chart.gates.partition_point(
      gate => gate.along <= to
    )
  ]
  near.any(gate => chart.rect_of(gate).overlaps(rect))
}
