// Finds room for the words on the picture. A label that would cover another is left out.
import ./chart { Chart, Gate, mark_size }
import ./clock { show_gap }
import ./geometry { Frame, Point, Rect }
import ./lettering { Label, count_width, label_at }
import ./story { Story }
import ./words { checkpoint_detail, checkpoint_name, flag_label }

pub fn place_labels(story: Story, chart: Chart, tints: [Text]) -> List<Label> {
  var labels = List<Label>()
  label_checkpoints(edit labels, story, chart)
  brief_ones = label_gates(edit labels, story, chart, tints)
  label_contours(edit labels, chart)

  // These come last, so that no label is left out for another's longer wording.
  for brief in brief_ones {
    if spelled_out(labels, chart, brief) is some(label) { labels[brief.label] = label }
  }

  labels
}

fn label_checkpoints(edit labels: List<Label>, story: Story, chart: Chart) {
  last = chart.stations.size - 1

  // Flagged checkpoints get room first, and none is named without its flag. They go in turn along
  // the road, so that a run of flags alternates between the two rows.
  for at in reverse 0..=last {
    if story.flags[at] is none { continue }
    flag = flag_options(chart, at).first_where(label => is_clear(labels, label.rect)) else continue
    labels.push(flag)
    add_together(edit labels, checkpoint_labels(story, chart, at))
  }

  for at in [0, last] + List.filled_by(last - 1, index => index + 1) {
    if story.flags[at] is none {
      add_together(edit labels, checkpoint_labels(story, chart, at))
    }
  }
}

// A label beside a pack that has a bare number, and its longer wording. `label` and `gate` are
// indexes.
data Brief { label: Size, gate: Size, longer: Text }

// The number of riders goes on the ribbon if it fits, and otherwise beside it with the time.
// Returns the labels that would be plainer if there were room to spell them out.
fn label_gates(edit labels: List<Label>, story: Story, chart: Chart, tints: [Text]) -> List<Brief> {
  var brief_ones = List<Brief>()
  for index in chart.gates.sorted_indexes((a, b) => a.riders.size > b.riders.size) {
    gate = chart.gates[index]
    :pack(number) = gate.situation else {
      add_together(edit labels, [verge_label(chart, gate)])
      continue
    }

    inset = inset_label(chart, gate, tints[index])
    fits = breadth(chart.frame, inset.rect) <= gate.span.width and is_clear(labels, inset.rect)
    if fits { labels.push(inset) }

    wording = wording_beside(story, gate, number, fits) else continue
    beside = on_each_side(chart, gate, wording.text, tints[index])
        .first_where(label => is_clear(labels, label.rect) and not covers_gate(chart, label.rect))
      else continue
    if wording.longer is some(longer) {
      brief_ones.push(Brief { label: labels.size, gate: index, longer })
    }

    labels.push(beside)
  }

  brief_ones
}

fn label_contours(edit labels: List<Label>, chart: Chart) {
  margin = chart.stations[0] - if chart.frame.is_upright() { 34.0 } else { 46.0 }
  for contour in chart.contours {
    center = chart.frame.point(margin, contour.across[0])
    add_together(edit labels, [label_at(show_gap(contour.behind), :quiet, center)])
  }
}

// The label that can take a brief one's place, if there's room for it. A label hides what's behind
// it, so this takes the side of the pack that fewer ribbons cross.
fn spelled_out(labels: [Label], chart: Chart, brief: Brief) -> Label? {
  (before, after) = (labels[..brief.label], labels[brief.label + 1..])
  on_each_side(chart, chart.gates[brief.gate], brief.longer, labels[brief.label].color)
    .filter(label => {
      label.text == brief.longer
        and is_on_canvas(chart.frame, label.rect)
        and is_clear(before, label.rect)
        and is_clear(after, label.rect)
        and not covers_gate(chart, label.rect)
    })
    .min_by(label => ribbons_behind(chart, label.rect))
}

fn is_on_canvas(frame: Frame, rect: Rect) -> Bool {
  rect.x >= 0.0 and rect.x + rect.width <= frame.width
}

fn ribbons_behind(chart: Chart, rect: Rect) -> Int {
  box = chart.frame.locate_rect(rect)
  chart.ribbons_level_with(box).count(ribbon => {
    (a, b) = (ribbon.span_at(box.start), ribbon.span_at(box.finish))
    min(a.edge, b.edge) < box.far and box.near < max(a.across(1.0), b.across(1.0))
  })
}

fn add_together(edit labels: List<Label>, more: [Label]) {
  if more.all(label => is_clear(labels, label.rect)) { labels.extend(more) }
}

pub fn is_clear(labels: [Label], rect: Rect) -> Bool {
  not labels.any(label => label.rect.overlaps(rect))
}

fn heading_center(chart: Chart, at: Size) -> Point {
  chart.frame.point(chart.stations[at], if chart.frame.is_upright() { 38.0 } else { 40.0 })
}

fn checkpoint_labels(story: Story, chart: Chart, at: Size) -> List<Label> {
  center = heading_center(chart, at)
  widest = if chart.frame.is_upright() { 70.0 } else { 120.0 }
  [
    label_at(checkpoint_name(story, at), :strong, Point { ..center, y: center.y - 8.0 }, widest),
    label_at(checkpoint_detail(story, at), :quiet, Point { ..center, y: center.y + 9.0 }, widest),
  ]
}

// This is as narrow as a flag can be without being cut short, and just fits the margin on a phone.
const flag_width = 76.0

// A flag goes above the name, or else below the distance.
fn flag_options(chart: Chart, at: Size) -> List<Label> {
  center = heading_center(chart, at)
  x = max(center.x, flag_width / 2.0 + 4.0)
  [-24.0, 24.0].map(
    down => label_at(flag_label, :flag, Point { x, y: center.y + down }, flag_width)
  )
}

fn verge_label(chart: Chart, gate: Gate) -> Label {
  count = gate.riders.size
  word = if gate.situation == :missing { "missing" } else { "out" }
  text = if chart.frame.is_upright() { "{count}" } else { "{count} {word}" }
  marker = chart.frame.point(gate.along, gate.span.edge)
  label_at(text, :quiet, Point { ..marker, y: marker.y - 14.0 })
}

fn inset_label(chart: Chart, gate: Gate, tint: Str) -> Label {
  middle = chart.frame.point(gate.along, gate.span.middle())
  digits = label_at("{gate.riders.size}", :inset, middle)
  rect = Rect.around(middle, count_width(gate.riders.size), digits.rect.height)
  Label { ..digits, rect, ground: tint }
}

// A text such as "3 · +1:30" has a `longer` one, "3 riders +1:30".
data Wording { text: Text, longer: Text? = none }

// What's left to say of pack `number`, which may have its count on its ribbon already.
fn wording_beside(story: Story, gate: Gate, number: Size, has_inset: Bool) -> Wording? {
  count = gate.riders.size
  needs_count = count > 1 and not has_inset
  if number == 0 {
    if count == 1 {
      return Wording { text: story.race.riders[gate.riders[0]].name }
    }

    return if needs_count { Wording { text: "{count}", longer: "{count} riders" } } else { none }
  }

  behind = show_gap(story.stages[gate.at].pack_behind(number))
  if not needs_count { return Wording { text: behind } }
  Wording { text: "{count} · {behind}", longer: "{count} riders {behind}" }
}

// Words beside a pack are in its color, so that they aren't taken for its neighbor's.
fn on_each_side(chart: Chart, gate: Gate, text: Str, tint: Str) -> List<Label> {
  unplaced = label_at(text, :plain, Point { x: 0.0, y: 0.0 }, 120.0)
  offset = 3.0 + breadth(chart.frame, unplaced.rect) / 2.0
  [gate.span.edge - offset, gate.span.edge + gate.span.width + offset].map(across => {
    center = chart.frame.point(gate.along, across)
    Label { ..unplaced, color: tint, rect: unplaced.rect.shifted(center.x, center.y) }
  })
}

fn breadth(frame: Frame, rect: Rect) -> F64 {
  if frame.is_upright() { rect.width } else { rect.height }
}

// A race can have thousands of gates. They're in order along the road, so only those near are
// tried.
fn covers_gate(chart: Chart, rect: Rect) -> Bool {
  along = chart.frame.locate(rect.center()).along
  furthest = max(rect.width, rect.height) / 2.0 + max(chart.reach, mark_size)
  (from, to) = (along - furthest, along + furthest)
  near = chart.gates[
    chart.gates.partition_point(gate => gate.along < from)..chart.gates.partition_point(
      gate => gate.along <= to
    )
  ]
  near.any(gate => chart.rect_of(gate).overlaps(rect))
}
