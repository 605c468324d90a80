// Lays a story out on the canvas.
//
// Each rider takes up one lane across the road, so a ribbon's width is its number of riders. A pack
// is pushed sideways by its time behind the leader, and by the lanes of the riders ahead of it. So
// packs never overlap, and the open road between two of them is the time between them.
import ./geometry { Frame, Point, Rect, RoadPoint, RoadRect, Stretch, ease, mix }
import ./lettering { count_width }
import ./packs { Situation }
import ./race { Race, hour, minute, second }
import ./story { Stage, Story }
import ./streams { Stream }

const longest_reach = 12.0
const widest_lane = 9.0
const share_for_lanes = 0.36

// The room that a mark on the verge takes, each way.
pub const mark_size = 11.0

// A stretch across the road. It has no width on the verge, where riders with no time are marked.
pub data Span { edge: F64, width: F64 }

// The riders in one situation at one checkpoint.
pub data Gate { at: Size, situation: Situation, riders: List<Size>, along: F64, span: Span }

// A stream of riders. `from` and `to` are indexes of the chart's gates.
pub data Ribbon {
  leg: Size,
  from: Size,
  to: Size,
  riders: List<Size>,
  start: F64,
  finish: F64,
  leaving: Span,
  arriving: Span,
}

// A line of equal time behind the leader, with how far across it is at each checkpoint.
pub data Contour { behind: Int, across: List<F64> }

pub data Chart {
  frame: Frame,
  lane: F64,
  reach: F64,           // How far a pack runs straight on each side of its checkpoint.
  overhang: F64,        // The same, before the first checkpoint and after the last.
  stations: List<F64>,  // How far along the road each checkpoint is.
  gates: List<Gate>,
  ribbons: List<Ribbon>,
  contours: List<Contour>,
}

// One straggler far behind squeezes an even scale flat. A magnified one goes by the square root of
// the time, which gives the front of the race more room.
pub type Spacing = even | magnified

data Scale { spacing: Spacing, near: F64, lane: F64, room: F64, longest: Int }

pub fn Span.across(self, share: F64) -> F64 { @edge + @width * share }
pub fn Span.middle(self) -> F64 { @across(0.5) }

pub fn Span.distance(self, across: F64) -> F64 {
  max((across - @middle()).abs() - @width / 2.0, 0.0)
}

// Whether the riders have times at both ends.
pub fn Ribbon.is_timed(self) -> Bool { @leaving.width > 0.0 and @arriving.width > 0.0 }

// These two are a given share of the way across the ribbon.
pub fn Ribbon.start_point(self, share: F64) -> RoadPoint {
  RoadPoint { along: @start, across: @leaving.across(share) }
}

pub fn Ribbon.finish_point(self, share: F64) -> RoadPoint {
  RoadPoint { along: @finish, across: @arriving.across(share) }
}

pub fn Ribbon.span_at(self, along: F64) -> Span {
  share = ease((along - @start) / (@finish - @start))
  Span {
    edge: mix(@leaving.edge, @arriving.edge, share),
    width: mix(@leaving.width, @arriving.width, share),
  }
}

// Where along the road a gate begins and ends.
pub fn Chart.ends_of(self, gate: Gate) -> Stretch {
  before = if gate.at == 0 { @overhang } else { @reach }
  after = if gate.at == @stations.size - 1 { @overhang } else { @reach }
  Stretch { start: gate.along - before, finish: gate.along + after }
}

// The room that a pack takes at its checkpoint, or a mark on the verge.
pub fn Chart.rect_of(self, gate: Gate) -> Rect {
  size = if gate.situation is :pack(_) {
    @frame.point(2.0 * @reach, gate.span.width)
  } else {
    Point { x: mark_size, y: mark_size }
  }

  Rect.around(@frame.point(gate.along, gate.span.middle()), size.x, size.y)
}

// The ribbons that are as far along the road as some of a box, however far across they are. They're
// in order of their legs, so the others aren't tried.
pub fn Chart.ribbons_level_with(self, box: RoadRect) -> [Ribbon] {
  rest = @ribbons[@ribbons.partition_point(ribbon => ribbon.finish < box.start)..]
  rest[..rest.partition_point(ribbon => ribbon.start <= box.finish)]
}

pub fn Chart.gate_of(self, at: Size, rider: Size) -> Size {
  @gates.find_where(gate => gate.at == at and gate.riders.has(rider))
    else panic("every rider is in a gate at every checkpoint")
}

pub fn Chart.ribbon_of(self, leg: Size, rider: Size) -> read Ribbon {
  @ribbons.first_where(ribbon => ribbon.leg == leg and ribbon.riders.has(rider))
    else panic("every rider is in a ribbon on every leg")
}

// The way that each of some riders went. It has a point at each end of each leg, in their own lane.
pub fn Chart.threads(self, riders: [Size]) -> Map<Size, List<RoadPoint>> {
  var threads = Map.of(riders, rider => (rider, List<RoadPoint>()))
  for ribbon in @ribbons {
    for lane, rider in ribbon.riders {
      if edit threads.get(rider) is some(thread) {
        share = (F64(lane) + 0.5) / F64(ribbon.riders.size)
        thread.push(ribbon.start_point(share))
        thread.push(ribbon.finish_point(share))
      }
    }
  }

  threads
}

pub fn Chart.thread(self, rider: Size) -> List<RoadPoint> {
  @threads([rider]).get(rider) else panic("it was asked for")
}

// Where a rider is at each checkpoint. They may leave a pack in another lane than they came in by,
// so their stop is between the two.
pub fn Chart.stops(self, rider: Size) -> List<RoadPoint> {
  thread = @thread(rider)
  List.filled_by(@stations.size, at => {
    (arriving, leaving) = (thread[max(2 * at - 1, 0)], thread[min(2 * at, thread.size - 1)])
    RoadPoint { along: @stations[at], across: mix(arriving.across, leaving.across, 0.5) }
  })
}

pub fn lay_out(story: Story, frame: Frame, spacing: Spacing = :even) -> Chart {
  claim has_every_gate(result.gates, story)
  claim every gate in result.gates {
    gate.at < story.stages.size
      and identical(gate.along, result.stations[gate.at])
      and shows_situation(gate, story.stages[gate.at], scale_for(story, frame, spacing), frame)
  }

  claim identical(result.lane, scale_for(story, frame, spacing).lane)
  claim show_streams(result.ribbons, story.legs, result.gates, result.lane, result.reach)

  // Riders with no time are never drawn as if they had one, nor the reverse.
  claim every ribbon in result.ribbons { is_solid_if_timed(ribbon, result.gates, result.lane) }

  scale = scale_for(story, frame, spacing)
  stations = space_checkpoints(story.race, frame)
  gates = place_gates(story, stations, scale, frame)
  contours = contour_times(scale).map(behind => {
    Contour { behind, across: story.stages.map(stage => scale.contour(stage, behind)) }
  })

  var reach = longest_reach
  for at in 1..stations.size { reach = min(reach, (stations[at] - stations[at - 1]) / 5.0) }
  ribbons = join(story, gates, scale.lane, reach)
  overhang = if frame.is_upright() {
    reach
  } else {
    max(reach, count_width(story.race.riders.size) / 2.0)
  }

  Chart { frame, lane: scale.lane, reach, overhang, stations, gates, ribbons, contours }
}

fn scale_for(story: Story, frame: Frame, spacing: Spacing) -> Scale {
  // The scale reaches the last pack that's furthest behind, and is never under half a minute.
  claim result.spacing == spacing and result.longest >= 30 * second
  claim every stage in story.stages {
    every number in 0..stage.packs.size { stage.pack_behind(number) <= result.longest }
  }

  // A lane has some width, so a ribbon between two packs is never taken for a dotted line.
  claim if 1.0 <= frame.road().far - frame.road().near <= 1e6
      and 0 < story.race.riders.size <= 1_000_000 {
    1e-7 <= result.lane <= widest_lane
  }

  road = frame.road()
  riders = F64(story.race.riders.size)
  lane = min((road.far - road.near) * share_for_lanes / riders, widest_lane)
  var longest = 30 * second
  for stage in story.stages {
    if stage.packs.size > 0 {
      longest = max(longest, stage.pack_behind(stage.packs.size - 1))
    }
  }

  Scale { spacing, near: road.near, lane, room: road.far - road.near - lane * riders, longest }
}

fn Scale.across(self, behind: Int, riders_ahead: Int) -> F64 {
  share = F64(behind) / F64(@longest)
  @near + @room * (if @spacing == :even { share } else { share.sqrt() }) + @lane * F64(riders_ahead)
}

fn Scale.contour(self, stage: Stage, behind: Int) -> F64 {
  var riders_ahead = 0
  for number, pack in stage.packs {
    if stage.pack_behind(number) < behind { riders_ahead += pack.size }
  }

  @across(behind, riders_ahead)
}

const most_contours = 5

const contour_steps: List<Int> = [
  10 * second,
  30 * second,
  minute,
  2 * minute,
  5 * minute,
  10 * minute,
  30 * minute,
]

fn contour_times(scale: Scale) -> List<Int> {
  if scale.spacing == :magnified { return contour_steps.filter(it => it <= scale.longest) }
  step = contour_steps.first_where(it => scale.longest / it <= most_contours)
    else scale.longest.ceil_div(most_contours * hour) * hour
  List.filled_by(scale.longest / step, index => (index + 1) * step)
}

// Checkpoints are spaced by distance, but even the shortest leg has room for its ribbons to turn.
fn space_checkpoints(race: Race, frame: Frame) -> List<F64> {
  road = frame.road()
  legs = F64(race.checkpoints.size - 1)
  distances = race.distances() else List.filled_by(race.checkpoints.size, at => F64(at))
  length = distances[distances.size - 1] - distances[0]
  List.filled_by(distances.size, at => {
    mix(road.start, road.finish, mix(F64(at) / legs, (distances[at] - distances[0]) / length, 0.5))
  })
}

pub fn verge(frame: Frame, situation: Situation) -> F64 {
  (first, step) = if frame.is_upright() { (20.0, 26.0) } else { (34.0, 32.0) }
  frame.road().far + first + if situation == :out { step } else { 0.0 }
}

// Every rider's situation at every checkpoint has a gate, and no situation has two.
spec fn has_every_gate(gates: [Gate], story: Story) -> Bool {
  are_distinct(gates) and every at, stage in story.stages {
    every situation in stage.situations {
      any gate in gates { gate.at == at and gate.situation == situation }
    }
  }
}

spec fn are_distinct(gates: [Gate]) -> Bool {
  every j in 0..gates.size {
    every i in 0..j {
      gates[i].at != gates[j].at or gates[i].situation != gates[j].situation
    }
  }
}

// A gate has the riders in its situation. A pack's is a lane wide for each of them, and is pushed
// over by its time behind and by the lanes of the packs ahead. The others are marks on the verge.
spec fn shows_situation(gate: Gate, stage: Stage, scale: Scale, frame: Frame) -> Bool {
  :pack(number) = gate.situation else return marks_situation(gate, stage, frame)
  pack = stage.packs.get(number) else return false
  ahead = scale.lane * F64(stage.packs[..number].sum(other => other.size))
  gate.riders == pack
    and identical(gate.span.width, scale.lane * F64(pack.size))
    and identical(gate.span.edge, scale.near + open_road(scale, stage.pack_behind(number)) + ahead)
}

spec fn marks_situation(gate: Gate, stage: Stage, frame: Frame) -> Bool {
  identical(gate.span, Span { edge: verge(frame, gate.situation), width: 0.0 })
    and 0 < gate.riders.size == stage.situations.count_of(gate.situation)
    and every rider, situation in stage.situations {
      gate.riders.has(rider) == (situation == gate.situation)
    }
}

spec fn open_road(scale: Scale, behind: Int) -> F64 {
  match scale.spacing {
    :even => scale.room * (F64(behind) / F64(scale.longest))
    :magnified => scale.room * (F64(behind) / F64(scale.longest)).sqrt()
  }
}

fn place_gates(story: Story, stations: [F64], scale: Scale, frame: Frame) -> List<Gate> {
  require stations.size == story.stages.size
  claim has_every_gate(result, story)
  claim every gate in result {
    gate.at < story.stages.size
      and identical(gate.along, stations[gate.at])
      and shows_situation(gate, story.stages[gate.at], scale, frame)
  }

  var gates = List<Gate>()
  for at, stage in story.stages {
    invariant are_distinct(gates) and every gate in gates { gate.at < at }

    gates.append(gates_at(stage, at, stations[at], scale, frame))
  }

  gates
}

fn gates_at(stage: Stage, at: Size, along: F64, scale: Scale, frame: Frame) -> List<Gate> {
  claim are_distinct(result)
  claim every situation in stage.situations {
    any gate in result { gate.situation == situation }
  }

  claim every gate in result {
    gate.at == at and identical(gate.along, along) and shows_situation(gate, stage, scale, frame)
  }

  var gates = List<Gate>(), riders_ahead = 0
  for number, riders in stage.packs {
    invariant gates.size == number and riders_ahead == stage.packs[..number].sum(pack => pack.size)
    invariant every index, gate in gates {
      gate.situation == :pack(index)
        and gate.at == at
        and identical(gate.along, along)
        and shows_situation(gate, stage, scale, frame)
    }

    edge = scale.across(stage.pack_behind(number), riders_ahead)
    span = Span { edge, width: scale.lane * F64(riders.size) }
    gates.push(Gate { at, situation: :pack(number), riders, along, span })
    riders_ahead += riders.size
  }

  if verge_gate(stage, at, along, :missing, frame) is some(gate) { gates.push(gate) }
  if verge_gate(stage, at, along, :out, frame) is some(gate) { gates.push(gate) }

  // The packs' gates come first, and then the two on the verge.
  prove every situation in stage.situations {
    any gate in gates { gate.situation == situation }
  } by {
    index = match situation {
      :pack(number) => number
      :missing => stage.packs.size
      :out => gates.size - 1
    }

    prove 0 <= index < gates.size and gates[index].situation == situation
  }

  gates
}

fn verge_gate(stage: Stage, at: Size, along: F64, situation: Situation, frame: Frame) -> Gate? {
  proved require situation is not :pack(_)
  claim (result is not none) == stage.situations.has(situation)
  claim if result is some(gate) {
    gate.at == at
      and gate.situation == situation
      and identical(gate.along, along)
      and marks_situation(gate, stage, frame)
  }

  riders = stage.riders_in(situation)
  if riders.is_empty() { return none }
  Gate { at, situation, riders, along, span: Span { edge: verge(frame, situation), width: 0.0 } }
}

// There's one ribbon for each stream, and no other.
spec fn show_streams(
  ribbons: [Ribbon],
  legs: [List<Stream>],
  gates: [Gate],
  lane: F64,
  reach: F64,
) -> Bool {
  ribbons.size == legs.sum(streams => streams.size)
    and (every leg, streams in legs {
      every index in 0..streams.size {
        any ribbon in ribbons {
          ribbon.leg == leg and shows_stream(ribbon, streams, index, gates, lane, reach)
        }
      }
    })
}

// A ribbon has its stream's riders, and runs between the gates of its two situations. At each it
// takes the lanes that come after those of the streams ahead.
spec fn shows_stream(
  ribbon: Ribbon,
  streams: [Stream],
  index: Int,
  gates: [Gate],
  lane: F64,
  reach: F64,
) -> Bool {
  opaque
  stream = streams.get(index) else return false
  from = gates.get(ribbon.from) else return false
  to = gates.get(ribbon.to) else return false
  is_permutation(ribbon.riders, stream.riders)
    and (from.at == ribbon.leg and from.situation == stream.from)
    and (to.at == ribbon.leg + 1 and to.situation == stream.to)
    and identical(ribbon.start, from.along + reach)
    and identical(ribbon.finish, to.along - reach)
    and takes_lanes(
      ribbon.leaving,
      from,
      lane,
      riders_from(streams[..index], stream.from),
      stream.riders.size,
    )
    and takes_lanes(
      ribbon.arriving,
      to,
      lane,
      riders_to(streams[..index], stream.to),
      stream.riders.size,
    )
}

spec fn takes_lanes(span: Span, gate: Gate, lane: F64, first: Int, count: Int) -> Bool {
  if gate.situation is :pack(_) {
    identical(span.edge, gate.span.edge + lane * F64(first))
      and identical(span.width, lane * F64(count))
  } else {
    identical(span.edge, gate.span.edge) and span.width == 0.0
  }
}

spec fn is_solid_if_timed(ribbon: Ribbon, gates: [Gate], lane: F64) -> Bool {
  from = gates.get(ribbon.from) else return false
  to = gates.get(ribbon.to) else return false
  if 1e-7 <= lane <= widest_lane {
    ribbon.is_timed() == (from.situation is :pack(_) and to.situation is :pack(_))
  } else {
    true
  }
}

spec fn riders_from(streams: [Stream], situation: Situation) -> Int {
  streams.sum(stream => if stream.from == situation { stream.riders.size } else { 0 })
}

spec fn riders_to(streams: [Stream], situation: Situation) -> Int {
  streams.sum(stream => if stream.to == situation { stream.riders.size } else { 0 })
}

fn join(story: Story, gates: [Gate], lane: F64, reach: F64) -> List<Ribbon> {
  claim show_streams(result, story.legs, gates, lane, reach)
  claim every ribbon in result { is_solid_if_timed(ribbon, gates, lane) }

  var index_of = Map<(Size, Situation), Size>()
  for index, gate in gates {
    invariant finds_gates(index_of, gates)

    index_of[(gate.at, gate.situation)] = index
  }

  var ribbons = List<Ribbon>()
  for leg in 0..story.legs.size {
    invariant show_streams(ribbons, story.legs[..leg], gates, lane, reach)

    ribbons.append(join_leg(story, leg, gates, index_of, lane, reach))
  }

  ribbons
}

spec fn finds_gates(index_of: Map<(Size, Situation), Size>, gates: [Gate]) -> Bool {
  every key, index in index_of {
    index < gates.size and gates[index].at == key.0 and gates[index].situation == key.1
  }
}

// The streams come in order from front to back, so ribbons that share a gate don't cross there.
fn join_leg(
  story: Story,
  leg: Size,
  gates: [Gate],
  index_of: Map<(Size, Situation), Size>,
  lane: F64,
  reach: F64,
) -> List<Ribbon> {
  proved require leg < story.legs.size and finds_gates(index_of, gates)
  claim result.size == story.legs[leg].size
  claim every ribbon in result { is_solid_if_timed(ribbon, gates, lane) }
  claim every index, ribbon in result {
    ribbon.leg == leg and shows_stream(ribbon, story.legs[leg], index, gates, lane, reach)
  }

  streams = story.legs[leg]
  var ribbons = List<Ribbon>()
  var left = Map<Situation, Int>(), arrived = Map<Situation, Int>()
  for index, stream in streams {
    invariant ribbons.size == index
    invariant every ribbon in ribbons { is_solid_if_timed(ribbon, gates, lane) }
    invariant every done, ribbon in ribbons {
      ribbon.leg == leg and shows_stream(ribbon, streams, done, gates, lane, reach)
    }

    invariant every situation: Situation {
      (left.get(situation) else 0) == riders_from(streams[..index], situation)
    }

    invariant every situation: Situation {
      (arrived.get(situation) else 0) == riders_to(streams[..index], situation)
    }

    from = index_of.get((leg, stream.from)) else panic("a stream starts at a gate")
    to = index_of.get((leg + 1, stream.to)) else panic("a stream ends at a gate")
    ribbons.push(Ribbon {
      leg,
      from,
      to,
      riders: stream.riders.sorted_by(rider => future(story, leg + 2, rider)),
      start: gates[from].along + reach,
      finish: gates[to].along - reach,
      leaving: gates[from].lanes(lane, left.get(stream.from) else 0, stream.riders.size),
      arriving: gates[to].lanes(lane, arrived.get(stream.to) else 0, stream.riders.size),
    })

    left.get_or_insert(stream.from, 0) += stream.riders.size
    arrived.get_or_insert(stream.to, 0) += stream.riders.size
  }

  ribbons
}

// Riders take their lanes by where they'll be later on, so that their threads seldom cross.
fn future(story: Story, from: Size, rider: Size) -> List<(Int, Int)> {
  story.stages[from..].map(stage => stage.situations[rider].rank())
}

fn Gate.lanes(self, lane: F64, first: Int, count: Int) -> Span {
  claim takes_lanes(result, self, lane, first, count)
  claim if 1e-7 <= lane <= widest_lane and count >= 1 {
    (result.width > 0.0) == (@situation is :pack(_))
  }

  if @situation is not :pack(_) { return Span { edge: @span.edge, width: 0.0 } }
  Span { edge: @span.edge + lane * F64(first), width: lane * F64(count) }
}
