// Lays a story out on the canvas.
//
// Each rider takes up one lane across the road, so a ribbon's width is its number of riders. A pack
// is pushed sideways by its time behind the leader, and by the lanes of the riders ahead of it. So
// packs never overlap, and the open road between two of them is the time between them.
import ./geometry { Frame, ease, mix }
import ./packs { Place }
import ./race { Race, hour, minute, second }
import ./story { Stage, Story }

const longest_reach = 12.0
const widest_lane = 9.0
const share_for_lanes = 0.36

// A stretch across the road. It has no width on the verge, where riders with no time are marked.
pub data Span { edge: F64, width: F64 }

// The riders in one place at one checkpoint.
pub data Gate { at: Size, place: Place, riders: List<Size>, along: F64, span: Span }

// A stream of riders. `from` and `to` are indexes of the chart's gates.
pub data Ribbon {
  leg: Size,
  from: Size,
  to: Size,
  riders: List<Size>,
  start: F64,
  finish: F64,
  leaving: Span,
  arriving: Span,
}

// A line of equal time behind the leader, with how far across it is at each checkpoint.
pub data Contour { behind: Int, across: List<F64> }

pub data Chart {
  frame: Frame,
  lane: F64,
  reach: F64,           // How far a pack runs straight on each side of its checkpoint.
  stations: List<F64>,  // How far along the road each checkpoint is.
  gates: List<Gate>,
  ribbons: List<Ribbon>,
  contours: List<Contour>,
}

// One straggler far behind squeezes an even scale flat. A magnified one goes by the square root of
// the time, which gives the front of the race more room.
pub type Spacing = even | magnified

data Scale { spacing: Spacing, near: F64, lane: F64, room: F64, longest: Int }

pub fn Span.across(self, share: F64) -> F64 { @edge + @width * share }
pub fn Span.middle(self) -> F64 { @across(0.5) }

pub fn Span.distance(self, across: F64) -> F64 {
  max((across - @middle()).abs() - @width / 2.0, 0.0)
}

// Whether the riders have times at both ends.
pub fn Ribbon.is_timed(self) -> Bool { @leaving.width > 0.0 and @arriving.width > 0.0 }

pub fn Ribbon.span_at(self, along: F64) -> Span {
  share = ease((along - @start) / (@finish - @start))
  Span {
    edge: mix(@leaving.edge, @arriving.edge, share),
    width: mix(@leaving.width, @arriving.width, share),
  }
}

pub fn Chart.gate_of(self, at: Size, rider: Size) -> Size {
  @gates.find_where(gate => gate.at == at and gate.riders.has(rider))
    else panic("every rider is in a gate at every checkpoint")
}

pub fn Chart.ribbon_of(self, leg: Size, rider: Size) -> read Ribbon {
  @ribbons.first_where(ribbon => ribbon.leg == leg and ribbon.riders.has(rider))
    else panic("every rider is in a ribbon on every leg")
}

// The way that each of some riders went, as positions along and across the road. There's one at
// each end of each leg, in the rider's own lane.
pub fn Chart.threads(self, riders: [Size]) -> Map<Size, List<(F64, F64)>> {
  var threads = Map.of(riders, rider => (rider, List<(F64, F64)>()))
  for ribbon in @ribbons {
    for lane, rider in ribbon.riders {
      if edit threads.get(rider) is some(thread) {
        share = (F64(lane) + 0.5) / F64(ribbon.riders.size)
        thread.push((ribbon.start, ribbon.leaving.across(share)))
        thread.push((ribbon.finish, ribbon.arriving.across(share)))
      }
    }
  }

  threads
}

pub fn Chart.thread(self, rider: Size) -> List<(F64, F64)> {
  @threads([rider]).get(rider) else panic("it was asked for")
}

pub fn lay_out(story: Story, frame: Frame, spacing: Spacing = :even) -> Chart {
  scale = scale_for(story, frame, spacing)
  stations = space_checkpoints(story.race, frame)
  var gates = List<Gate>()
  for at, stage in story.stages {
    gates.append(gates_at(stage, at, stations[at], scale, frame))
  }

  contours = contour_times(scale).map(behind => {
    Contour { behind, across: story.stages.map(stage => scale.contour(stage, behind)) }
  })

  var reach = longest_reach
  for at in 1..stations.size { reach = min(reach, (stations[at] - stations[at - 1]) / 5.0) }
  ribbons = join(story, gates, reach)
  Chart { frame, lane: scale.lane, reach, stations, gates, ribbons, contours }
}

fn scale_for(story: Story, frame: Frame, spacing: Spacing) -> Scale {
  road = frame.road()
  riders = F64(story.race.riders.size)
  lane = min((road.far - road.near) * share_for_lanes / riders, widest_lane)
  var longest = 30 * second
  for stage in story.stages {
    if stage.packs.size > 0 {
      longest = max(longest, stage.pack_behind(stage.packs.size - 1))
    }
  }

  Scale { spacing, near: road.near, lane, room: road.far - road.near - lane * riders, longest }
}

fn Scale.across(self, behind: Int, riders_ahead: Int) -> F64 {
  share = F64(behind) / F64(@longest)
  @near + @room * (if @spacing == :even { share } else { share.sqrt() }) + @lane * F64(riders_ahead)
}

fn Scale.contour(self, stage: Stage, behind: Int) -> F64 {
  var riders_ahead = 0
  for number, pack in stage.packs {
    if stage.pack_behind(number) < behind { riders_ahead += pack.size }
  }

  @across(behind, riders_ahead)
}

const most_contours = 5

const contour_steps: List<Int> = [
  10 * second,
  30 * second,
  minute,
  2 * minute,
  5 * minute,
  10 * minute,
  30 * minute,
]

fn contour_times(scale: Scale) -> List<Int> {
  if scale.spacing == :magnified { return contour_steps.filter(it => it <= scale.longest) }
  step = contour_steps.first_where(it => scale.longest / it <= most_contours)
    else scale.longest.ceil_div(most_contours * hour) * hour
  List.filled_by(scale.longest / step, index => (index + 1) * step)
}

// Checkpoints are spaced by distance, but even the shortest leg has room for its ribbons to turn.
fn space_checkpoints(race: Race, frame: Frame) -> List<F64> {
  road = frame.road()
  legs = F64(race.checkpoints.size - 1)
  distances = race.distances() else List.filled_by(race.checkpoints.size, at => F64(at))
  length = distances[distances.size - 1] - distances[0]
  List.filled_by(distances.size, at => {
    mix(road.start, road.finish, mix(F64(at) / legs, (distances[at] - distances[0]) / length, 0.5))
  })
}

pub fn verge(frame: Frame, place: Place) -> F64 {
  (first, step) = if frame.is_upright() { (20.0, 26.0) } else { (34.0, 32.0) }
  frame.road().far + first + if place == :retired { step } else { 0.0 }
}

fn gates_at(stage: Stage, at: Size, along: F64, scale: Scale, frame: Frame) -> List<Gate> {
  var gates = List<Gate>(), riders_ahead = 0
  for number, riders in stage.packs {
    edge = scale.across(stage.pack_behind(number), riders_ahead)
    span = Span { edge, width: scale.lane * F64(riders.size) }
    gates.push(Gate { at, place: :pack(number), riders, along, span })
    riders_ahead += riders.size
  }

  for place in [Place.missing, Place.retired] {
    riders = stage.riders_in(place)
    span = Span { edge: verge(frame, place), width: 0.0 }
    if not riders.is_empty() { gates.push(Gate { at, place, riders, along, span }) }
  }

  gates
}

// The streams come in order from front to back, so ribbons that share a gate don't cross there.
fn join(story: Story, gates: [Gate], reach: F64) -> List<Ribbon> {
  var index_of = Map<(Size, Place), Size>()
  for index, gate in gates { index_of[(gate.at, gate.place)] = index }
  var ribbons = List<Ribbon>()
  var left = List.filled(gates.size, 0), arrived = List.filled(gates.size, 0)
  for leg, streams in story.legs {
    for stream in streams {
      from = index_of.get((leg, stream.from)) else panic("a stream starts at a gate")
      to = index_of.get((leg + 1, stream.to)) else panic("a stream ends at a gate")
      ribbons.push(Ribbon {
        leg,
        from,
        to,
        riders: stream.riders.sorted_by(rider => future(story, leg + 2, rider)),
        start: gates[from].along + reach,
        finish: gates[to].along - reach,
        leaving: gates[from].lanes(left[from], stream.riders.size),
        arriving: gates[to].lanes(arrived[to], stream.riders.size),
      })

      left[from] += stream.riders.size
      arrived[to] += stream.riders.size
    }
  }

  ribbons
}

// Riders take their lanes by where they'll be later on, so that their threads seldom cross.
fn future(story: Story, from: Size, rider: Size) -> List<(Int, Int)> {
  story.stages[from..].map(stage => stage.places[rider].rank())
}

fn Gate.lanes(self, first: Int, count: Int) -> Span {
  lane = @span.width / F64(@riders.size)
  Span { edge: @span.edge + lane * F64(first), width: lane * F64(count) }
}
