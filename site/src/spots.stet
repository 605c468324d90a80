// Finds the part of the picture that somebody is pointing at.
import ./chart { Chart, Gate, Span }
import ./geometry { Point, RoadPoint, Stretch, mix }
import ./story { Story }
import ./words { capitalized, checkpoint_name, situation_name }

// A spot is known by one of its riders, so it still means something when the packs are redrawn.
pub type Spot = gate(at: Size, rider: Size) | ribbon(leg: Size, rider: Size)

// How far from a thin thread the pointer can be, and still be on it.
const slack = 6.0

pub fn spot_at(chart: Chart, point: Point) -> Spot? {
  RoadPoint { along, across } = chart.frame.locate(point)
  gates = chart.gates.filter(gate => {
    Stretch { start, finish } = chart.ends_of(gate)
    start <= along <= finish and gate.span.distance(across) <= slack
  })

  if gates.min_by(gate => gate.span.distance(across)) is some(gate) { return spot_of(gate) }

  // As in the picture, a narrow ribbon is on top of a wide one. A dotted line yields to both.
  ribbons = chart.ribbons.filter(ribbon => {
    ribbon.start <= along <= ribbon.finish and ribbon.span_at(along).distance(across) <= slack
  })

  best = try ribbons.min_by(ribbon => {
    span = ribbon.span_at(along)
    is_inside = (span.middle() - across).abs() <= max(span.width, slack) / 2.0
    (
      not ribbon.is_timed(),
      not is_inside,
      if is_inside { span.width } else { span.distance(across) },
    )
  })

  :ribbon(best.leg, best.riders[0])
}

fn spot_of(gate: Gate) -> Spot { :gate(gate.at, gate.riders[0]) }

// Moves as the arrow keys do. Along the road, it stays with the same rider, and goes to the next
// checkpoint unless it `stops_between`. Across it, it goes to the next pack or the next ribbon.
pub fn step(
  chart: Chart,
  from: Spot?,
  along: Int,
  across: Int,
  stops_between: Bool = false,
) -> Spot {
  spot = from else return spot_of(chart.gates[0])
  match spot {
    :gate(at, rider) if along != 0 => {
      next = (at + along).clamp(0, chart.stations.size - 1)
      if stops_between and next != at { :ribbon(min(at, next), rider) } else { :gate(next, rider) }
    }
    :gate(at, rider) => {
      gate = chart.gates.get(chart.gate_of(at, rider) + across) else return spot
      if gate.at == at { spot_of(gate) } else { spot }
    }
    :ribbon(leg, rider) if along != 0 => :gate(if along > 0 { leg + 1 } else { leg }, rider)
    :ribbon(leg, rider) => {
      ribbons = chart.ribbons.filter(ribbon => ribbon.leg == leg)
      index = ribbons.find_where(ribbon => ribbon.riders.has(rider))
        else panic("every rider is in a ribbon on every leg")
      :ribbon(leg, (ribbons.get(index + across) else return spot).riders[0])
    }
  }
}

// The riders at a spot, in the order that they passed checkpoint `at`. `gate` gives their color.
pub data Bundle { title: Text, riders: List<Size>, at: Size, gate: Size, along: F64, span: Span }

pub fn bundle_at(story: Story, chart: Chart, spot: Spot) -> Bundle {
  match spot {
    :gate(at, rider) => gate_bundle(story, chart, chart.gate_of(at, rider))
    :ribbon(leg, rider) => ribbon_bundle(story, chart, leg, rider)
  }
}

fn gate_bundle(story: Story, chart: Chart, index: Size) -> Bundle {
  gate = chart.gates[index]
  name = capitalized(situation_name(story.stages[gate.at], gate.situation))
  count = gate.riders.size.with_noun("rider", "riders")
  title = "{name} at {checkpoint_name(story, gate.at)}: {count}"
  Bundle {
    title,
    riders: gate.riders,
    at: gate.at,
    gate: index,
    along: gate.along,
    span: gate.span,
  }
}

fn ribbon_bundle(story: Story, chart: Chart, leg: Size, rider: Size) -> Bundle {
  ribbon = chart.ribbon_of(leg, rider)
  along = mix(ribbon.start, ribbon.finish, 0.5)
  count = ribbon.riders.size.with_noun("rider", "riders")
  Bundle {
    title: "From {checkpoint_name(story, leg)} to {checkpoint_name(story, leg + 1)}: {count}",
    riders: ribbon.riders.sorted_by(it => story.stages[leg + 1].behind(it) else 0),
    at: leg + 1,
    gate: ribbon.to,
    along,
    span: ribbon.span_at(along),
  }
}
