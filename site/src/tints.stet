// Gives each pack a color, which it keeps for as long as most of it stays together.
import ./chart { Chart, Ribbon }
import ./colors { chalk, missing_tint, out_tint }

const pack_tints: List<Text> = [
  "#4f9dde", "#f6c945", "#f0864a", "#4cc3a0", "#b48be8", "#ec7fae", "#a5cf5b", "#6fd3e8",
]

// Returns a color for each of the chart's gates. A rider alone is always the color of chalk.
pub fn tint_gates(chart: Chart) -> List<Text> {
  var tints = List<Text>(), fresh = 0
  for index, gate in chart.gates {
    tint: Text = match gate.situation {
      :missing => missing_tint
      :out => out_tint
      :pack(_) if gate.riders.size == 1 => chalk
      :pack(_) if parent(chart, index) is some(from) => tints[from]
      :pack(_) => {
        fresh = next_unused(chart, tints, gate.at, fresh) + 1
        pack_tints[(fresh - 1) % pack_tints.size]
      }
    }

    tints.push(tint)
  }

  tints
}

// A pack carries on an earlier one if the same ribbon is the widest into it and out of that one.
fn parent(chart: Chart, gate: Size) -> Size? {
  widest_in = try widest(chart, ribbon => ribbon.to == gate)
  from = chart.ribbons[widest_in].from
  is_group = chart.gates[from].situation is :pack(_) and chart.gates[from].riders.size > 1
  if is_group and widest(chart, ribbon => ribbon.from == from) == widest_in { from } else { none }
}

fn widest(chart: Chart, is_wanted: fn(Ribbon) -> Bool) -> Size? {
  var best: Size? = none, most = 0
  for index, ribbon in chart.ribbons {
    if is_wanted(ribbon) and ribbon.riders.size > most {
      (best, most) = (index, ribbon.riders.size)
    }
  }

  best
}

// Skips the colors of the packs at this checkpoint and the one before, if there's another to use.
fn next_unused(chart: Chart, tints: [Text], at: Size, first: Int) -> Int {
  var nearby = Set<Text>()
  for index, tint in tints {
    if chart.gates[index].at + 1 >= at { nearby.add(tint) }
  }

  for choice in first..first + pack_tints.size {
    if not nearby.has(pack_tints[choice % pack_tints.size]) { return choice }
  }

  first
}
