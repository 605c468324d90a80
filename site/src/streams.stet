// Follows the riders from one checkpoint to the next.
import ./packs { Situation }

// The riders who went from one situation to another. The picture draws each stream as one ribbon.
pub data Stream { from: Situation, to: Situation, riders: List<Size> }

// Takes each rider's situation at two checkpoints. The streams are in order from front to back, by
// where they start and then by where they end.
pub fn find_streams(before: [Situation], after: [Situation]) -> List<Stream> {
  require before.size == after.size

  // Nobody is lost.
  claim every rider in 0..before.size {
    any stream in result { stream.riders.has(rider) }
  }

  // Nobody is made up, or put in a stream that they didn't ride.
  claim every stream in result {
    every rider in stream.riders {
      rider < before.size and before[rider] == stream.from and after[rider] == stream.to
    }
  }

  // Nobody is counted twice, in two streams or in one.
  claim every j in 0..result.size {
    every i in 0..j {
      result[i].from != result[j].from or result[i].to != result[j].to
    }
  }

  claim every stream in result { is_ascending(stream.riders) }
  claim every stream in result {
    0 < stream.riders.size == count_between(before, after, stream.from, stream.to)
  }

  claim is_front_to_back(result)

  var streams = List<Stream>()
  for rider in 0..before.size {
    invariant every stream in streams {
      0 < stream.riders.size == count_among(rider, before, after, stream.from, stream.to)
    }

    invariant every earlier in 0..rider {
      any stream in streams {
        stream.from == before[earlier] and stream.to == after[earlier]
      }
    }

    invariant every j in 0..streams.size {
      every i in 0..j {
        streams[i].from != streams[j].from or streams[i].to != streams[j].to
      }
    }

    invariant every stream in streams {
      is_ascending(stream.riders) and every earlier in stream.riders { earlier < rider }
    }

    (from, to) = (before[rider], after[rider])
    prove every a: Situation {
      every b: Situation {
        count_among(rider + 1, before, after, a, b)
          == count_among(rider, before, after, a, b) + Int(a == from and b == to)
      }
    }

    if streams.find_where(stream => stream.from == from and stream.to == to) is some(index) {
      streams[index].riders.push(rider)
    } else {
      prove count_among(rider, before, after, from, to) == 0
      streams.push(Stream { from, to, riders: [rider] })
    }
  }

  streams.sort_by(stream => (stream.from.rank(), stream.to.rank()))
  streams
}

pub spec fn is_ascending(riders: [Size]) -> Bool {
  every j in 0..riders.size {
    every i in 0..j { riders[i] < riders[j] }
  }
}

// How many riders went from one situation to another.
pub spec fn count_between(
  before: [Situation],
  after: [Situation],
  from: Situation,
  to: Situation,
) -> Int {
  count_among(before.size, before, after, from, to)
}

// The same, among the first riders of the sheet.
spec fn count_among(
  first: Int,
  before: [Situation],
  after: [Situation],
  from: Situation,
  to: Situation,
) -> Int {
  range_list(0, first).count(rider => before.get(rider) == from and after.get(rider) == to)
}

pub spec fn is_front_to_back(streams: [Stream]) -> Bool {
  every j in 0..streams.size {
    every i in 0..j {
      (streams[i].from.rank(), streams[i].to.rank())
        < (streams[j].from.rank(), streams[j].to.rank())
    }
  }
}
