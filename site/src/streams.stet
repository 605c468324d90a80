// Follows the riders from one checkpoint to the next.
import ./packs { Place }

// The riders who went from one place to another. The picture draws each stream as one ribbon.
pub data Stream { from: Place, to: Place, riders: List<Size> }

// Takes each rider's place at two checkpoints. The streams are in order from front to back, by
// where they start and then by where they end.
pub fn find_streams(before: [Place], after: [Place]) -> List<Stream> {
  require before.size == after.size

  // Nobody is lost.
  claim every rider in 0..before.size {
    any stream in result { stream.riders.has(rider) }
  }

  // Nobody is made up, or put in a stream that they didn't ride.
  claim every stream in result {
    every rider in stream.riders {
      rider < before.size and before[rider] == stream.from and after[rider] == stream.to
    }
  }

  // Nobody is counted twice, in two streams or in one.
  claim every j in 0..result.size {
    every i in 0..j {
      result[i].from != result[j].from or result[i].to != result[j].to
    }
  }

  claim every stream in result { is_ascending(stream.riders) }

  var streams = List<Stream>()
  for rider in 0..before.size {
    invariant every stream in streams {
      is_ascending(stream.riders) and every earlier in stream.riders { earlier < rider }
    }

    (from, to) = (before[rider], after[rider])
    if streams.find_where(stream => stream.from == from and stream.to == to) is some(index) {
      streams[index].riders.push(rider)
    } else {
      streams.push(Stream { from, to, riders: [rider] })
    }
  }

  streams.sort_by(stream => (stream.from.rank(), stream.to.rank()))
  streams
}

pub spec fn is_ascending(riders: [Size]) -> Bool {
  every j in 0..riders.size {
    every i in 0..j { riders[i] < riders[j] }
  }
}
