// Finds where each rider was at one checkpoint: in a pack, missing, or out of the race.
import ./race { Mark, Millis }

// Packs are numbered from 0, at the front of the race.
pub type Situation = pack(Size) | missing | out

// A key that sorts situations from the front of the race to the back.
pub fn Situation.rank(self) -> (Int, Int) {
  match self {
    :pack(number) => (0, number)
    :missing => (1, 0)
    :out => (2, 0)
  }
}

// Whether somebody came by after `time`, and no more than `gap` after it.
spec fn is_followed(time: Int, marks: [Mark], gap: Int) -> Bool {
  any mark in marks { mark is :timed(later) and time < later <= time + gap }
}

// Whether each rider from `front` back to `rear` had the next one within `gap`.
spec fn is_unbroken(front: Int, rear: Int, marks: [Mark], gap: Int) -> Bool {
  every mark in marks {
    if mark is :timed(time) and front <= time < rear { is_followed(time, marks, gap) }
  }
}

// Takes each rider's mark at one checkpoint, in any order, and returns their situations there.
pub fn find_situations(marks: [Mark], gap: Millis) -> List<Situation> {
  claim result.size == marks.size
  claim every rider, mark in marks {
    match mark {
      :timed(_) => result[rider] is :pack(_)
      :blank => result[rider] == :missing
      :out => result[rider] == :out
    }
  }

  // Two riders share a pack exactly when no gap between them is too long.
  claim every a, mark_a in marks {
    every b, mark_b in marks {
      if mark_a is :timed(front) and mark_b is :timed(rear) and front <= rear {
        (result[a] == result[b]) == is_unbroken(front, rear, marks, gap)
      }
    }
  }

  // Nobody is shown in a pack behind that of a slower rider.
  claim every a, mark_a in marks {
    every b, mark_b in marks {
      if mark_a is :timed(front) and mark_b is :timed(rear) and front <= rear {
        result[a] is :pack(ahead) and result[b] is :pack(behind) and ahead <= behind
      }
    }
  }

  // No number is skipped, so no pack is empty.
  claim every situation in result {
    if situation is :pack(number) {
      every ahead in 0..number { result.has(:pack(ahead)) }
    }
  }

  tails = find_tails(marks, gap)

  // Two times have the same number of packs ahead exactly when no pack ends between them.
  prove every front: Millis {
    every rear: Millis {
      if front <= rear {
        packs_ahead(tails, front) <= packs_ahead(tails, rear)
          and (packs_ahead(tails, front) == packs_ahead(tails, rear))
            == is_unbroken(front, rear, marks, gap)
      }
    }
  }

  situations = marks.map(mark => match mark {
    :timed(time) => Situation.pack(packs_ahead(tails, time))
    :blank => Situation.missing
    :out => Situation.out
  })

  // Each pack has at least its own last rider.
  prove every number in 0..tails.size { situations.has(:pack(number)) } by {
    tail_is_in_its_pack(tails, number)
  }

  situations
}

// Returns the time of the last rider in each pack.
fn find_tails(marks: [Mark], gap: Millis) -> List<Millis> {
  claim every tail in result {
    marks.has(:timed(tail)) and not is_followed(tail, marks, gap)
  }

  claim every mark in marks {
    if mark is :timed(time) { is_followed(time, marks, gap) or result.has(time) }
  }

  claim every j in 0..result.size {
    every i in 0..j { result[i] < result[j] }
  }

  times = marks.filter_map(mark => mark.time()).sorted()
  var tails = List<Millis>()
  for index, time in times {
    invariant every done in times[..index] {
      is_followed(done, marks, gap) or tails.has(done) or times.get(index) == done
    }

    if index + 1 == times.size or times[index + 1] - time > gap { tails.push(time) }
  }

  tails
}

fn packs_ahead(tails: [Millis], time: Millis) -> Size { tails.count(tail => tail < time) }

proof fn tail_is_in_its_pack(tails: [Millis], number: Size) {
  require number < tails.size
  require every j in 0..tails.size {
    every i in 0..j { tails[i] < tails[j] }
  }

  claim packs_ahead(tails, tails[number]) == number
}
