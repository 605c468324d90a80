// A race as the organizer wrote it down, before any packs have been found in it.
import ./statuses { OutWord }

pub const second = 1000
pub const minute = 60 * second
pub const hour = 60 * minute

// Times are whole milliseconds, so a gap is never rounded to the wrong side of the limit.
pub type Millis = Int where 0 <= it < 1000 * hour

// What the sheet says about one rider at one checkpoint. Only a word such as DNF makes it `out`.
pub type Mark = timed(Millis) | blank | out

pub data Checkpoint { name: Text, km: F64? = none }

// The two words are such as DSQ, in capitals. `status_word` is from a column of statuses, and a
// finisher can have one. `checkpoint_word` is from the first checkpoint that has one, so a finisher
// can't.
pub data Rider {
  name: Text,
  team: Text = "",
  status_word: OutWord? = none,
  checkpoint_word: OutWord? = none,
  marks: List<Mark>,
}

pub data Race { checkpoints: List<Checkpoint>, riders: List<Rider> }
  where riders.all(rider => rider.marks.size == checkpoints.size)

pub fn Mark.time(self) -> Millis? {
  if self is :timed(time) { time } else { none }
}

// A blank after a DNF means that the rider is still out. Any other blank stays a blank.
pub fn Rider.mark_at(self, checkpoint: Size) -> Mark {
  require checkpoint < @marks.size
  claim if @marks[checkpoint] != :blank { result == @marks[checkpoint] }

  mark = @marks[checkpoint]
  if mark == :blank and @marks[..checkpoint].has(:out) { :out } else { mark }
}

// Each checkpoint's distance, if they all have one and each is beyond the one before.
pub fn Race.distances(self) -> List<F64>? {
  var distances = List<F64>()
  for checkpoint in @checkpoints {
    km = try checkpoint.km
    if distances.last() is some(last) and km <= last { return none }
    distances.push(km)
  }

  distances
}
