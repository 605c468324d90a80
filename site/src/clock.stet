// Reads and writes race times.
import ./race { Millis, hour, minute, second }

// The milliseconds that a text stands for, or none if it isn't written as a time.
pub spec fn written_time(text: [u8]) -> Int? {
  mark = text.find_where(byte => byte == '.' or byte == ',') else return written_clock(text)
  (try written_clock(text[..mark])) + (try written_decimals(text[mark + 1..]))
}

spec fn written_clock(text: [u8]) -> Int? {
  match text.parts(':') {
    [h, m, s] if are_digits(h, 1, 5) and are_sixtieths(m) and are_sixtieths(s) => {
      3_600_000 * value(h) + 60_000 * value(m) + 1000 * value(s)
    }
    [m, s] if are_digits(m, 1, 5) and are_sixtieths(s) => 60_000 * value(m) + 1000 * value(s)
    else => none
  }
}

spec fn written_decimals(text: [u8]) -> Int? {
  if not are_digits(text, 1, 3) { return none }
  value(text) * if text.size == 1 { 100 } else if text.size == 2 { 10 } else { 1 }
}

spec fn are_digits(text: [u8], fewest: Int, most: Int) -> Bool {
  fewest <= text.size <= most and every byte in text { '0' <= byte <= '9' }
}

spec fn are_sixtieths(text: [u8]) -> Bool { are_digits(text, 2, 2) and value(text) < 60 }
spec fn value(digits: [u8]) -> Int { value_of_digits(digits, 10) }

// Reads "1:02:03" or "62:03", with up to three decimals after a point or a comma.
pub fn read_time(text: Str) -> Millis? {
  claim if result is some(time) { written_time(text) == time }
  claim if written_time(text) is some(time) and time < 1000 * hour { result is not none }

  (whole, decimals) = text.cut_in(decimal_marks)
  fraction = if decimals is some(digits) { try read_fraction(digits) } else { 0 }
  (hours, minutes, seconds) = match whole.split(':').list() {
    [h, m, s] => (try read_number(h), try read_sixtieths(m), try read_sixtieths(s))
    [m, s] => (0, try read_number(m), try read_sixtieths(s))
    else => return none
  }

  Millis.of(hours * hour + minutes * minute + seconds * second + fraction)
}

const decimal_marks = ascii_set(".,")

fn read_number(digits: Str) -> Int? {
  claim result == if are_digits(digits, 1, 5) { some(value(digits)) } else { none }

  if digits.size > 5 { return none }
  Int(try digits.parse_digits(10))
}

fn read_sixtieths(digits: Str) -> Int? {
  number = try read_number(digits)
  if digits.size == 2 and number < 60 { number } else { none }
}

fn read_fraction(digits: Str) -> Int? {
  claim result == written_decimals(digits)

  if 1 <= digits.size <= 3 { read_number(digits.pad_end(3, fill: '0')) } else { none }
}

// Writes "0:07", "12:34.5" or "1:02:03". Decimals are kept, since one may be why a pack broke.
pub fn show_time(time: Int) -> Text {
  claim if 0 <= time < 1000 * hour { written_time(result) == time }

  (clock, decimals) = (show_clock(time / second), show_decimals(time % second))
  if decimals == "" { return clock }
  "{clock}.{decimals}"
}

fn show_clock(whole_seconds: Int) -> Text {
  claim if 0 <= whole_seconds < 3_600_000 { written_clock(result) == 1000 * whole_seconds }
  claim if 0 <= whole_seconds {
    every byte in result.bytes { '0' <= byte <= '9' or byte == ':' }
  }

  (hours, minutes, seconds) = (whole_seconds / 3600, whole_seconds % 3600 / 60, whole_seconds % 60)
  prove if 0 <= whole_seconds < 3_600_000 {
    are_sixtieths(zero_padded(seconds, 2))
      and value(zero_padded(seconds, 2)) == seconds
      and are_sixtieths(zero_padded(minutes, 2))
      and value(zero_padded(minutes, 2)) == minutes
      and are_digits(decimal(minutes), 1, 5)
      and are_digits(decimal(hours), 1, 5)
  }

  if hours > 0 {
    "{hours}:{minutes.zero_pad(2)}:{seconds.zero_pad(2)}"
  } else {
    "{minutes}:{seconds.zero_pad(2)}"
  }
}

fn show_decimals(millis: Int) -> Text {
  claim if 0 <= millis < 1000 {
    if result == "" { millis == 0 } else { written_decimals(result) == millis }
  }

  if millis == 0 { return "" }
  if millis % 100 == 0 { return "{millis / 100}" }
  if millis % 10 == 0 { "{(millis / 10).zero_pad(2)}" } else { "{millis.zero_pad(3)}" }
}

pub fn show_gap(behind: Int) -> Text { "+{show_time(behind)}" }
