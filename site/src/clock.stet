// Reads and writes race times.
import ./race { Millis, hour, minute, second }

// Reads "1:02:03" or "62:03", with up to three decimals after a point or a comma.
pub fn read_time(text: Str) -> Millis? {
  (whole, decimals) = text.cut_in(decimal_marks)
  fraction = if decimals is some(digits) { try read_fraction(digits) } else { 0 }
  (hours, minutes, seconds) = match whole.split(':').list() {
    [h, m, s] => (try read_number(h), try read_sixtieths(m), try read_sixtieths(s))
    [m, s] => (0, try read_number(m), try read_sixtieths(s))
    else => return none
  }

  Millis.of(hours * hour + minutes * minute + seconds * second + fraction)
}

const decimal_marks = ascii_set(".,")

fn read_number(digits: Str) -> Int? {
  if digits.size > 5 { return none }
  Int(try digits.parse_digits(10))
}

fn read_sixtieths(digits: Str) -> Int? {
  number = try read_number(digits)
  if digits.size == 2 and number < 60 { number } else { none }
}

fn read_fraction(digits: Str) -> Int? {
  if 1 <= digits.size <= 3 { read_number(digits.pad_end(3, fill: '0')) } else { none }
}

// Writes "0:07", "12:34.5" or "1:02:03". Decimals are kept, since one may be why a pack broke.
pub fn show_time(time: Int) -> Text {
  (hours, minutes, seconds) = (time / hour, time % hour / minute, time % minute / second)
  front = if hours > 0 { "{hours}:{minutes.zero_pad(2)}" } else { "{minutes}" }
  decimals = "{(time % second).zero_pad(3)}"
  fraction = if decimals == "000" { "" } else { ".{decimals.trim_end_chars(ascii_set("0"))}" }
  "{front}:{seconds.zero_pad(2)}{fraction}"
}

pub fn show_gap(behind: Int) -> Text { "+{show_time(behind)}" }
