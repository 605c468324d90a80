expect read_time("1:02:03") == 3_723_000
expect read_time("62:03") == 3_723_000
expect read_time("0:07.5") == 7500
expect read_time("0:07,25") == 7250
expect show_time(3_723_000) == "1:02:03"
expect read_time("0:07.005") == 7005
expect show_time(3_600_000) == "1:00:00"
expect show_time(7500) == "0:07.5"
expect show_time(7005) == "0:07.005"
expect show_gap(7050) == "+0:07.05"

test "what isn't plainly a time is refused" {
  text = each("", "75", "1:60", "1:2", "1:60:00", "+0:05", "-0:05", ":05", "1:00.", "1:00.1234")
  expect read_time(text) is none
}

expect read_time("99999:00:00") is none

test "a time reads back as it was written" (time: Millis) {
  expect read_time(show_time(time)) == time
}
