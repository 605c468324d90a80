import ./chart { Span }

fn fan_of(count: Int, frame: Frame, along: F64) -> Fan {
  riders = List.filled_by(count, index => Size(index))
  span = Span { edge: 100.0, width: 50.0 }
  spread(frame, Bundle { title: "", riders, at: 0, gate: 0, along, span })
}

const wide = Frame { width: 1300.0, height: 600.0 }
const narrow = Frame { width: 640.0, height: 500.0 }
const phone = Frame { width: 340.0, height: 1200.0 }

test "every rider has a seat of their own, on the canvas" {
  (count, frame) = (each(1, 2, 17, 72, 200, 1000), each(wide, narrow, phone))
  fan = fan_of(count, frame, each(96.0, 320.0, 570.0))
  expect fan.seats.size == count
  for rider, seat in fan.seats {
    expect fan.rider_at(seat.rect.center()) == rider
    expect 0.0 <= seat.rect.x and seat.rect.x + seat.rect.width <= frame.width
    expect 0.0 <= seat.rect.y and seat.rect.y + seat.rect.height <= frame.height
  }
}

test "names are only dropped from a crowd" {
  expect fan_of(72, wide, 650.0).has_names
  expect fan_of(72, phone, 56.0).has_names
  expect not fan_of(500, wide, 650.0).has_names
}
