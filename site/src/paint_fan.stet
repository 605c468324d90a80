// Paints a ribbon that has been fanned out into its cyclists.
import browser
import ./colors { asphalt, chalk, dust }
import ./fan { Fan, Seat }
import ./geometry { Frame, Point, Rect, ease, mix }
import ./lettering { label_at }
import ./paint_cyclist { paint_cyclist }
import ./paint_words { paint_label }
import ./shapes { Pen, fill, font, move_to, stroke, swerve }
import ./story { Story }
import ./words { standing }

// `opening` goes from 0, where the cyclists are still in the ribbon, to 1.
pub fn paint_fan(
  pen: Pen,
  story: Story,
  frame: Frame,
  fan: Fan,
  tint: Str,
  opening: F64,
  pointed: Size?,
) {
  seats = fan.seats.map(seat => on_the_way(seat, ease(opening)))
  pen.begin_path()
  for seat in seats {
    move_to(pen, seat.root)
    swerve(pen, frame, frame.locate(seat.root), frame.locate(seat.row.nearest_side(seat.root)))
  }

  stroke(pen, tint, if seats.size > 30 { 0.7 } else { 1.3 })

  // The words come in last, once the seats have moved apart.
  pen.global_alpha = ease(opening * 2.0 - 1.0)
  pen.fill_style = asphalt
  for seat in seats {
    pen.fill_rect(seat.rect.x, seat.rect.y, seat.rect.width, seat.rect.height)
  }

  for seat in seats {
    paint_plate(pen, seat.rect, if seat.rider == pointed { chalk } else { "{tint}55" })
    if fan.has_names { paint_name(pen, story, fan, seat) }
  }

  paint_title(pen, story, frame, fan, pointed)
  pen.global_alpha = 1
  for seat in seats {
    rect = seat.rect
    center = Point { x: rect.x + figure_width(fan, rect) / 2.0 + 1.0, y: rect.center().y }
    paint_cyclist(pen, center, rect.height * 0.76, tint)
  }
}

fn on_the_way(seat: Seat, share: F64) -> Seat {
  end = seat.row.nearest_side(seat.root)
  (right, down) = (mix(seat.root.x - end.x, 0.0, share), mix(seat.root.y - end.y, 0.0, share))
  Seat { ..seat, rect: seat.rect.shifted(right, down), row: seat.row.shifted(right, down) }
}

fn figure_width(fan: Fan, rect: Rect) -> F64 {
  if fan.has_names { rect.height * 1.3 } else { rect.width - 2.0 }
}

fn paint_plate(pen: Pen, rect: Rect, edge: Str) {
  pen.begin_path()
  pen.round_rect(rect.x + 1.0, rect.y + 1.0, rect.width - 2.0, rect.height - 2.0, 5)
  fill(pen, asphalt)
  stroke(pen, edge, 1.0)
}

fn paint_name(pen: Pen, story: Story, fan: Fan, seat: Seat) {
  rect = seat.rect
  (left, right) = (rect.x + figure_width(fan, rect) + 3.0, rect.x + rect.width - 7.0)
  time = standing(story.stages[fan.bundle.at], seat.rider)
  pen.text_baseline = :middle
  pen.text_align = :right
  pen.font = font(10.5)
  pen.fill_style = dust
  pen.fill_text(time, right, rect.center().y + 0.5)

  room = right - left - pen.measure_text(time).width - 5.0
  pen.text_align = :left
  pen.font = font(12.0)
  pen.fill_style = chalk
  pen.fill_text(story.race.riders[seat.rider].name, left, rect.center().y + 0.5, room)
}

fn paint_title(pen: Pen, story: Story, frame: Frame, fan: Fan, pointed: Size?) {
  text = if pointed is some(number) {
    rider = story.race.riders[number]
    if rider.team == "" { rider.name } else { "{rider.name}, {rider.team}" }
  } else {
    fan.bundle.title
  }

  label = label_at(text, :strong, fan.title_at, frame.width - 32.0)
  plate = Rect.around(fan.title_at, label.rect.width + 16.0, 26.0)
    .moved_into(Rect { x: 6.0, y: 0.0, width: frame.width - 12.0, height: frame.height })
  paint_plate(pen, plate, asphalt)
  paint_label(pen, label_at(text, :strong, plate.center(), label.rect.width))
}
