// Spreads a bundle of riders out into a fan, with a seat for each.
import ./geometry { Frame, Point, Rect, Stretch }
import ./spots { Bundle }

// A rider's strand runs from `root`, their lane in the ribbon, to the nearer end of their row.
pub data Seat { rider: Size, root: Point, rect: Rect, row: Rect }

// A fan has no names if there are too many riders to write them all.
pub data Fan { bundle: Bundle, title_at: Point, seats: List<Seat>, has_names: Bool }

const named_width = 190.0
const least_named_width = 150.0
const least_named_height = 19.0
const tallest_seat = 32.0
const margin = 10.0
const title_height = 34.0

// An upright canvas is taller than the screen, so a fan there is kept this short if it can be.
const phone_height = 340.0

data Grid { columns: Int, rows: Int, width: F64, height: F64 }

// `in_view` is the stretch of the road that can be seen, if it has to be scrolled.
pub fn spread(frame: Frame, bundle: Bundle, in_view: Stretch? = none) -> Fan {
  count = bundle.riders.size
  room = room_beside(frame, bundle, in_view)
  bow = if frame.is_upright() { 0.0 } else { min(F64(count - 1) * 3.0, 44.0) }
  short = if frame.is_upright() {
    named_grid(count, room.width, min(room.height, phone_height))
  } else {
    none
  }

  named = if short is none { named_grid(count, room.width - bow, room.height) } else { short }
  grid = named else crowded_grid(count, room.width - bow, room.height)

  // The seats are as near to the ribbon as the room allows.
  root = frame.point(bundle.along, bundle.span.middle())
  block = Rect.around(root, grid.width * F64(grid.columns) + bow, grid.height * F64(grid.rows))
    .moved_into(room)
  opens_left = block.center().x < root.x
  seats = List.filled_by(count, index => {
    (row, column) = (index / grid.columns, index % grid.columns)
    from_middle = 2.0 * (F64(row) + 0.5) / F64(grid.rows) - 1.0
    curve = if opens_left { from_middle * from_middle } else { 1.0 - from_middle * from_middle }
    lane = bundle.span.across((F64(index) + 0.5) / F64(count))
    strip = Rect {
      x: block.x + bow * curve,
      y: block.y + F64(row) * grid.height,
      width: grid.width * F64(min(grid.columns, count - row * grid.columns)),
      height: grid.height,
    }

    rect = Rect { ..strip, x: strip.x + F64(column) * grid.width, width: grid.width }
    Seat { rider: bundle.riders[index], root: frame.point(bundle.along, lane), rect, row: strip }
  })

  title_at = Point { x: block.center().x, y: block.y - title_height / 2.0 }
  Fan { bundle, title_at, seats, has_names: named is not none }
}

// The longer stretch of what can be seen, before the bundle or after it.
fn room_beside(frame: Frame, bundle: Bundle, in_view: Stretch?) -> Rect {
  corner = frame.locate(Point { x: frame.width, y: frame.height })
  clearance = if frame.is_upright() { 24.0 } else { 96.0 }
  seen = in_view else Stretch { start: 0.0, finish: corner.along }
  (start, finish) = if bundle.along < (seen.start + seen.finish) / 2.0 {
    (bundle.along + clearance, seen.finish - margin)
  } else {
    (seen.start + margin, bundle.along - clearance)
  }

  (first, last) = (frame.point(start, margin), frame.point(finish, corner.across - margin))
  top = first.y + title_height
  Rect { x: first.x, y: top, width: last.x - first.x, height: last.y - top }
}

fn named_grid(count: Int, width: F64, height: F64) -> Grid? {
  columns = count.ceil_div((height / least_named_height).to_int_clamped(1, count))
  rows = count.ceil_div(columns)
  if width / F64(columns) < least_named_width { return none }
  Grid {
    columns,
    rows,
    width: min(width / F64(columns), named_width),
    height: min(height / F64(rows), tallest_seat),
  }
}

// The cyclists shrink until they all fit.
fn crowded_grid(count: Int, width: F64, height: F64) -> Grid {
  rows = (F64(count) * 1.3 * height / width).sqrt().to_int_clamped(1, count)
  columns = count.ceil_div(rows)
  seat_height = min(min(height / F64(rows), width / F64(columns) / 1.3), tallest_seat)
  Grid { columns, rows, width: seat_height * 1.3, height: seat_height }
}

pub fn Fan.rider_at(self, point: Point) -> Size? {
  @seats.first_where(seat => seat.rect.has(point))?.rider
}
