// Reads the pixels of a PNG file, as a canvas writes one.
import gzip

const channels = 4

// Each row of `bytes` begins with the number of its filter, and then has its pixels.
pub type Bitmap { pub readonly width: Int, pub readonly height: Int, bytes: List<u8> }

pub fn read_png(file: [u8]) -> Bitmap {
  if file[24..29] != [8, 6, 0, 0, 0] {
    panic("a canvas writes eight bits of red, green, blue and alpha")
  }

  (width, height) = (number_at(file, 16), number_at(file, 20))
  var packed = List<u8>(), at = 8
  while at < file.size {
    size = number_at(file, at)
    if file[at + 4..at + 8] == "IDAT".bytes { packed.extend(file[at + 8..at + 8 + size]) }
    at += size + 12
  }

  stride = 1 + channels * width
  var bytes = gzip.decompress(packed, max_output: stride * height, format: :zlib) catch error {
    panic("the pixels can't be unpacked: {error}")
  }

  for row in 0..height { unfilter(edit bytes, row * stride, stride) }
  Bitmap { width, height, bytes }
}

fn number_at(file: [u8], at: Int) -> Int { file.be32(at) else panic("the file is cut short") }

// Each byte is saved as its difference from a guess, which is made from its neighbors.
fn unfilter(edit bytes: [u8], start: Int, stride: Int) {
  filter = bytes[start]
  for at in start + 1..start + stride {
    has_left = at - start > channels
    left: Int = if has_left { bytes[at - channels] } else { 0 }
    above: Int = if start > 0 { bytes[at - stride] } else { 0 }
    guess = match filter {
      0 => 0
      1 => left
      2 => above
      3 => (left + above) / 2
      else =>
        paeth(left, above, if has_left and start > 0 { bytes[at - stride - channels] } else { 0 })
    }

    bytes[at] = bytes[at] +% u8(guess)
  }
}

fn paeth(left: Int, above: Int, corner: Int) -> Int {
  (to_left, to_above) = ((above - corner).abs(), (left - corner).abs())
  to_corner = (left + above - 2 * corner).abs()
  if to_left <= min(to_above, to_corner) {
    left
  } else if to_above <= to_corner {
    above
  } else {
    corner
  }
}

pub fn Bitmap.color(self, x: Int, y: Int) -> Text {
  at = y * (1 + channels * @width) + 1 + channels * x
  "#{@bytes[at].hex(2)}{@bytes[at + 1].hex(2)}{@bytes[at + 2].hex(2)}"
}

pub fn Bitmap.row(self, y: Int) -> [u8] {
  stride = 1 + channels * @width
  @bytes[y * stride + 1..(y + 1) * stride]
}
