// Reads the kind of PNG that a browser's canvas writes, so that a test can look at a download.
import test_tabs { TestColor }

// Each pixel is four bytes.
pub data Png { width: Int, height: Int, pixels: List<u8> }

pub fn Png.color_at(self, x: Int, y: Int) -> TestColor {
  at = (y * @width + x) * 4
  TestColor { r: @pixels[at], g: @pixels[at + 1], b: @pixels[at + 2], a: @pixels[at + 3] }
}

pub fn Png.read(file: [u8]) -> Png {
  expect file[1..].starts_with("PNG") and file[24] == 8 and file[25] == 6
  var packed = List<u8>(), at = 8
  while at < file.size {
    size = number_at(file, at)
    if file[at + 4..].starts_with("IDAT") { packed.extend(file[at + 8..at + 8 + size]) }
    at += size + 12
  }

  width = number_at(file, 16)
  Png { width, height: number_at(file, 20), pixels: unfilter(inflate(packed[2..]), width * 4) }
}

fn number_at(file: [u8], at: Int) -> Int { Int(file.be32(at) else panic("the file is cut short")) }

// Each line says how its bytes were guessed from their neighbors, and then has the differences.
fn unfilter(lines: [u8], stride: Int) -> List<u8> {
  var out = List<u8>()
  for y in 0..lines.size / (stride + 1) {
    start = y * (stride + 1)
    for x in 0..stride {
      left = if x >= 4 { Int(out[out.size - 4]) } else { 0 }
      up = if y > 0 { Int(out[out.size - stride]) } else { 0 }
      corner = if x >= 4 and y > 0 { Int(out[out.size - stride - 4]) } else { 0 }
      guess = match lines[start] {
        0 => 0
        1 => left
        2 => up
        3 => (left + up) / 2
        else => [left, up, corner].min_by(near => (left + up - corner - near).abs()) else 0
      }

      out.push(u8.wrap(guess + lines[start + 1 + x]))
    }
  }

  out
}

// The rest is DEFLATE, from RFC 1951.
type Bits { bytes: List<u8>, at: Int = 0 }

fn Bits.number(edit self, count: Int) -> Int {
  var number = 0
  for place in 0..count {
    number += ((Int(@bytes[@at / 8]) >> (@at % 8)) & 1) << place
    @at += 1
  }

  number
}

// Each symbol is under its code, which has a 1 put in front to show its length.
fn codes(lengths: [Int]) -> Map<Int, Int> {
  var symbols = Map<Int, Int>(), code = 1
  for length in 1..=15 {
    code *= 2
    for symbol, own in lengths {
      if own != length { continue }
      symbols[code] = symbol
      code += 1
    }
  }

  symbols
}

fn Bits.symbol(edit self, symbols: Map<Int, Int>) -> Int {
  var code = 1
  loop {
    code = 2 * code + @number(1)
    if symbols.get(code) is some(found) { return found }
  }
}

// The lengths of a block's own codes, for its bytes and then for its distances.
fn Bits.lengths(edit self) -> (List<Int>, List<Int>) {
  (literals, distances, listed) = (@number(5) + 257, @number(5) + 1, @number(4) + 4)
  order = [16, 17, 18, 0, 8, 7, 9, 6, 10, 5, 11, 4, 12, 3, 13, 2, 14, 1, 15]
  var first = List.filled(19, 0), all = List<Int>()
  for symbol in order[..listed] { first[symbol] = @number(3) }
  symbols = codes(first)
  while all.size < literals + distances {
    match @symbol(symbols) {
      16 => all.grow_by(3 + @number(2), all[all.size - 1])
      17 => all.grow_by(3 + @number(3), 0)
      18 => all.grow_by(11 + @number(7), 0)
      length => all.push(length)
    }
  }

  (all[..literals], all[literals..])
}

// Each `group` of symbols after the first two takes one more extra bit.
fn Bits.span(edit self, symbol: Int, group: Int) -> Int {
  extra = symbol / group - 1
  if extra <= 0 { symbol } else { ((group + symbol % group) << extra) + @number(extra) }
}

fn inflate(packed: [u8]) -> List<u8> {
  var bits = Bits { bytes: packed }, out = List<u8>(), is_last = false
  while not is_last {
    is_last = bits.number(1) == 1
    (for_bytes, for_distances) = match bits.number(2) {
      1 => (
        List.filled(144, 8) + List.filled(112, 9) + List.filled(24, 7) + List.filled(8, 8),
        List.filled(30, 5),
      )
      2 => bits.lengths()
      else => {
        bits.at = bits.at.ceil_div(8) * 8
        size = bits.number(32) % 65536
        for _ in 0..size { out.push(u8(bits.number(8))) }
        continue
      }
    }

    (literals, distances) = (codes(for_bytes), codes(for_distances))
    loop {
      symbol = bits.symbol(literals)
      if symbol == 256 { break }
      if symbol < 256 {
        out.push(u8(symbol))
        continue
      }

      length = if symbol == 285 { 258 } else { 3 + bits.span(symbol - 257, 4) }
      distance = bits.symbol(distances)
      back = 1 + bits.span(distance, 2)
      for _ in 0..length { out.push(out[out.size - back]) }
    }
  }

  out
}
